import ./evidence
import ./marks { Mark }
import ./model { World }
import ./plan { Plan }
import ./record { Number, Record }
import ./sequences
import ./trace { Trace }

pub data Case { plan: Plan, evidence: evidence.Evidence, trace: Trace, marks: List<Mark> }

// Both texts may separate their lines by semicolons. The first sequence is named s.
pub fn case_of(body: Str, reports: Str) -> Case {
  case_from("sequence s\n" + body.replace(";", "\n"), reports.replace(";", "\n") + "\n", 1)
}

pub fn case_in(world: World) -> Case { case_from(world.text, world.reports(), world.first) }

pub fn read_inputs(uploaded: Str, reports: Str, first: Number) -> (Plan, Record) {
  built = plan.build(sequences.parse(uploaded))
  var received = Record.new(first)
  _ = received.read(reports)
  (built, received)
}

fn case_from(uploaded: Str, reports: Str, first: Number) -> Case {
  (built, received) = read_inputs(uploaded, reports, first)
  gathered = evidence.gather(built, received)
  found = marks.reconstruct(built.flow, gathered.stretches)
  Case { plan: built, evidence: gathered, trace: found.trace, marks: found.findings.marks }
}

// One way through it takes one step, and the other takes two.
pub const fork = "a: do A; b: if c; t: do T; else; e1: do E; e2: do E; end; z: do Z"

// Either branch calls the same sequence.
pub const twins = "b: if c; l: call f; else; r: call f; end; sequence f; x: do X; y: do Y; z: do Z"
