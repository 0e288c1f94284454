// Lays the sequences out as one list of steps, with a fresh copy of a sequence for each call to it.
import graph
import ./flow { Flow, Node }
import ./sequences { Sequence }
import ./syntax { InputError }

// Calls multiply, so a file of 100 lines can stand for more steps than any machine can hold.
const max_steps = 1_000_000

pub type Kind = plain | branch | timeout

pub data Step {
  label: Text,
  text: Text = "",
  kind: Kind = :plain,
  depth: Int = 0,  // how many blocks and calls it's inside
  caller: Int? = none,
}

// The first step is the moment before the run, and the last is the report that it has finished.
pub data Plan {
  steps: List<Step>,
  flow: Flow,
  events: Map<Text, Int>,  // a number for everything that a step's report could say
}

// One outcome of a step: what it reports, and the steps that may come next.
data Outcome { event: Int, targets: List<Int> }

// One call of a sequence, whose steps begin at `base`.
data Frame {
  sequence: Int,
  base: Int,
  return_to: Int,
  caller: Int? = none,
  depth: Int = 0,
  timeouts: List<Int> = [],  // those of this call and the calls around it, which may cut it short
}

// The run begins with the first sequence.
pub fn build(uploaded: [Sequence]) -> Plan {
  ids = number_sequences(uploaded)
  offsets = measure(uploaded, ids)
  events = number_events(uploaded)
  finish = 1 + offsets[0][uploaded[0].steps.size]

  var steps = List.filled(finish + 1, Step { label: "" })
  var outcomes = List.filled(finish + 1, List<Outcome>())
  outcomes[0] = [Outcome { event: events[""], targets: [1] }]
  outcomes[finish] = [Outcome { event: events["finished"], targets: [] }]
  steps[finish] = Step { label: "finished" }

  var frames: List<Frame> = [Frame { sequence: 0, base: 1, return_to: finish }]
  while frames.pop() is some(frame) {
    sequence = uploaded[frame.sequence]
    starts = offsets[frame.sequence]
    for position, written in sequence.steps {
      at = frame.base + starts[position]
      next = frame.locate(starts, written.next)
      var other = List<Int>()
      if written.other is some(target) { other.push(frame.locate(starts, target)) }

      name = "{sequence.name}.{written.label}"
      depth = frame.depth + written.depth
      steps[at] = Step {
        label: written.label,
        text: written.text,
        kind: match written.action {
          :branch => :branch
          :timeout => :timeout
          else => :plain
        },
        depth,
        caller: frame.caller,
      }

      outcomes[at] = match written.action {
        :stop => [Outcome { event: events[name], targets: [finish] }]
        :branch => [
          frame.outcome(events["{name} true"], [next]),
          frame.outcome(events["{name} false"], other),
        ]
        :command | :timeout | :leave => [frame.outcome(events[name], other + [next])]
        :call(callee) => {
          inner = Frame {
            sequence: ids[callee],
            base: at + 1,
            return_to: next,
            caller: at,
            depth: depth + 1,
            timeouts: (copy frame.timeouts) + other,
          }

          frames.push(inner)
          [inner.outcome(events[name], [inner.locate(offsets[inner.sequence], 0)])]
        }
      }
    }
  }

  Plan { steps, flow: connect(outcomes), events }
}

// Turns a position in the frame's sequence into a step of the plan.
fn Frame.locate(self, starts: [Int], position: Int) -> Int {
  if position == starts.size - 1 { @return_to } else { @base + starts[position] }
}

fn Frame.outcome(self, event: Int, targets: [Int]) -> Outcome {
  Outcome { event, targets: targets + @timeouts }
}

fn number_sequences(uploaded: [Sequence]) -> Map<Text, Int> {
  var ids = Map<Text, Int>()
  for id, sequence in uploaded {
    if ids.has(sequence.name) {
      fail InputError {
        line: sequence.line,
        message: "there are two sequences named {sequence.name}",
      }
    }

    ids[sequence.name] = id
  }

  ids
}

fn number_events(uploaded: [Sequence]) -> Map<Text, Int> {
  // No report is empty, so none can match the moment before the run.
  var names: List<Text> = ["", "finished"]
  for sequence in uploaded {
    for step in sequence.steps {
      name = "{sequence.name}.{step.label}"
      if step.action is :branch {
        names.append(["{name} true", "{name} false"])
      } else {
        names.push(name)
      }
    }
  }

  var events = Map<Text, Int>()
  for id, name in names { events[name] = id }
  events
}

// For each sequence, returns where each step begins once calls are expanded, and then the total.
fn measure(uploaded: [Sequence], ids: Map<Text, Int>) -> List<List<Int>> {
  var offsets = List.filled(uploaded.size, List<Int>())
  for id in callees_first(uploaded, ids) {
    var starts: List<Int> = [0], total = 0
    for step in uploaded[id].steps {
      total += 1
      if step.action is :call(name) { total += offsets[ids[name]][uploaded[ids[name]].steps.size] }
      if total > max_steps {
        message = "with its calls, {uploaded[id].name} has over {max_steps.with_commas()} steps"
        fail InputError { line: step.line, message }
      }

      starts.push(total)
    }

    offsets[id] = starts
  }

  offsets
}

fn callees_first(uploaded: [Sequence], ids: Map<Text, Int>) -> List<u32> {
  var callees = List.filled(uploaded.size, List<Int>())
  for id, sequence in uploaded {
    for step in sequence.steps {
      :call(name) = step.action else continue
      callee = ids.get(name)
        else fail InputError { line: step.line, message: "there's no sequence named {name}" }

      callees[id].push(callee)
    }
  }

  graph.Graph.of_lists(callees).reverse_toposort() catch cycle {
    first = uploaded[cycle.nodes[0]]
    names = cycle.nodes.map(id => "{uploaded[id].name} > ").join("") + first.name
    fail InputError { line: first.line, message: "a sequence can't call itself: {names}" }
  }
}

// Makes a node of each outcome, with edges to every outcome of the steps that may come next.
fn connect(outcomes: [List<Outcome>]) -> Flow {
  var nodes = List<Node>(), first_node: List<Int> = [0]
  for step, ways in outcomes {
    for way in ways { nodes.push(Node { step, event: way.event }) }
    first_node.push(nodes.size)
  }

  var next = List<List<Int>>()
  for ways in outcomes {
    for way in ways {
      var targets = List<Int>()
      for step in way.targets.sorted() {
        for node in first_node[step]..first_node[step + 1] { targets.push(node) }
      }

      next.push(targets)
    }
  }

  Flow.new(nodes, next)
}

// A step's label, after those of the calls that it's inside, as in "left/shot".
pub fn Plan.name(self, step: Int) -> Text {
  var labels: List<Str> = [@steps[step].label], at = step
  while @steps[at].caller is some(caller) {
    labels.push(@steps[caller].label)
    at = caller
  }

  labels.reversed().join("/")
}

// Which way a node goes, if its step is a branch.
pub fn Plan.outcome(self, node: Int) -> Bool? {
  step = @flow.nodes[node].step
  if @steps[step].kind is not :branch { return none }
  @flow.nodes[node - 1].step != step
}
