import ./model
import ./sequences
import ./syntax { InputError }

// Takes lines that are separated by semicolons.
fn plan_of(text: Str) -> Plan { build(sequences.parse(text.replace(";", "\n"))) }

// Shows the steps that may come after each node.
fn edges(text: Str) -> Text {
  plan = plan_of(text)
  var lines = List<Text>()
  for node in 1..plan.flow.nodes.size - 1 {
    var targets = plan.flow.next[node].map(to => plan.name(plan.flow.nodes[to].step))
    targets.dedup()
    lines.push("{plan.name(plan.flow.nodes[node].step)}>{targets.join(",")}")
  }

  lines.join(" ")
}

expect edges("sequence s") == ""
expect edges("sequence s; a: if c; b: do X; end") == "a>b a>finished b>finished"
expect edges("sequence s; a: call t; b: do X; sequence t") == "a>b b>finished"

test "each call has its own copy of the steps, and they issue the same reports" {
  text = "sequence s; a: call t; b: call t; sequence t; x: do X"
  expect edges(text) == "a>a/x a/x>b b>b/x b/x>finished"
  nodes = plan_of(text).flow.nodes
  expect nodes[2].event == nodes[4].event and nodes[1].event != nodes[3].event
}

test "return leaves one sequence, and stop leaves them all" {
  expect edges("sequence s; a: call t; b: do X; sequence t; x: if c; y: return; end; z: stop")
    == "a>a/x a/x>a/y a/x>a/z a/y>b a/z>finished b>finished"
}

test "a call can time out after any step inside it, but not in its own handler" {
  text =
    "sequence s; a: call t; late: timeout; h: do X; end; sequence t; x: call u; sequence u; y: do Y"
  expect edges(text) == "a>a/x,late a/x>a/x/y,late a/x/y>late,finished late>h h>finished"
}

// The ranking relies on this to tell that a full list of reports fits only one path from a node.
test "the steps that can follow a node all report differently" (seed: u64, style: model.Style) {
  built = plan_of(model.invent(seed, style).text).flow
  for targets in built.next {
    expect Set.of(targets.map(to => built.nodes[to].event)).size == targets.size
  }
}

test "calls that can't be expanded are refused" {
  expect plan_of("sequence s; a: call t") fails InputError {
    line: 2,
    message: "there's no sequence named t",
  }

  expect plan_of("sequence s; sequence s") fails InputError {
    line: 2,
    message: "there are two sequences named s",
  }

  expect plan_of("sequence s; a: call t; sequence t; a: call s") fails InputError {
    line: 1,
    message: "a sequence can't call itself: s > t > s",
  }
}

test "calls that double at each level are refused before they're expanded" {
  var text = ""
  for level in 0..80 {
    text += "sequence s{level}; a: call s{level + 1}; b: call s{level + 1};"
  }

  expect plan_of(text + "sequence s80") fails InputError {
    message: "with its calls, s61 has over 1,000,000 steps",
    ..,
  }
}
