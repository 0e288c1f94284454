// A slow, plain model that calls none of the program. It makes up small sequences and reports, runs
// the sequences in every possible way, and tries every way to number each run.
import random

type Statement =
  | act(label: Text, callee: Int?, handler: List<Statement>?)
  | choose(label: Text, yes: List<Statement>, no: List<Statement>)
  | leave(label: Text)
  | stop(label: Text)

// A step that ran, named with the calls that it's inside, and what it reported.
pub data Issued { step: Text, event: Text }

type Ending = fell_through | returned | stopped
data Run { issued: List<Issued>, ending: Ending = :fell_through }

// What's known of one report number.
pub type Slot = missing | note | event(Text)

// A step with the calls expanded, and its line, which is indented for each block and call it's in.
pub data Row { step: Text, line: Text }

// `slots[0]` is report `first`. Every number past the slots is missing.
pub data World {
  text: Text,
  rows: List<Row>,
  paths: List<List<Issued>>,
  slots: List<Slot>,
  first: Int,
}

// A path, and the slot that each of its steps took.
pub data Story { path: List<Issued>, taken: List<Int> }

// A varied world seldom has a report that more than one step could have issued. A repetitive one
// calls the same sequence again and again, and loses most of the reports that say which call it is.
// A roomy one has wide gaps with only notes between them, so that a step may fall in any of them.
pub type Style = varied | repetitive | roomy

pub fn invent(seed: u64, style: Style = :varied) -> World {
  var rng = random.new(seed)
  program = match style {
    :varied | :roomy => invent_program(edit rng)
    :repetitive => invent_repeats(edit rng)
  }

  text = List.filled_by(3, id => "sequence s{id}\n" + written(program[id])).join("")

  // The rover may halt after any step.
  var paths = Set<List<Issued>>(), whole = List<List<Issued>>()
  for run in runs(program, 0, program[0], "") {
    issued = run.issued + [Issued { step: "finished", event: "finished" }]
    for size in 0..=issued.size { paths.add(copy issued[..size]) }
    whole.push(issued)
  }

  slots = match style {
    :varied => invent_slots(edit rng, whole)
    :repetitive => invent_ambiguous_slots(edit rng, whole)
    :roomy => invent_wide_gaps(edit rng)
  }

  first = [0, 1, 2, 95, 500, 999_999_999_999_999_986][rng.below(6)]
  rows = outline(program, program[0], "", "") + [Row { step: "finished", line: "finished" }]
  World { text, rows, paths: paths.keys(), slots, first }
}

// The model's work is exponential, so this draws again until the calls expand to few enough steps.
fn invent_program(edit rng: random.Rng) -> List<List<Statement>> {
  loop {
    var program = List<List<Statement>>()
    for id in 0..3 {
      var labels = 0
      program.push(invent_block(edit rng, edit labels, id, 4 - id, [5, 3, 2][id]))
    }

    if 4 <= step_count(program, program[0]) <= 16 { return program }
  }
}

fn invent_repeats(edit rng: random.Rng) -> List<List<Statement>> {
  var calls = List<Statement>()
  for n in 0..3 {
    var handler: List<Statement>? = none
    if rng.below(5) == 0 { handler = [] }
    call = Statement.act("c{n}", 1, handler)
    calls.push(match rng.below(4) {
      0 => :choose("b{n}", [call], [])
      1 => :choose("b{n}", [call], [:act("d{n}", 1, none)])
      else => call
    })
  }

  called: List<Statement> = match rng.below(4) {
    0 => [:choose("x", [], [])]
    1 => [:act("x", none, none), :act("y", none, none)]
    else => [:act("x", none, none)]
  }

  [calls, called, []]
}

fn step_count(program: [List<Statement>], block: [Statement]) -> Int {
  block.sum(
    statement => 1 + match statement {
      :act(_, callee, handler) => (if callee is some(id) {
        step_count(program, program[id])
      } else {
        0
      }) + (if handler is some(body) { 1 + step_count(program, body) } else { 0 })
      :choose(_, yes, no) => step_count(program, yes) + step_count(program, no)
      :leave(_) | :stop(_) => 0
    }
  )
}

fn invent_block(
  edit rng: random.Rng,
  edit labels: Int,
  id: Int,
  most: Int,
  budget: Int,
) -> List<Statement> {
  var block = List<Statement>()
  for _ in 0..most {
    if labels >= budget or rng.below(6) == 0 { break }
    labels += 1
    label = "n{labels}"
    roll = rng.below(14)
    if roll < 4 {
      yes = invent_block(edit rng, edit labels, id, 2, budget)
      block.push(:choose(label, yes, invent_block(edit rng, edit labels, id, 2, budget)))
    } else if roll < 13 {
      callee: Int? = if id < 2 and roll < 10 { id + 1 + rng.below(5) / 4 * (1 - id) } else { none }
      var handler: List<Statement>? = none
      if rng.below(4) == 0 { handler = invent_block(edit rng, edit labels, id, 1, budget) }
      block.push(:act(label, callee, handler))
    } else {
      block.push(if rng.below(2) == 0 { :leave(label) } else { :stop(label) })
    }
  }

  block
}

// Loses some of a real run's reports. Now and then it garbles one too, so that nothing may fit.
fn invent_slots(edit rng: random.Rng, whole: [List<Issued>]) -> List<Slot> {
  var slots = List<Slot>()
  loss = 3 + rng.below(7)
  for issued in whole[rng.below(whole.size)] {
    if rng.below(5) == 0 {
      slots.push(if rng.below(3) == 0 { :missing } else { :note })
    }

    other = whole[rng.below(whole.size)]
    event = if rng.below(25) == 0 { other[rng.below(other.size)].event } else { issued.event }
    slots.push(if rng.below(10) < loss { :missing } else { :event(event) })
  }

  as_received(slots)
}

fn invent_ambiguous_slots(edit rng: random.Rng, whole: [List<Issued>]) -> List<Slot> {
  var slots = List.filled(rng.below(3), Slot.missing)
  for issued in whole[rng.below(whole.size)] {
    if rng.below(3) == 0 {
      slots.push(if rng.below(5) == 0 { :note } else { :missing })
    }

    loss = if issued.event.starts_with("s1.") { 3 } else { 9 }
    slots.push(if rng.below(10) < loss { :missing } else { :event(issued.event) })
  }

  slots.truncate(11)
  as_received(slots)
}

fn invent_wide_gaps(edit rng: random.Rng) -> List<Slot> {
  var slots = List<Slot>()
  for gap in 0..2 {
    slots.grow_by(1 + rng.below(5), :missing)
    slots.push(if gap == 1 and rng.below(4) > 0 { :event("finished") } else { :note })
  }

  slots
}

// The record ends with a report that arrived, and is short enough to try every numbering of it.
fn as_received(take slots: List<Slot>) -> List<Slot> {
  slots.truncate(14)
  while slots.last() is some(:missing) { _ = slots.pop() }
  slots
}

fn written(block: [Statement]) -> Text {
  block
    .map(statement => match statement {
      :act(label, callee, handler) => {
        action = if callee is some(id) { "call s{id}" } else { "do IT" }
        late = if handler is some(body) {
          "{label}-late: timeout\n{written(body)}end\n"
        } else {
          ""
        }

        "{label}: {action}\n{late}"
      }
      :choose(label, yes, no) => "{label}: if so\n{written(yes)}else\n{written(no)}end\n"
      :leave(label) => "{label}: return\n"
      :stop(label) => "{label}: stop\n"
    })
    .join("")
}

fn outline(program: [List<Statement>], block: [Statement], inside: Str, indent: Str) -> List<Row> {
  var rows = List<Row>()
  deeper = "{indent}  "
  for statement in block {
    match statement {
      :leave(label) => rows.push(row(inside, indent, label, "return"))
      :stop(label) => rows.push(row(inside, indent, label, "stop"))
      :choose(label, yes, no) => {
        rows.push(row(inside, indent, label, "if so"))
        rows.append(outline(program, yes + no, inside, deeper))
      }
      :act(label, callee, handler) => {
        if callee is some(id) {
          rows.push(row(inside, indent, label, "call s{id}"))
          rows.append(outline(program, program[id], "{inside}{label}/", deeper))
        } else {
          rows.push(row(inside, indent, label, "do IT"))
        }

        body = handler else continue
        rows.push(row(inside, indent, "{label}-late", "timeout"))
        rows.append(outline(program, body, inside, deeper))
      }
    }
  }

  rows
}

fn row(inside: Str, indent: Str, label: Str, action: Str) -> Row {
  Row { step: "{inside}{label}", line: "{indent}{label}: {action}" }
}

fn runs(program: [List<Statement>], id: Int, block: [Statement], inside: Str) -> List<Run> {
  first = block.first() else return [Run { issued: [] }]
  rest = runs(program, id, block[1..], inside)
  runs_of_one(program, id, first, inside).flat_map(run => {
    if run.ending is :fell_through { after(run.issued, rest) } else { [run] }
  })
}

fn after(before: [Issued], rest: [Run]) -> List<Run> {
  rest.map(run => Run { issued: before + run.issued, ending: run.ending })
}

fn issue(id: Int, inside: Str, label: Str, outcome: Str = "") -> List<Issued> {
  [Issued { step: "{inside}{label}", event: "s{id}.{label}{outcome}" }]
}

fn runs_of_one(
  program: [List<Statement>],
  id: Int,
  statement: Statement,
  inside: Str,
) -> List<Run> {
  match statement {
    :leave(label) => [Run { issued: issue(id, inside, label), ending: :returned }]
    :stop(label) => [Run { issued: issue(id, inside, label), ending: :stopped }]
    :choose(label, yes, no) => after(
      issue(id, inside, label, " true"),
      runs(program, id, yes, inside),
    ) + after(issue(id, inside, label, " false"), runs(program, id, no, inside))
    :act(label, callee, handler) => {
      var inner: List<Run> = [Run { issued: [] }], all = List<Run>()
      if callee is some(called) {
        inner = runs(program, called, program[called], "{inside}{label}/")
      }

      for run in after(issue(id, inside, label), inner) {
        is_stopped = run.ending is :stopped
        all.push(Run {
          issued: run.issued,
          ending: if is_stopped { :stopped } else { :fell_through },
        })

        body = handler else continue
        for size in 1..=run.issued.size - (if is_stopped { 1 } else { 0 }) {
          cut = run.issued[..size] + issue(id, inside, "{label}-late")
          for late in after(cut, runs(program, id, body, inside)) { all.push_unique(late) }
        }
      }

      all
    }
  }
}

pub fn World.reports(self) -> Text {
  var text = ""
  for at, slot in @slots {
    match slot {
      :missing => {}
      :note => text += "{@first + at} note\n"
      :event(event) => text += "{@first + at} {event}\n"
    }
  }

  text
}

// Every consistent path, once for each way that its steps could have been numbered.
pub fn World.stories(self) -> List<Story> {
  @paths.flat_map(path => numberings(path, @slots, 0).map(taken => Story { path, taken }))
}

fn numberings(path: [Issued], slots: [Slot], at: Int) -> List<List<Int>> {
  if at == slots.size { return [List.filled_by(path.size, i => at + i)] }
  var all = List<List<Int>>()
  if slots[at] is not :event(_) { all = numberings(path, slots, at + 1) }
  if path.first() is some(first) and (slots[at] is :missing or slots[at] == :event(first.event)) {
    for rest in numberings(path[1..], slots, at + 1) { all.push([at] + rest) }
  }

  all
}

pub fn Story.runs(self, step: Str) -> Bool { @path.any(issued => issued.step == step) }

pub fn World.mark(self, stories: [Story], step: Str) -> Str {
  if not stories.any(story => story.runs(step)) { return "skipped" }
  if not stories.all(story => story.runs(step)) { return "unknown" }
  is_seen = stories.all(story => {
    at = story.path.find_where(issued => issued.step == step) else panic("every story has it")
    @slots.get(story.taken[at]) is some(:event(_))
  })

  if is_seen { "observed" } else { "implied" }
}

// Each run of missing numbers, as its first slot and the slot after it. The last has no end.
pub fn World.ranges(self) -> List<(Int, Int)> {
  var ranges = List<(Int, Int)>(), start = 0
  for at, slot in @slots {
    if slot is :missing { continue }
    if start < at { ranges.push((start, at)) }
    start = at + 1
  }

  ranges + [(start, Int.max_value())]
}

// The report that ends a range, if it has an end.
pub fn World.number_after(self, range: (Int, Int)) -> Int? {
  if range.1 < @slots.size { @first + range.1 } else { none }
}

// The step reports that the range holds in this story.
fn Story.held(self, range: (Int, Int)) -> List<Text> {
  var held = List<Text>()
  for at, issued in @path {
    if range.0 <= @taken[at] < range.1 { held.push(issued.event) }
  }

  held
}

// The world as it would be once the range had arrived, for each list of step reports that it might
// hold. Notes fill the rest of a gap.
pub fn World.recoveries(self, stories: [Story], range: (Int, Int)) -> List<World> {
  Set.of(stories.map(story => story.held(range))).keys().map(held => {
    var slots = @slots[..range.0] + held.map(event => Slot.event(event))
    if @number_after(range) is not none {
      slots.grow_to(range.1, :note)
      slots.extend(@slots[range.1..])
    }

    World { ..self, slots }
  })
}

// Groups the stories by what the range would turn out to hold. A doubt is settled if the stories
// in some group agree about it. More may follow whatever arrives of the last range, so it's only
// known in full if it holds the run's finish.
pub fn World.settled_by(self, stories: [Story], range: (Int, Int), doubts: [Text]) -> List<Text> {
  var groups = Map<List<Text>, List<Story>>()
  for story in stories {
    held = story.held(range)
    if @number_after(range) is none and not held.has("finished") { continue }
    groups.get_or_insert(held, []).push(story)
  }

  doubts.filter(step => {
    groups.any((_, group) => group.all(story => story.runs(step) == group[0].runs(step)))
  })
}

// The ranges that have an end.
pub fn World.gaps(self) -> List<(Int, Int)> {
  @ranges().filter(range => @number_after(range) is not none)
}

// Whatever the gaps turn out to hold, the stories that are left agree about the step.
pub fn is_sure(stories: [Story], gaps: [(Int, Int)], step: Str) -> Bool {
  var verdicts = Map<List<List<Text>>, Bool>()
  for story in stories {
    has_run = story.runs(step)
    if verdicts.get_or_insert(gaps.map(gap => story.held(gap)), has_run) != has_run { return false }
  }

  true
}
