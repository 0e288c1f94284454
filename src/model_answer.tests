// What the command should print for one of the model's worlds, worked out from its stories alone.
import server/scenarios { CommandResult }
import ./model { Issued, Story, World }

pub fn of(world: World, path_limit: Int) -> CommandResult {
  stories = world.stories()
  if stories.is_empty() {
    return CommandResult { exit_code: 1, stderr: "rover: {contradiction(world)}\n" }
  }

  marks = world.rows.map(row => "{world.mark(stories, row.step)}")
  sections = [
    summary(world, marks),
    steps(world, stories, marks),
    path_list(world, stories, path_limit),
    ranking(world, stories, marks),
  ]

  CommandResult { stdout: sections.join("\n") }
}

fn contradiction(world: World) -> Text {
  var before = "the start"
  for at, slot in world.slots {
    :event(event) = slot else continue
    cited = "report {world.first + at} ({event})"
    if (World { ..world, slots: copy world.slots[..=at] }).stories().is_empty() {
      return "no path explains {cited} after {before}"
    }

    before = cited
  }

  panic("the whole record has no story")
}

fn summary(world: World, marks: [Text]) -> Text {
  received = world.slots.count(slot => slot is not :missing)
  gaps = world.ranges()
    .filter(range => world.number_after(range) is not none)
    .map(range => numbers(world, range))

  listed = if gaps.is_empty() { "none" } else { gaps.join(", ") }
  counts = ["observed", "implied", "skipped", "unknown"].map(
    name => "{marks.count(mark => mark == name)} {name}"
  )

  "Reports: {received} received\nGaps: {listed}\nSteps: {counts.join(", ")}\n"
}

fn numbers(world: World, range: (Int, Int)) -> Text {
  low = world.first + range.0
  after = world.number_after(range) else return "{low} onward"
  if after == low + 1 { "{low}" } else { "{low}-{after - 1}" }
}

fn steps(world: World, stories: [Story], marks: [Text]) -> Text {
  var cells: List<List<Text>> = [["MARK", "REPORT", "STEP"]]
  for at, row in world.rows {
    found = ways(stories, row.step)
    is_shown = not found.is_empty() and stories.all(story => story.runs(row.step))
    outcome = if is_shown { " => " + found.join(" or ") } else { "" }
    cells.push([marks[at], report(world, stories, row.step), row.line + outcome])
  }

  columns(cells)
}

// The way that a branch went, or none for any other step.
fn way(issued: Issued) -> Str? { issued.event.cut(' ').1 }

fn ways(stories: [Story], step: Str) -> List<Text> {
  ["true", "false"]
    .filter(each_way => {
      stories.any(
        story => story.path.any(issued => issued.step == step and way(issued) == each_way)
      )
    })
    .map(each_way => "{each_way}")
}

// A number has no question mark only if the step issued that very report in every story.
fn report(world: World, stories: [Story], step: Str) -> Text {
  var issued = List<Int>()
  for story in stories {
    at = story.path.find_where(other => other.step == step) else continue
    slot = story.taken[at]
    if world.slots.get(slot) is some(:event(_)) { issued.push(world.first + slot) }
  }

  (some(low), some(high)) = (issued.min(), issued.max()) else return ""
  if low < high {
    "{low}..{high}?"
  } else if issued.size < stories.size {
    "{low}?"
  } else {
    "{low}"
  }
}

fn path_list(world: World, stories: [Story], limit: Int) -> Text {
  last = world.slots.find_last_where(slot => slot is :event(_))
    else return "Paths: no step report arrived, so the rover may not have begun\n"

  // They come in the order of the listing, with a branch's true before its false.
  paths = Set.of(stories.filter(story => story.taken.last() == last).map(story => story.path))
    .keys()
    .sorted_by(path => path.map(issued => (position(world, issued), way(issued) == "false")))

  count = if paths.size > limit { "more than {limit}" } else { "{paths.size}" }
  var text = "Paths up to the last step report: {count}\n"
  for index, path in paths.first_items(limit) {
    text += "  {index + 1}. "
    for at, issued in path {
      if issued.step.ends_with("-late") { text += "{issued.step} after {path[at - 1].step}, " }
      if way(issued) is some(went) and ways(stories, issued.step).size == 2 {
        text += "{issued.step} {went}, "
      }
    }

    text += "reaches {path[path.size - 1].step}\n"
  }

  text
}

fn position(world: World, issued: Issued) -> Int {
  world.rows.find_where(row => row.step == issued.step) else panic("every step has a row")
}

fn ranking(world: World, stories: [Story], marks: [Text]) -> Text {
  var doubts = List<Text>()
  for at, row in world.rows {
    if marks[at] == "unknown" { doubts.push(row.step) }
  }

  has_finished = world.slots.has(:event("finished"))
  ranked = world.ranges()
    .filter(range => not has_finished or world.number_after(range) is not none)
    .map(range => (range, world.settled_by(stories, range, doubts)))
    .sorted_by(((range, settled)) => (-settled.size, range.1 - range.0, range.0))

  if ranked.is_empty() { return "No report is missing.\n" }
  var cells: List<List<Text>> = [["MISSING", "COULD SETTLE", "DOUBTS"]]
  for (range, settled) in ranked {
    more = if settled.size > 4 { " and {settled.size - 4} more" } else { "" }
    cells.push([numbers(world, range), "{settled.size}", settled.first_items(4).join(", ") + more])
  }

  columns(cells)
}

fn columns(cells: [List<Text>]) -> Text {
  widths = [0, 1].map(column => cells.map(row => row[column].size).max() else 0)
  cells
    .map(row => {
      line = "{row[0].pad_end(widths[0])}  {row[1].pad_end(widths[1])}  {row[2]}"
      "{line.trim_end()}\n"
    })
    .join("")
}

// What the command should print with --settle, for steps that are given by their full names. The
// slots before `cut` are erased.
pub fn request(world: World, wanted: [Text], room: Int?, cut: Int = 0) -> CommandResult {
  stories = world.stories()
  if stories.is_empty() { return of(world, 0) }

  // A gap that's partly erased takes part only from the cut on.
  gaps = world.gaps().filter(((_, end)) => end > cut).map(((low, end)) => (max(low, cut), end))
  (asked, outcomes) = go_round(world, wanted, room, gaps)
  var lines = ""
  for at, step in wanted { lines += "  {step}: {outcomes[at]}\n" }

  marks = world.rows.map(row => "{world.mark(stories, row.step)}")
  listed = if asked.is_empty() { "none" } else { sized(world, asked) }
  CommandResult { stdout: "{summary(world, marks)}\nRequest: {listed}\n{lines}" }
}

// Returns those of the gaps that are asked for, and what the last round found for each step.
fn go_round(
  world: World,
  wanted: [Text],
  room: Int?,
  gaps: [(Int, Int)],
) -> (List<(Int, Int)>, List<Text>) {
  stories = world.stories()
  var asked = List<(Int, Int)>()
  loop {
    before = asked.size
    var outcomes = List<Text>()
    for step in wanted {
      outcomes.push(take_turn(world, stories, step, room, gaps, edit asked))
    }

    if asked.size == before { return (asked, outcomes) }
  }
}

fn take_turn(
  world: World,
  stories: [Story],
  step: Str,
  room: Int?,
  gaps: [(Int, Int)],
  edit asked: List<(Int, Int)>,
) -> Text {
  mark = world.mark(stories, step)
  if mark != "unknown" { return "already {mark}" }
  if not model.is_sure(stories, world.gaps(), step) { return "may be still to come" }
  if not model.is_sure(stories, gaps, step) { return "too late" }
  var left = copy gaps
  for gap in gaps.sorted_by(((low, end)) => (end - low, low)).reversed() {
    others = left.filter(other => other != gap)
    if not asked.has(gap) and model.is_sure(stories, others, step) { left = others }
  }

  needed = left.filter(gap => not asked.has(gap))
  if room is some(most) and size(asked + needed) > most {
    return "no room for {sized(world, needed)}"
  }

  asked.extend(needed)
  "sure"
}

fn size(gaps: [(Int, Int)]) -> Int { gaps.sum(((low, end)) => end - low) }

fn sized(world: World, gaps: [(Int, Int)]) -> Text {
  listed = gaps.sorted().map(gap => numbers(world, gap)).join(", ")
  if size(gaps) == 1 { "{listed} (1 report)" } else { "{listed} ({size(gaps)} reports)" }
}
