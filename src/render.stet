// Writes each section of the answer as text.
import unicode
import ./evidence { Evidence }
import ./explanation { Unexplained }
import ./marks { Findings, Mark }
import ./paths { Listing }
import ./plan { Plan }
import ./ranking { Prospect }
import ./record { Gap, Record }
import ./request { Request }

pub fn summary(received: Record, repeats: Int, findings: Findings) -> Text {
  gaps = received.gaps()
  listed = if gaps.is_empty() { "none" } else { gaps.map(gap => gap.text()).join(", ") }
  repeated = if repeats == 0 { "" } else { ", {repeats} repeated" }
  counts = Mark.all.map(mark => "{findings.marks[1..].count(each => each == mark)} {mark.name}")
  "Reports: {received.reports.size} received{repeated}\nGaps: {listed}\nSteps: {counts.join(", ")}\n"
}

pub fn steps(plan: Plan, evidence: Evidence, findings: Findings) -> Text {
  ways = possible_ways(plan, findings)
  var rows: List<List<Text>> = [["MARK", "REPORT", "STEP"]]
  for at in 1..plan.steps.size {
    step = plan.steps[at]
    mark = findings.marks[at]
    written = if step.text.is_empty() { step.label } else { "{step.label}: {step.text}" }
    is_decided = step.kind is :branch and mark is :observed | :implied
    outcome = if is_decided { " => " + ways[at].map(way => "{way}").join(" or ") } else { "" }
    rows.push([
      mark.name,
      source(evidence, findings, at),
      "  ".repeat(step.depth) + written + outcome,
    ])
  }

  unicode.format_table(rows, [])
}

// For each step that's a branch, the ways that consistent paths go.
fn possible_ways(plan: Plan, findings: Findings) -> List<List<Bool>> {
  var ways = List.filled(plan.steps.size, List<Bool>())
  for node, is_possible in findings.is_possible {
    if is_possible and plan.outcome(node) is some(way) {
      ways[plan.flow.nodes[node].step].push(way)
    }
  }

  ways
}

// Shows which received report a step issued, with a question mark if that isn't certain.
fn source(evidence: Evidence, findings: Findings, step: Int) -> Text {
  (first, last) = findings.usages[step].reports else return ""
  if first != last { return "{evidence.ends[first]}..{evidence.ends[last]}?" }
  if findings.marks[step] is :observed {
    "{evidence.ends[first]}"
  } else {
    "{evidence.ends[first]}?"
  }
}

// Says which report can't be explained, and which step report came before it.
pub fn contradiction(received: Record, report: Unexplained) -> Text {
  after = if report.after is some(number) { cite(received, number) } else { "the start" }
  "no path explains {cite(received, report.number)} after {after}"
}

fn cite(received: Record, number: Int) -> Text {
  (:event(text) | :note(text)) = received.reports[number]
  "report {number} ({text})"
}

// How many of a range's doubts are named.
const named_doubts = 4

pub fn ranges(plan: Plan, evidence: Evidence, findings: Findings, prospects: [Prospect]) -> Text {
  has_finished = findings.marks.last() is some(:observed)
  var rows: List<List<Text>> = [["MISSING", "COULD SETTLE", "DOUBTS"]]
  for prospect in prospects {
    // The numbers after the last report are no part of a run that's known to have finished.
    if has_finished and prospect.stretch == evidence.ends.size { continue }
    var names = prospect.doubts.first_items(named_doubts).map(step => plan.name(step)).join(", ")
    if prospect.doubts.size > named_doubts {
      names += " and {prospect.doubts.size - named_doubts} more"
    }

    rows.push([missing_range(evidence, prospect.stretch), "{prospect.doubts.size}", names])
  }

  if rows.size == 1 { "No report is missing.\n" } else { unicode.format_table(rows, []) }
}

fn missing_range(evidence: Evidence, stretch: Int) -> Text {
  if stretch == evidence.ends.size { return "{evidence.unheard} onward" }
  evidence.gap(stretch).text()
}

// A path is told by its timeouts, the branches that are in doubt, and the step that it reaches.
pub fn path_list(plan: Plan, findings: Findings, listing: Listing) -> Text {
  if listing.paths.is_empty() and not listing.has_more {
    return "Paths: no step report arrived, so the rover may not have begun\n"
  }

  ways = possible_ways(plan, findings)
  count = "{if listing.has_more { "more than " } else { "" }}{listing.paths.size}"
  var text = "Paths up to the last step report: {count}\n"
  for index, path in listing.paths {
    steps_run = path.map(node => plan.flow.nodes[node].step)
    var turns = List<Text>()
    for at, step in steps_run {
      if plan.steps[step].kind is :timeout {
        turns.push("{plan.name(step)} after {plan.name(steps_run[at - 1])}")
      } else if ways[step].size == 2 and plan.outcome(path[at]) is some(way) {
        turns.push("{plan.name(step)} {way}")
      }
    }

    turns.push("reaches {plan.name(steps_run[path.size - 1])}")
    text += "  {index + 1}. {turns.join(", ")}\n"
  }

  text
}

pub fn requested(plan: Plan, chosen: Request) -> Text {
  var text = "Request: {if chosen.gaps.is_empty() { "none" } else { sized(chosen.gaps) }}\n"
  for verdict in chosen.verdicts {
    outcome = match verdict.outcome {
      :already(mark) => "already {mark.name}"
      :sure => "sure"
      :no_room(needed) => "no room for {sized(needed)}"
      :too_late => "too late"
      :still_to_come => "may be still to come"
    }

    text += "  {plan.name(verdict.step)}: {outcome}\n"
  }

  text
}

fn sized(gaps: [Gap]) -> Text {
  size = request.size(gaps)
  "{gaps.map(gap => gap.text()).join(", ")} ({size} {if size == 1 { "report" } else { "reports" }})"
}
