// Chooses the gaps to have sent again, so that they're sure to settle the wanted steps.
import ./certainty { Doubt, Survey }
import ./evidence { Evidence }
import ./explanation { Explanation }
import ./flow { Flow }
import ./marks { Mark }
import ./plan { Plan }
import ./record { Gap, Record }

// The most reports that a pass can carry.
pub type Room = Int where it >= 0

pub type Outcome =
  | already(Mark)
  | sure
  | no_room(List<Gap>)  // what the step needs, beyond the request
  | still_to_come

pub data Verdict { step: Int, outcome: Outcome }

pub data Request { gaps: List<Gap>, verdicts: List<Verdict> }

pub fn size(gaps: [Gap]) -> Int { gaps.sum(gap => gap.high - gap.low + 1) }

pub spec fn fits(gaps: [Gap], room: Room?) -> Bool {
  if room is some(most) { gaps.sum(gap => gap.high - gap.low + 1) <= most } else { true }
}

// Every number in it is missing, and it can't be made longer at either end.
pub spec fn is_whole_gap(received: Record, gap: Gap) -> Bool {
  received.first <= gap.low <= gap.high
    and (every number in gap.low..=gap.high { not received.reports.has(number) })
    and (gap.low == received.first or received.reports.has(gap.low - 1))
    and received.reports.has(gap.high + 1)
}

spec fn has_gap(evidence: Evidence, at: Int) -> Bool {
  0 <= at < evidence.ends.size and evidence.stretches.get(at) is some(stretch) and stretch.room > 0
}

spec fn are_gaps(evidence: Evidence, stretches: Set<Int>) -> Bool {
  every at in stretches { has_gap(evidence, at) }
}

pub fn choose(
  plan: Plan,
  received: Record,
  found: Explanation,
  wanted: [Int],
  room: Room?,
) -> Request {
  proved require found.evidence.describes(plan, received)

  // A request has only missing numbers, and never more than the room.
  claim every gap in result.gaps { is_whole_gap(received, gap) }
  claim fits(result.gaps, room)

  survey = Survey.new(plan.flow, found.trace)
  var asked = Set<Int>()
  loop {
    invariant are_gaps(found.evidence, asked) and fits(gaps_of(found.evidence, asked), room)

    var verdicts = List<Verdict>()
    before = asked.size
    for step in wanted {
      invariant are_gaps(found.evidence, asked) and fits(gaps_of(found.evidence, asked), room)

      outcome: Outcome = match found.findings.marks[step] {
        :unknown => ask_for(plan.flow, found.evidence, survey, step, room, edit asked)
        mark => :already(mark)
      }

      verdicts.push(Verdict { step, outcome })
    }

    if asked.size == before {
      return Request { gaps: gaps_of(found.evidence, asked), verdicts }
    }
  }
}

// Adds what the step needs to the stretches that are asked for, if all of it fits.
fn ask_for(
  flow: Flow,
  evidence: Evidence,
  survey: Survey,
  step: Int,
  room: Room?,
  edit asked: Set<Int>,
) -> Outcome {
  claim if are_gaps(evidence, old asked) { are_gaps(evidence, asked) }
  claim if result is :sure {
    fits(gaps_of(evidence, asked), room)
  } else {
    identical(asked, old asked)
  }

  doubt = Doubt.new(flow, step)
  enough = whittle(flow, evidence, survey, doubt, asked) else return :still_to_come
  if room is some(most) and size(gaps_of(evidence, enough)) > most {
    return :no_room(gaps_of(evidence, enough.difference(asked)))
  }

  asked = enough
  :sure
}

// Begins with all the gaps, and leaves out each that isn't asked for and that the doubt can do
// without: the longest first, and of equals the later. Returns none if even all aren't enough.
fn whittle(
  flow: Flow,
  evidence: Evidence,
  survey: Survey,
  doubt: Doubt,
  asked: Set<Int>,
) -> Set<Int>? {
  claim if result is some(enough) and are_gaps(evidence, asked) {
    are_gaps(evidence, enough) and every at in asked { enough.has(at) }
  }

  gaps = stretches_with_gaps(evidence)
  if not survey.is_sure(flow, doubt, Set.of(gaps)) { return none }
  spare = gaps.filter(at => not asked.has(at)).sorted_by(at => (-evidence.stretches[at].room, -at))

  // A shallow search may leave out too much, but never keeps a gap without cause. So if a deeper
  // one finds that what was kept is enough, it would have chosen the same, and needn't choose
  // again.
  var kept = asked
  for floor in doubt.floors() {
    invariant are_gaps(evidence, Set.of(gaps))
    invariant if are_gaps(evidence, asked) {
      every at in asked { kept.has(at) and gaps.has(at) and not spare.has(at) }
    }

    if not survey.is_sure(flow, doubt, kept, floor) {
      kept = leave_out(flow, survey, doubt, floor, Set.of(gaps), spare)
    }
  }

  kept
}

// More gaps never settle less. So if a batch can be left out at once, each of its gaps would have
// been left out in its turn, and most gaps need no search of their own.
fn leave_out(
  flow: Flow,
  survey: Survey,
  doubt: Doubt,
  floor: Int,
  take kept: Set<Int>,
  spare: [Int],
) -> Set<Int> {
  claim every at in result { (old kept).has(at) }
  claim every at in old kept { result.has(at) or spare.has(at) }

  var tried = 0, stride = spare.size
  while tried < spare.size {
    batch = spare[tried..].first_items(stride)
    fewer = kept.difference(Set.of(batch))
    if survey.is_sure(flow, doubt, fewer, floor) {
      kept = fewer
      tried += batch.size
      stride = 2 * batch.size
    } else if batch.size > 1 {
      stride = batch.size / 2
    } else {
      tried += 1
    }
  }

  kept
}

fn stretches_with_gaps(evidence: Evidence) -> List<Int> {
  claim every at: Int { result.has(at) == has_gap(evidence, at) }

  var stretches = List<Int>()
  for at in 0..evidence.ends.size {
    if evidence.stretches[at].room > 0 { stretches.push(at) }
  }

  stretches
}

// The stretches' missing numbers, in rising order.
fn gaps_of(evidence: Evidence, stretches: Set<Int>) -> List<Gap> {
  stretches.keys().sorted().map(at => evidence.gap(at))
}
