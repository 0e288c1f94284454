// Chooses the gaps to have sent again, so that they're sure to settle the wanted steps.
import ./certainty { Doubt, Survey }
import ./evidence { Evidence }
import ./explanation { Explanation }
import ./flow { Flow }
import ./marks { Mark }
import ./record { Gap }

// The most reports that a pass can carry.
pub type Room = Int where it >= 0

pub type Outcome =
  | already(Mark)
  | sure
  | no_room(List<Gap>)  // what the step needs, beyond the request
  | still_to_come

pub data Verdict { step: Int, outcome: Outcome }

pub data Request { gaps: List<Gap>, verdicts: List<Verdict> }

pub fn size(gaps: [Gap]) -> Int { gaps.sum(gap => gap.high - gap.low + 1) }

pub fn choose(flow: Flow, found: Explanation, wanted: [Int], room: Room?) -> Request {
  survey = Survey.new(flow, found.trace)
  var asked = Set<Int>()
  loop {
    var verdicts = List<Verdict>()
    before = asked.size
    for step in wanted {
      outcome: Outcome = match found.findings.marks[step] {
        :unknown => ask_for(flow, found.evidence, survey, step, room, edit asked)
        mark => :already(mark)
      }

      verdicts.push(Verdict { step, outcome })
    }

    if asked.size == before {
      return Request { gaps: gaps_of(found.evidence, asked), verdicts }
    }
  }
}

// Adds what the step needs to the stretches that are asked for, if all of it fits.
fn ask_for(
  flow: Flow,
  evidence: Evidence,
  survey: Survey,
  step: Int,
  room: Room?,
  edit asked: Set<Int>,
) -> Outcome {
  doubt = Doubt.new(flow, step)
  enough = whittle(flow, evidence, survey, doubt, asked) else return :still_to_come
  if room is some(most) and size(gaps_of(evidence, enough)) > most {
    return :no_room(gaps_of(evidence, enough.difference(asked)))
  }

  asked = enough
  :sure
}

// Begins with all the gaps, and leaves out each that isn't asked for and that the doubt can do
// without: the longest first, and of equals the later. Returns none if even all aren't enough.
fn whittle(
  flow: Flow,
  evidence: Evidence,
  survey: Survey,
  doubt: Doubt,
  asked: Set<Int>,
) -> Set<Int>? {
  gaps = List.filled_by(evidence.ends.size, at => at).filter(at => evidence.stretches[at].room > 0)
  if not survey.is_sure(flow, doubt, Set.of(gaps)) { return none }
  spare = gaps.filter(at => not asked.has(at)).sorted_by(at => (-evidence.stretches[at].room, -at))

  // A shallow search may leave out too much, but never keeps a gap without cause. So if a deeper
  // one finds that what was kept is enough, it would have chosen the same, and needn't choose
  // again.
  var kept = asked
  for floor in doubt.floors() {
    if not survey.is_sure(flow, doubt, kept, floor) {
      kept = leave_out(flow, survey, doubt, floor, Set.of(gaps), spare)
    }
  }

  kept
}

// More gaps never settle less. So if a batch can be left out at once, each of its gaps would have
// been left out in its turn, and most gaps need no search of their own.
fn leave_out(
  flow: Flow,
  survey: Survey,
  doubt: Doubt,
  floor: Int,
  take kept: Set<Int>,
  spare: [Int],
) -> Set<Int> {
  var tried = 0, stride = spare.size
  while tried < spare.size {
    batch = spare[tried..].first_items(stride)
    fewer = kept.difference(Set.of(batch))
    if survey.is_sure(flow, doubt, fewer, floor) {
      kept = fewer
      tried += batch.size
      stride = 2 * batch.size
    } else if batch.size > 1 {
      stride = batch.size / 2
    } else {
      tried += 1
    }
  }

  kept
}

// The stretches' missing numbers, in rising order.
fn gaps_of(evidence: Evidence, stretches: Set<Int>) -> List<Gap> {
  stretches.keys().sorted().map(at => evidence.gap(at))
}
