// Puts the record in the plan's terms, as stretches of missing numbers.
import ./consistency { Stretch }
import ./plan { Plan }
import ./record { Gap, Record }

// `ends` has the number of the report that ends each stretch but the last, which begins at
// `unheard`.
pub data Evidence { stretches: List<Stretch>, ends: List<Int>, unheard: Int }

pub data UnknownEvent { number: Int, event: Text }

pub fn gather(plan: Plan, received: Record) -> Evidence {
  // The stretches hold just the missing numbers, and leave out no report but a note.
  claim if succeeds { result.describes(plan, received) }
  claim fails
    == any _, content in received.reports { content is :event(name) and not plan.events.has(name) }

  var stretches = List<Stretch>(), ends = List<Int>(), expected: Int = received.first
  numbers = received.numbers()
  for at, number in numbers {
    invariant expected == if at == 0 { received.first } else { numbers[at - 1] + 1 }
    invariant are_stretches(plan, received, stretches, ends, expected)
    invariant every done in numbers[..at] {
      if received.reports.get(done) is some(:event(name)) { plan.events.has(name) }
    }

    missing = number - expected
    expected = number + 1
    event: Int? = match received.reports[number] {
      :event(name) => plan.events.get(name) else fail UnknownEvent { number, event: name }
      :note(_) => none
    }

    // A note with no gap before it leaves every path where it was.
    if missing == 0 and event is none { continue }
    stretches.push(Stretch { missing, event })
    ends.push(number)
  }

  stretches.push(Stretch { missing: Int.max_value(), event: none })
  Evidence { stretches, ends, unheard: expected }
}

// The missing numbers of any stretch but the last.
pub fn Evidence.gap(self, at: Int) -> Gap {
  Gap { low: @ends[at] - @stretches[at].missing, high: @ends[at] - 1 }
}

// Those of them from `oldest` on.
pub fn Evidence.gap_from(self, at: Int, oldest: Int) -> Gap {
  whole = @gap(at)
  Gap { ..whole, low: max(whole.low, oldest) }
}

// Where the stretch's missing numbers begin.
pub spec fn Evidence.low(self, at: Int) -> Int {
  if 0 <= at < @ends.size and at < @stretches.size {
    @ends[at] - @stretches[at].missing
  } else {
    @unheard
  }
}

// The later record has all of the stretch's missing numbers but the first `erased`, as it never can
// for the last.
pub spec fn Evidence.is_filled(self, later: Record, at: Int, erased: Int) -> Bool {
  0 <= at < @ends.size
    and every number in @low(at) + erased..@ends[at] { later.reports.has(number) }
}

pub spec fn Evidence.describes(self, plan: Plan, received: Record) -> Bool {
  @stretches.size == @ends.size + 1
    and are_stretches(plan, received, @stretches[..@ends.size], @ends, @unheard)
    and @stretches[@ends.size].missing == Int.max_value()
    and @stretches[@ends.size].event is none
    and every number, _ in received.reports { number < @unheard }
}

// The stretches account for every number from the run's first up to `limit`. Each has some notes,
// then its missing numbers, and then the report that ends it.
spec fn are_stretches(
  plan: Plan,
  received: Record,
  stretches: [Stretch],
  ends: [Int],
  limit: Int,
) -> Bool {
  stretches.size == ends.size
    and are_notes(received, start_of(received, ends, ends.size), limit)
    and every at in 0..ends.size {
      is_stretch(plan, received, stretches[at], start_of(received, ends, at), ends[at])
    }
}

pub spec fn start_of(received: Record, ends: [Int], at: Int) -> Int {
  if 0 < at <= ends.size { ends[at - 1] + 1 } else { received.first }
}

pub spec fn is_stretch(
  plan: Plan,
  received: Record,
  stretch: Stretch,
  start: Int,
  end: Int,
) -> Bool {
  are_notes(received, start, end - stretch.missing)
    and (every number in end - stretch.missing..end { not received.reports.has(number) })
    and match received.reports.get(end) {
      none => false
      some(:note(_)) => stretch.event is none
      some(:event(name)) => stretch.event is not none and stretch.event == plan.events.get(name)
    }
}

pub spec fn are_notes(received: Record, start: Int, limit: Int) -> Bool {
  start <= limit and every number in start..limit { received.reports.get(number) is some(:note(_)) }
}
