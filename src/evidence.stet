// Puts the record in the plan's terms, as stretches of missing numbers.
import ./consistency { Stretch }
import ./plan { Plan }
import ./record { Record }

// `ends` has the number of the report that ends each stretch but the last, which begins at
// `unheard`.
pub data Evidence { stretches: List<Stretch>, ends: List<Int>, unheard: Int }

pub data UnknownEvent { number: Int, event: Text }

pub fn gather(plan: Plan, received: Record) -> Evidence {
  var stretches = List<Stretch>(), ends = List<Int>(), expected: Int = received.first
  for number in received.reports.keys().sorted() {
    room = number - expected
    expected = number + 1
    event: Int? = match received.reports[number] {
      :event(name) => plan.events.get(name) else fail UnknownEvent { number, event: name }
      :note(_) => none
    }

    // A note with no gap before it leaves every path where it was.
    if room == 0 and event is none { continue }
    stretches.push(Stretch { room, event })
    ends.push(number)
  }

  stretches.push(Stretch { room: Int.max_value(), event: none })
  Evidence { stretches, ends, unheard: expected }
}
