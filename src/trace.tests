import ./evidence { UnknownEvent }
import ./helpers { case_in, case_of, fork, twins }
import ./model

// Shows the steps that may be hidden in one stretch.
fn hidden(body: Str, reports: Str, at: Int) -> Text {
  case = case_of(body, reports)
  moves = case.trace.hidden_moves(case.plan.flow, at)
  var steps = moves.map(move => case.plan.flow.nodes[move.to].step).sorted()
  steps.dedup()
  steps.map(step => case.plan.name(step)).join(" ")
}

expect hidden(fork, "", 0) == "a b t e1 e2 z finished"
expect hidden(fork, "1 s.a; 5 s.z", 1) == "b t e1 e2"
expect hidden(fork, "1 s.a; 999999999999999999 s.z", 1) == "b t e1 e2"
expect hidden(twins, "4 f.y", 0) == "b l l/x r r/x"

test "a way is ruled out if the missing numbers are too few for it" {
  expect hidden(fork, "1 s.a; 4 s.z", 1) == "b t"
  expect hidden(fork, "1 s.a; 3 note; 5 s.z", 1) == "b"
  expect hidden(fork, "1 s.a; 3 note; 5 s.z", 2) == "t"
}

test "the first report that no path explains is the one blamed" {
  expect case_of(fork, "1 s.a; 3 s.z; 9 finished") fails Contradiction { stretch: 1 }
  expect case_of(fork, "1 s.a; 5 s.t; 9 s.e2") fails Contradiction { stretch: 2 }
  expect case_of(fork, "7 s.z; 9 s.a") fails Contradiction { stretch: 1 }
  expect case_of(fork, "1 s.a; 2 s.a") fails Contradiction { stretch: 1 }
  expect case_of(fork, "1 note; 2 s.b true") fails Contradiction { stretch: 0 }
}

test "a report has to be one that some step could issue" {
  event = each("s.q", "t.a", "s.b", "s.a true")
  expect case_of(fork, "4 {event}") fails UnknownEvent { number: 4, .. }
}

test "the blamed report is the first that the model can't explain" {
  for seed in 0..1000 {
    world = model.invent(u64(seed))
    if not world.stories().is_empty() { continue }
    size = List.filled_by(world.slots.size + 1, n => n).first_where(n => {
      model.World { ..world, slots: copy world.slots[..n] }.stories().is_empty()
    }) else panic("the whole record has no story")

    // Each received report ends a stretch, apart from a note with no gap before it.
    stretch = List.filled_by(size - 1, at => at).count(at => match world.slots[at] {
      :missing => false
      :note => at > 0 and world.slots[at - 1] is :missing
      :event(_) => true
    })

    blamed = {
      _ = case_in(world)
      -1
    } catch Contradiction(e) {
      e.stretch
    }

    expect (seed, blamed) == (seed, stretch)
  }
}
