import ./explanation
import ./helpers { case_in }
import ./model { World }
import ./plan
import ./record { Record }
import ./sequences

fn request_in(world: World, pass: Pass) -> Request {
  built = plan.build(sequences.parse(world.text))
  var received = Record.new(world.first)
  _ = received.read(world.reports())
  every_step = List.filled_by(world.rows.size, at => at + 1)
  choose(built, received, explanation.explain(built, received), every_step, pass)
}

// This owes nothing to how the search or the model decides what's sure. It hands the program each
// thing that the requested gaps might hold, and reads its marks. Returns how many it read.
fn check_futures(seed: Int, world: World, pass: Pass) -> Int {
  chosen = request_in(world, pass)
  var futures: List<World> = [world], checked = 0
  for gap in chosen.gaps {
    expect gap.low >= pass.oldest
    range = (gap.low - world.first, gap.high + 1 - world.first)
    futures = futures.flat_map(future => future.recoveries(future.stories(), range))
  }

  for future in futures {
    later = case_in(future).marks
    for verdict in chosen.verdicts.filter(each_one => each_one.outcome is :sure) {
      expect (seed, verdict.step, later[verdict.step]) != (seed, verdict.step, Mark.unknown)
      checked += 1
    }
  }

  checked
}

test "once the requested reports arrive, no step that was called sure is unknown" {
  set_time_limit(180s)
  style = each(model.Style.all)
  var checked = 0
  for seed in 0..200 {
    world = model.invent(u64(seed), style)
    if world.stories().is_empty() { continue }
    room: Room? = if seed % 2 == 0 { none } else { seed % 7 }
    checked += check_futures(seed, world, Pass { room, oldest: 0 })
  }

  expect checked >= 300
}

test "nor is one unknown if the older reports are erased, and never arrive" {
  set_time_limit(180s)
  style = each(model.Style.all)
  var checked = 0
  for seed in 0..100 {
    world = model.invent(u64(seed), style)
    if world.stories().is_empty() { continue }
    room: Room? = if seed % 2 == 0 { none } else { seed % 7 }
    for cut in 1..world.slots.size {
      checked += check_futures(seed, world, Pass { room, oldest: world.first + cut })
    }
  }

  expect checked >= 300
}
