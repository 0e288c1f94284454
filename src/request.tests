import ./explanation
import ./helpers { case_in, read_inputs }
import ./model { World }

fn request_in(world: World, pass: Pass) -> Request {
  (built, received) = read_inputs(world.text, world.reports(), world.first)
  every_step = List.filled_by(world.rows.size, at => at + 1)
  choose(built, received, explanation.explain(built, received), every_step, pass)
}

// This owes nothing to how the search or the model decides what's sure. It hands the program each
// thing that the gaps might hold, and reads its marks for the steps. Returns how many it read.
fn check_futures(seed: Int, world: World, pass: Pass, gaps: [Gap], steps: [Int]) -> Int {
  var futures: List<World> = [world]
  for gap in gaps {
    expect gap.low >= pass.oldest
    range = (gap.low - world.first, gap.high + 1 - world.first)
    futures = futures.flat_map(future => future.recoveries(future.stories(), range))
  }

  for future in futures {
    later = case_in(future).marks
    for step in steps {
      expect (seed, step, later[step]) != (seed, step, Mark.unknown)
    }
  }

  futures.size * steps.size
}

fn check_sure_steps(seed: Int, world: World, pass: Pass) -> Int {
  chosen = request_in(world, pass)
  sure = chosen.verdicts.filter(verdict => verdict.outcome is :sure).map(verdict => verdict.step)
  check_futures(seed, world, pass, chosen.gaps, sure)
}

test "once the requested reports arrive, no step that was called sure is unknown" {
  set_time_limit(180s)
  style = each(model.Style.all)
  var checked = 0
  for seed in 0..200 {
    world = model.invent(u64(seed), style)
    if world.stories().is_empty() { continue }
    room: Room? = if seed % 2 == 0 { none } else { seed % 7 }
    checked += check_sure_steps(seed, world, Pass { room, oldest: 0 })
  }

  expect checked >= 300
}

test "nor is one unknown if the older reports are erased, and never arrive" {
  set_time_limit(180s)
  style = each(model.Style.all)
  var checked = 0
  for seed in 0..100 {
    world = model.invent(u64(seed), style)
    if world.stories().is_empty() { continue }
    room: Room? = if seed % 2 == 0 { none } else { seed % 7 }
    for cut in 1..world.slots.size {
      checked += check_sure_steps(seed, world, Pass { room, oldest: world.first + cut })
    }
  }

  expect checked >= 300
}

test "nor is one that had no room, once the gaps that it needs arrive too" {
  set_time_limit(180s)
  style = each(model.Style.all)
  var checked = 0
  for seed in 0..60 {
    world = model.invent(u64(seed), style)
    if world.stories().is_empty() { continue }
    for cut in 0..world.slots.size {
      pass = Pass { room: seed % 3, oldest: world.first + cut }
      chosen = request_in(world, pass)
      for verdict in chosen.verdicts {
        :no_room(needed) = verdict.outcome else continue
        checked += check_futures(seed, world, pass, chosen.gaps + needed, [verdict.step])
      }
    }
  }

  expect checked >= 300
}
