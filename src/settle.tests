// These tests run the real main with --settle, on a simulated machine.
import random
import server/scenarios { CommandResult, run_command, write_file }
import ./main { example_plan, example_reports, refused, with_tool }
import ./model
import ./model_answer

const example_summary = """
  Reports: 4 received, 1 repeated
  Gaps: 2-3, 5-8, 10-11
  Steps: 3 observed, 2 implied, 5 skipped, 6 unknown
  """

const three_drillings = """
  sequence sol
    rock: call arm
    move: do DRIVE
    soil: call arm
    back: do DRIVE
    vein: call arm
    sleep: do SLEEP

  sequence arm
    ok: if contact
      drill: do DRILL
      slow: timeout 15m
        retract: do RETRACT
      end
    end
    stow: do STOW_ARM
  """

const drillings_morning =
  "1 sol.rock\n5 sol.move\n6 sol.soil\n8 arm.stow\n9 sol.back\n16 sol.sleep\n17 finished\n"

const drillings_summary = """
  Reports: 7 received
  Gaps: 2-4, 7, 10-15
  Steps: 7 observed, 6 implied, 5 skipped, 4 unknown
  """

const two_ways = """
  sequence sol
    clear: if path clear
      drive: do DRIVE
      turn: do TURN
    else
      wait: do WAIT
      listen: do LISTEN
    end
    park: do STOW_ARM
  """

const drive_and_drill = """
  sequence sol
    clear: if path clear
      drive: do DRIVE
      turn: do TURN
    else
      wait: do WAIT
    end
    dust: if dust low
      drill: do DRILL
    end
    park: do STOW_ARM
  """

const drive_and_drill_morning = "2 note cold\n6 note warm\n9 sol.park\n"

const drive_and_drill_summary = """
  Reports: 3 received
  Gaps: 1, 3-5, 7-8
  Steps: 1 observed, 2 implied, 0 skipped, 5 unknown
  """

const relay = """
  sequence sol
    wake: do WAKE_UP
    warm: do HEATER_ON
    relay: if orbiter in view
      turn: do POINT_ANTENNA
      hail: do HAIL
      send: do TRANSMIT
      quiet: do RADIO_OFF
    else
      save: do COMPRESS
      cool: do HEATER_OFF
      nap: do SLEEP 2h
      rise: do WAKE_UP
    end
    park: do STOW_ARM
  """

const ten_drillings = """
  sequence sol
    r1: call arm
    r2: call arm
    r3: call arm
    r4: call arm
    r5: call arm
    r6: call arm
    r7: call arm
    r8: call arm
    r9: call arm
    r10: call arm

  sequence arm
    ok: if contact
      drill: do DRILL
    end
    stow: do STOW_ARM
  """

// Writes the two files that `run_command("sol morning")` reads.
fn write_sol(sequences: [u8], reports: [u8]) {
  write_file("sol", sequences)
  write_file("morning", reports)
}

// All that's printed for a request. `lines` has a line for each wanted step.
fn answered(summary: Str, request: Str, lines: [Str]) -> CommandResult {
  CommandResult {
    stdout: "{summary}\n\nRequest: {request}\n" + lines.map(line => "  {line}\n").join(""),
  }
}

test "the request in the README" with scenarios {
  with_tool(() => {
    write_sol(example_plan, example_reports)
    expect run_command("sol morning --settle drive,photo.shot,finished --room 5")
      == answered(example_summary, "2-3 (2 reports)", [
        "drive: sure",
        "hazcam/shot: already skipped",
        "pano/shot: sure",
        "finished: may be still to come",
      ])
  })
}

test "a request has a line for each wanted step" with scenarios {
  with_tool(() => {
    write_sol(example_plan, example_reports)
    expect run_command("sol morning --settle drive,sample,wake,stuck,photo.shot,finished")
      == answered(example_summary, "2-3 (2 reports)", [
        "drive: sure",
        "sample: already implied",
        "wake: already observed",
        "stuck: already skipped",
        "hazcam/shot: already skipped",
        "pano/shot: sure",
        "finished: may be still to come",
      ])
  })
}

test "a step is asked for in every call, and keeps its first place" with scenarios {
  with_tool(() => {
    write_sol(three_drillings, drillings_morning)
    expect run_command("sol morning --settle vein/drill,arm.drill,arm.retract")
      == answered(drillings_summary, "2-4, 10-15 (9 reports)", [
        "vein/drill: sure",
        "rock/drill: sure",
        "soil/drill: already skipped",
        "rock/retract: already skipped",
        "soil/retract: already skipped",
        "vein/retract: sure",
      ])
  })
}

test "a step that doesn't fit leaves the room to later ones" with scenarios {
  with_tool(() => {
    write_sol(three_drillings, drillings_morning)
    expect run_command("sol morning --settle vein/drill,rock/drill,sol.move --room 3")
      == answered(drillings_summary, "2-4 (3 reports)", [
        "vein/drill: no room for 10-15 (6 reports)",
        "rock/drill: sure",
        "move: already observed",
      ])
  })
}

test "of two gaps that would do as well, the later is left out" with scenarios {
  with_tool(() => {
    write_sol(two_ways, "3 note wheel current is high\n6 sol.park\n")
    summary = """
      Reports: 2 received
      Gaps: 1-2, 4-5
      Steps: 1 observed, 1 implied, 0 skipped, 5 unknown
      """

    expect run_command("sol morning --settle turn,listen")
      == answered(summary, "1-2 (2 reports)", ["turn: sure", "listen: sure"])
  })
}

test "a step's need is told as the last round found it" with scenarios {
  with_tool(() => {
    write_sol(drive_and_drill, drive_and_drill_morning)
    expect run_command("sol morning --settle drill,drive --room 4")
      == answered(drive_and_drill_summary, "3-5 (3 reports)", [
        "drill: no room for 7-8 (2 reports)",
        "drive: sure",
      ])
  })
}

test "a step that didn't fit is added in a later round, if it then needs less" with scenarios {
  with_tool(() => {
    sol = "sequence s; b: if c; l: call f; lz: do L; else; r: call f; rz: do R; end"
    called = "sequence f; x: do X; q: if c; t: do T; end; z: do Z"
    write_file("sol", "{sol}; y: if c; yt: do Y; end; {called}".replace(";", "\n"))
    write_file("morning", "4 note\n8 f.x\n11 f.z\n16 finished\n")

    // Either the first two gaps or the last one say which call it was.
    expect run_command("sol morning --settle l/t --room 6").stdout
      .ends_with("Request: none\n  l/t: no room for 1-3, 5-7, 9-10 (8 reports)\n")
    expect run_command("sol morning --settle l/t,yt --room 6").stdout
      .ends_with("Request: 9-10, 12-15 (6 reports)\n  l/t: sure\n  yt: sure\n")
  })
}

test "a step is settled among many gaps whose reports any call could have issued" with scenarios {
  with_tool(() => {
    stows = List.filled_by(9, at => "{8 + 4 * at} arm.stow\n").join("")
    write_sol(ten_drillings, stows + "45 finished\n")
    summary = """
      Reports: 10 received
      Gaps: 1-7, 9-11, 13-15, 17-19, 21-23, 25-27, 29-31, 33-35, 37-39, 41-44
      Steps: 9 observed, 22 implied, 0 skipped, 10 unknown
      """

    expect run_command("sol morning --settle r2/drill,r9/drill,r6/drill --room 16")
      == answered(summary, "1-7, 9-11, 33-35, 37-39 (16 reports)", [
        "r2/drill: sure",
        "r9/drill: sure",
        "r6/drill: no room for 21-23, 25-27 (6 reports)",
      ])
  })
}

test "a step is settled among many gaps with only notes between them" with scenarios {
  with_tool(() => {
    notes = List.filled_by(9, at => "{4 + 4 * at} note tick\n").join("")
    write_sol(ten_drillings, notes + "42 finished\n")
    summary = """
      Reports: 10 received
      Gaps: 1-3, 5-7, 9-11, 13-15, 17-19, 21-23, 25-27, 29-31, 33-35, 37-41
      Steps: 1 observed, 30 implied, 0 skipped, 10 unknown
      """

    expect run_command("sol morning --settle r2/drill,r9/drill,r6/drill --room 16")
      == answered(summary, "5-7, 21-23, 33-35 (9 reports)", [
        "r2/drill: sure",
        "r9/drill: sure",
        "r6/drill: sure",
      ])
  })
}

test "even a billion numbers may hide no step" with scenarios {
  with_tool(() => {
    write_sol(drive_and_drill, "100 sol.clear true\n103 note cold\n1000000104 note warm\n")
    summary = """
      Reports: 3 received
      Gaps: 101-102, 104-1000000103
      Steps: 1 observed, 0 implied, 1 skipped, 6 unknown
      """

    expect run_command("sol morning --first 100 --settle drive,wait,drill,park --room 0")
      == answered(summary, "none", [
        "drive: may be still to come",
        "wait: already skipped",
        "drill: may be still to come",
        "park: may be still to come",
      ])
  })
}

test "a request is answered from files whose lines end with CR LF or CR" with scenarios {
  with_tool(() => {
    write_sol(
      "sequence sol\r\n  dust: if clear\r\n    drill: do DRILL\r\n  end\r\n",
      "3 finished\r2 note windy\r1 sol.dust false\r",
    )
    summary = "Reports: 3 received\nGaps: none\nSteps: 2 observed, 0 implied, 1 skipped, 0 unknown"
    expect run_command("sol morning --settle drill")
      == answered(summary, "none", ["drill: already skipped"])
  })
}

test "a bad name or room is refused, even if the reports contradict the sequences" with scenarios {
  with_tool(() => {
    write_sol(three_drillings, each("1 sol.rock\n", "1 sol.rock\n2 sol.sleep\n", "1 other.wake\n"))
    expect run_command("sol morning --settle rock/drill,rock/dril")
      == refused(2, "--settle names `rock/dril`, which fits no listed step")
    for names in ["", "move,", "move,,back"] {
      expect run_command("sol morning --settle={names}") == refused(2, "--settle has an empty name")
    }

    alone = run_command("sol morning --room 5")
    expect (alone.exit_code, alone.stdout) == (2, "")
    expect alone.stderr.contains("--room needs --settle")
    expect run_command("sol morning --settle move --room -1").exit_code == 2
  })
}

test "a request is refused if the reports contradict the sequences" with scenarios {
  with_tool(() => {
    expect run_command("plan - --settle left", input: "2 sol.park\n")
      == refused(1, "no path explains report 2 (sol.park) after the start")
  })
}

test "a request can hold the widest gap that there can be" with scenarios {
  with_tool(() => {
    write_file("morning", "999999999999999999 finished\n")
    gap = "0-999999999999999998 (999999999999999999 reports)"
    command = "plan morning --first 0 --settle left"
    for room in ["", " --room 999999999999999999"] {
      expect run_command(command + room).stdout.ends_with("Request: {gap}\n  left: sure\n")
    }

    expect run_command("{command} --room 999999999999999998").stdout
      .ends_with("Request: none\n  left: no room for {gap}\n")
  })
}

test "a request does without the gaps that are erased" with scenarios {
  with_tool(() => {
    write_sol(example_plan, example_reports)
    expect run_command("sol morning --settle drive,photo.shot,finished --oldest 5")
      == answered(example_summary, "5-8 (4 reports)", [
        "drive: sure",
        "hazcam/shot: already skipped",
        "pano/shot: sure",
        "finished: may be still to come",
      ])

    expect run_command("sol morning --settle drive,sample,wake,finished --room 10 --oldest 50")
      == answered(example_summary, "none", [
        "drive: too late",
        "sample: already implied",
        "wake: already observed",
        "finished: may be still to come",
      ])
  })
}

test "a step that only an erased gap could settle is too late" with scenarios {
  with_tool(() => {
    write_sol(three_drillings, drillings_morning)
    expect run_command("sol morning --settle arm.drill,rock,move --oldest 5")
      == answered(drillings_summary, "10-15 (6 reports)", [
        "rock/drill: too late",
        "soil/drill: already skipped",
        "vein/drill: sure",
        "rock: already observed",
        "move: already observed",
      ])
  })
}

test "a gap that's partly erased is written and counted from the oldest report on" with scenarios {
  with_tool(() => {
    write_sol(three_drillings, drillings_morning)
    expect run_command(
      "sol morning --settle rock/drill,vein/drill,vein/retract --room 5 --oldest 11"
    )
      == answered(drillings_summary, "11-15 (5 reports)", [
        "rock/drill: too late",
        "vein/drill: sure",
        "vein/retract: sure",
      ])

    expect run_command("sol morning --settle vein/drill,rock/drill --room 4 --oldest 11")
      == answered(drillings_summary, "none", [
        "vein/drill: no room for 11-15 (5 reports)",
        "rock/drill: too late",
      ])
  })
}

test "erased numbers don't make a gap the longest" with scenarios {
  with_tool(() => {
    write_sol(relay, "100 sol.wake\n106 note battery is low\n111 sol.park\n112 finished\n")
    summary = """
      Reports: 4 received
      Gaps: 101-105, 107-110
      Steps: 3 observed, 2 implied, 0 skipped, 8 unknown
      """

    expect run_command("sol morning --first 100 --settle send --oldest 102")
      == answered(summary, "102-105 (4 reports)", ["send: sure"])
  })
}

test "a step isn't called sure on the strength of erased reports" with scenarios {
  with_tool(() => {
    write_file("sol", two_ways)

    // The branch takes three numbers, so 4 may be a note, but one of 3 and 4 is its step's.
    write_file("morning", "5 sol.park\n")
    expect run_command("sol morning --settle turn --oldest 3").stdout
      .ends_with("Request: 3-4 (2 reports)\n  turn: sure\n")
    expect run_command("sol morning --settle turn --oldest 4").stdout
      .ends_with("Request: none\n  turn: too late\n")

    // Judged whole, 1-3 would do by itself. But 3 may be a note, so 5-6 is needed too.
    write_file("morning", "4 note cold\n7 sol.park\n")
    expect run_command("sol morning --settle turn --oldest 3").stdout
      .ends_with("Request: 3, 5-6 (3 reports)\n  turn: sure\n")
  })
}

test "a gap that's partly erased is judged from the oldest report on, even with no room"
    with scenarios {
  with_tool(() => {
    write_sol(two_ways, "5 sol.park\n")
    expect run_command("sol morning --settle turn --oldest 4 --room 0").stdout
      .ends_with("Request: none\n  turn: too late\n")
  })
}

test "no room is only said of reports that would help" with scenarios {
  with_tool(() => {
    write_sol(example_plan, example_reports)
    expect run_command("sol morning --settle drive --oldest 8 --room {each(0, 1)}")
      == answered(example_summary, "none", ["drive: too late"])
    expect run_command("sol morning --settle drive,pano/shot --oldest 3 --room 0")
      == answered(example_summary, "none", [
        "drive: no room for 5-8 (4 reports)",
        "pano/shot: no room for 5-8 (4 reports)",
      ])
  })
}

test "a step is sure once there's room for the reports that it was said to need" with scenarios {
  with_tool(() => {
    write_sol(drive_and_drill, drive_and_drill_morning)
    expect run_command("sol morning --settle drive --oldest 4 --room 1")
      == answered(drive_and_drill_summary, "none", ["drive: no room for 4-5, 7-8 (4 reports)"])
    expect run_command("sol morning --settle drive --oldest 4 --room 4")
      == answered(drive_and_drill_summary, "4-5, 7-8 (4 reports)", ["drive: sure"])
  })
}

test "the oldest report may be any number that the first may be" with scenarios {
  with_tool(() => {
    write_file("morning", "999999999999999999 finished\n")
    command = "plan morning --first 7 --settle left"
    for oldest in [0, 6, 7] {
      expect run_command("{command} --oldest {oldest}") == run_command(command)
    }

    // Two steps come before left, so its report is 9 at the earliest.
    expect run_command("{command} --oldest 9").stdout
      .ends_with("Request: 9-999999999999999998 (999999999999999990 reports)\n  left: sure\n")
    for oldest in [10, 999_999_999_999_999_998, 999_999_999_999_999_999] {
      expect run_command("{command} --oldest {oldest}").stdout.ends_with("none\n  left: too late\n")
    }

    for oldest in ["-1", "1000000000000000000", "x"] {
      expect run_command("{command} --oldest {oldest}").exit_code == 2
    }
  })
}

test "--oldest needs --settle, and excuses no contradiction" with scenarios {
  with_tool(() => {
    write_sol(example_plan, example_reports)
    alone = run_command("sol morning --oldest {each(0, 5)}")
    expect (alone.exit_code, alone.stdout) == (2, "")
    expect alone.stderr.contains("--oldest needs --settle")

    write_sol(three_drillings, "1 sol.rock\n2 sol.move\n9 sol.back\n16 sol.sleep\n")
    expect run_command("sol morning --settle vein/drill --oldest 10")
      == refused(1, "no path explains report 2 (sol.move) after report 1 (sol.rock)")
  })
}

// Up to twelve of the world's steps, in any order.
fn draw_names(world: model.World, edit rng: random.Rng) -> List<Text> {
  var names = world.rows.map(row => row.step)
  rng.shuffle(edit names)
  names.truncate(1 + rng.below(12))
  names
}

// Checks that the command prints what the model does, and returns that. `cut` is how many of the
// world's slots are erased, or none to leave out --oldest.
fn check_request(
  seed: Int,
  world: model.World,
  names: [Text],
  room: Int?,
  cut: Int?,
) -> CommandResult {
  write_file("made-up", world.text)
  var arguments = "made-up - --first {world.first} --settle {names.join(",")}"
  if cut is some(erased) { arguments += " --oldest {world.first + erased}" }
  if room is some(most) { arguments += " --room {most}" }

  expected = model_answer.request(world, names, room, cut else 0)
  expect (seed, run_command(arguments, input: world.reports())) == (seed, expected)
  expected
}

test "every request that's printed is the model's" with scenarios {
  set_time_limit(180s)
  with_tool(() => {
    outcomes = [": sure", "no room", "still to come", "already", "(1 report)", "Request: none"]
    var seen = Map<Text, Int>(), rng = random.new(1)
    for seed in 0..600 {
      world = model.invent(u64(seed), model.Style.all[seed % 3])
      names = draw_names(world, edit rng)
      room: Int? = if seed % 4 == 0 { none } else { rng.below(8) }
      answer = check_request(seed, world, names, room, none)
      for text in outcomes {
        if answer.stdout.contains(text) { seen.increment(text) }
      }
    }

    for text in outcomes { expect (text, min(seen.get(text) else 0, 5)) == (text, 5) }
  })
}

// Whether the gap that's partly erased is sure to settle one of the steps only if it's taken whole.
fn would_mislead(world: model.World, names: [Text], cut: Int) -> Bool {
  (low, end) = world.gaps().first_where(gap => gap.0 < cut < gap.1) else return false
  stories = world.stories()
  names.any(name => {
    model.is_sure(stories, [(low, end)], name) and not model.is_sure(stories, [(cut, end)], name)
  })
}

test "every request that's printed with --oldest is the model's" with scenarios {
  set_time_limit(180s)
  with_tool(() => {
    var seen = Map<Text, Int>(), rng = random.new(2)
    for seed in 0..900 {
      world = model.invent(u64(seed), model.Style.all[seed % 3])
      names = draw_names(world, edit rng)
      room: Int? = if seed % 2 == 0 { none } else { rng.below(8) }

      // Any slot may be the oldest, but the early ones leave the most to choose from.
      cut = rng.below(if seed % 4 == 0 { min(world.slots.size + 2, 14) } else { 5 })
      answer = check_request(seed, world, names, room, cut)

      if answer.exit_code != 0 or not world.gaps().any(gap => gap.0 < cut < gap.1) { continue }
      oldest = world.first + cut
      if would_mislead(world, names, cut) { seen.increment("misled") }
      if answer.stdout.contains("Request: {oldest}") { seen.increment("requested") }
      if answer.stdout.contains("no room for {oldest}") { seen.increment("no room") }
      if answer.stdout.contains("too late") { seen.increment("too late") }
    }

    // Each of these has to turn up with a gap that's partly erased.
    for case in ["misled", "requested", "no room", "too late"] {
      expect (case, min(seen.get(case) else 0, 10)) == (case, 10)
    }
  })
}
