// These tests run the real main on a simulated machine.
import random
import server/scenarios { CommandResult, run_command, start_command, write_file }
import ./model
import ./model_answer

const uploaded = """
  sequence sol
  wake: do WAKE
  sunny: if power is high
    left: call photo
  else
    right: call photo
  end
  park: do PARK

  sequence photo
  shot: do SHOOT
  """

fn with_tool(scene: fn()) {
  files = [
    ("plan", uploaded),
    ("pass1", "7 sol.park\n3 note warm\n"),
    ("pass2", "1 sol.wake\n7 sol.park\n"),
  ]

  scenarios.run(
    main,
    autostart: false,
    files: files.map(((name, text)) => (name, text.bytes)),
    scene,
  )
}

fn refused(exit_code: u8, message: Str) -> CommandResult {
  CommandResult { exit_code, stderr: "rover: {message}\n" }
}

test "reports from several files and standard input are merged" with scenarios {
  with_tool(() => {
    expect run_command("plan pass1 pass2 -", input: "5 photo.shot\n") == CommandResult {
      stdout: """
        Reports: 4 received, 1 repeated
        Gaps: 2, 4, 6
        Steps: 2 observed, 1 implied, 0 skipped, 5 unknown

        MARK      REPORT  STEP
        observed  1       wake: do WAKE
        implied           sunny: if power is high => true or false
        unknown             left: call photo
        unknown   5?          shot: do SHOOT
        unknown             right: call photo
        unknown   5?          shot: do SHOOT
        observed  7       park: do PARK
        unknown           finished

        Paths up to the last step report: 2
          1. sunny true, reaches park
          2. sunny false, reaches park

        MISSING   COULD SETTLE  DOUBTS
        2         4             left, left/shot, right, right/shot
        4         4             left, left/shot, right, right/shot
        8 onward  1             finished
        6         0

        """,
    }
  })
}

test "a run can begin at any number" with scenarios {
  with_tool(() => {
    output = run_command("plan - --first 500", input: "502 sol.right\n").stdout
    expect output.contains("Gaps: 500-501\n") and output.contains("power is high => false\n")

    // The numbers below the first hide nothing, so these two can't hold the four steps before park.
    expect run_command("plan - --first 500", input: "502 sol.park\n")
      == refused(1, "no path explains report 502 (sol.park) after the start")
  })
}

test "a full record leaves nothing to ask for, and an empty one leaves everything" with scenarios {
  with_tool(() => {
    full = "1 sol.wake\n2 sol.sunny true\n3 sol.left\n4 photo.shot\n5 sol.park\n6 finished\n"
    output = run_command("plan -", input: full).stdout
    expect output.contains("Gaps: none\nSteps: 6 observed, 0 implied, 2 skipped, 0 unknown\n")
    expect output.ends_with("\nNo report is missing.\n")
    expect run_command("plan -", input: "").stdout
      .ends_with("\n1 onward  8             wake, sunny, left, left/shot and 4 more\n")
  })
}

test "paths say where a timeout struck, and can be limited" with scenarios {
  with_tool(() => {
    write_file("timed", "sequence s\nc: call f\nlate: timeout\nend\nsequence f\nx: do X\n")
    expect run_command("timed -", input: "3 s.late\n").stdout
      .contains("report: 2\n  1. late after c/x, reaches late\n  2. late after c, reaches late\n")
    expect run_command("timed - --paths 1", input: "3 s.late\n").stdout
      .contains("report: more than 1\n  1. late after c/x, reaches late\n\n")
    expect run_command("timed -", input: "3 note\n").stdout.contains("no step report arrived")
  })
}

test "five paths are listed unless told otherwise" with scenarios {
  with_tool(() => {
    write_file("forks", "sequence s\na: if c\nend\nb: if c\nend\nc: if c\nend\n")
    expect run_command("forks -", input: "4 finished\n").stdout.contains("report: more than 5\n")
  })
}

test "a step that could have issued either of two reports is given neither" with scenarios {
  with_tool(() => {
    write_file("thrice", "sequence s\na: call f\nb: call f\nc: call f\nsequence f\nx: do X\n")
    expect run_command("thrice -", input: "7 f.x\n12 f.x\n").stdout.contains("""
      implied          a: call f
      implied  7?        x: do X
      implied          b: call f
      implied  7..12?    x: do X
      unknown          c: call f
      unknown  12?       x: do X
      """)
  })
}

test "reports that contradict the sequences are refused" with scenarios {
  with_tool(() => {
    expect run_command("plan pass2 -", input: "4 photo.shot\n5 note\n6 sol.left\n")
      == refused(1, "no path explains report 6 (sol.left) after report 4 (photo.shot)")
    expect run_command("plan -", input: "2 sol.park\n")
      == refused(1, "no path explains report 2 (sol.park) after the start")
    expect run_command("plan -", input: "2 sol.sunny\n")
      == refused(1, "report 2 says `sol.sunny`, which no uploaded step reports")
  })
}

test "a report of no uploaded step is named ahead of an earlier contradiction" with scenarios {
  with_tool(() => {
    expect run_command("plan -", input: "1 sol.park\n9 other.wake\n")
      == refused(1, "report 9 says `other.wake`, which no uploaded step reports")
  })
}

test "input that can't be read is refused" with scenarios {
  with_tool(() => {
    expect run_command("plan x") == refused(2, "\"x\": no such file or folder")
    expect run_command("plan pass1 -", input: "\n7 sol.wake\n")
      == refused(2, "-:2: report 7 was already received, and said something else")
    expect run_command("plan pass1 --first 4")
      == refused(2, "pass1:2: report 3 is before the run's first, 4 (see --first)")
    expect run_command("pass1 plan") == refused(2, "pass1:1: expected `sequence NAME`")

    write_file("binary", [0xff, 0xfe])
    expect run_command("plan binary") == refused(2, "binary:1: this isn't UTF-8 text")
    expect run_command("plan").exit_code == 2
  })
}

const not_utf8 = "this isn't UTF-8 text"

test "a stray byte is refused with its line" with scenarios {
  with_tool(() => {
    write_file("morning.log", concat(["1 sol.wake\n4 note 40", [0xb0], "C\n7 sol.park\n"]))
    expect run_command("plan morning.log") == refused(2, "morning.log:2: {not_utf8}")
  })
}

test "bytes that aren't UTF-8 are placed just as a malformed line would be" (seed: u64)
    with scenarios {
  with_tool(() => {
    var rng = random.new(seed), before: Text = ["", "\u{feff}"][rng.below(2)]
    for _ in 0..rng.below(8) {
      before += ["\n", "\r\n", "\r", "# 40°C\n", " \r"][rng.below(5)]
    }

    strays: List<List<u8>> = [[0xb0], [0xff, 0xfe], [0xc2], [0xc0, 0x80], [0xed, 0xa0, 0x80]]
    stray = strays[rng.below(strays.size)]
    start = ["", "# ", "4 note °"][rng.below(3)]
    for command in ["odd pass1", "plan pass1 odd", "plan -"] {
      malformed = concat([before, "?\n"])
      write_file("odd", malformed)
      refusal = run_command(command, input: malformed).stderr
      place = refusal.words().list()[1]

      undecodable = concat([before, start, stray, "\n", stray, "\n"])
      write_file("odd", undecodable)
      expect run_command(command, input: undecodable) == refused(2, "{place} {not_utf8}")
    }
  })
}

test "a file that's cut in the middle of a character is said to have no line end" with scenarios {
  with_tool(() => {
    expect run_command("plan -", input: concat(["1 sol.wake\n4 note 40", [0xc2]]))
      == refused(2, "-:2: {not_utf8}, and has no line end, so it may be cut short")
  })
}

test "a reader that goes away ends the tool with 141" with scenarios {
  with_tool(() => {
    process = start_command("plan pass1")
    process.close_output()
    expect process.wait_for_exit(1m) == 141
  })
}

const example_plan: [u8] = embed "../example/sol412.seq"
const example_reports: [u8] = embed "../example/morning.log"
const example_answer: [u8] = embed "../example/answer.txt"

test "the example in the README" with scenarios {
  with_tool(() => {
    write_file("sol", example_plan)
    write_file("morning", example_reports)
    expect run_command("sol morning").stdout.bytes == example_answer
  })
}

// Each of these has to turn up in the model's answers, or the code that prints it goes untested.
const rare_texts = [
  "=> true\n",
  "=> false\n",
  "=> true or false\n",
  "..",
  "?  ",
  "more than",
  "-late after",
  " more\n",
  "Gaps: none",
  "No report is missing",
  "may not have begun",
  "after the start",
  "after report",
]

test "all that's printed is the model's" with scenarios {
  set_time_limit(180s)
  with_tool(() => {
    var seen = Map<Text, Int>()
    for seed in 0..600 {
      style: model.Style = match seed {
        0..=299 => :varied
        300..=499 => :repetitive
        else => :roomy
      }

      world = model.invent(u64(seed), style)
      path_limit = seed % 4
      expected = model_answer.of(world, path_limit)
      write_file("made-up", world.text)
      arguments = "made-up - --first {world.first} --paths {path_limit}"
      expect (seed, run_command(arguments, input: world.reports())) == (seed, expected)
      for text in rare_texts {
        if (expected.stdout + expected.stderr).contains(text) { seen.increment(text) }
      }
    }

    for text in rare_texts { expect (text, min(seen.get(text) else 0, 5)) == (text, 5) }
  })
}

// Sends each report up to three times, spaced in different ways, and deals the copies out to two
// files and standard input. Returns the three texts, and how many copies were extra.
fn scatter(reports: [Str], edit rng: random.Rng) -> (List<Text>, Int) {
  var copies = List<Text>(), texts: List<Text> = ["", "", ""]
  for report in reports {
    for _ in 0..=rng.below(3) {
      copies.push(if rng.below(3) == 0 { " 0{report.replace(" ", " \t")}\r" } else { "{report}" })
    }
  }

  rng.shuffle(edit copies)
  for line in copies { texts[rng.below(3)] += "{line}\n" }
  (texts, copies.size - reports.size)
}

test "shuffling, repeating and splitting the reports changes only the count of repeats" (
  seed: u64,
  style: model.Style,
) with scenarios {
  with_tool(() => {
    var rng = random.new(seed)
    world = model.invent(seed, style)
    write_file("made-up", world.text)
    in_order = world.reports()
    plain = run_command("made-up - --first {world.first}", input: in_order)

    (texts, repeats) = scatter(in_order.lines(), edit rng)
    write_file("early", texts[0])
    write_file("late", texts[1])
    counted = if repeats == 0 { " received\n" } else { " received, {repeats} repeated\n" }
    expected = CommandResult { ..plain, stdout: plain.stdout.replace(" received\n", counted) }
    for files in ["early late -", "- late early"] {
      expect run_command("made-up {files} --first {world.first}", input: texts[2]) == expected
    }
  })
}

// Ends each line with LF, CR LF or CR, and puts comments and blank lines among them.
fn retype(text: Str, edit rng: random.Rng) -> Text {
  var typed = ""
  for line in text.lines() {
    for piece in [["# checked", line], ["", line], [line, "#"]][rng.below(3)] {
      typed += piece + ["\n", "\r\n", "\r"][rng.below(3)]
    }
  }

  typed
}

test "every line of both files is read, however the lines end" (seed: u64, style: model.Style)
    with scenarios {
  with_tool(() => {
    var rng = random.new(seed)
    world = model.invent(seed, style)
    command = "made-up - --first {world.first}"
    write_file("made-up", world.text)
    plain = run_command(command, input: world.reports())

    write_file("made-up", retype(world.text, edit rng))
    expect run_command(command, input: retype(world.reports(), edit rng)) == plain
  })
}

test "two reports that share a number are refused, whichever comes first" with scenarios {
  with_tool(() => {
    write_file("one", "2 sol.sunny true\n")
    write_file("other", each("2 sol.sunny false\n", "2 note sol.sunny true\n", "2 finished\n"))
    (files, blamed) = each(("one other", "other"), ("other one", "one"), ("one one other", "other"))
    expect run_command("plan {files}")
      == refused(2, "{blamed}:1: report 2 was already received, and said something else")
  })
}

const two_depths = """
  sequence sol
    soft: if rock is soft
      drill1: do DRILL 1cm
    else
      drill12: do DRILL 12cm
    end
  """

const cut_short = "this line has no line end, so it may be cut short"

test "a report with no line end is refused" with scenarios {
  with_tool(() => {
    write_file("depths", two_depths)
    write_file("morning.log", "1 note cold\n3 sol.drill1")
    expect run_command("depths morning.log") == refused(2, "morning.log:2: {cut_short}")

    write_file("sol", example_plan)
    write_file("morning", example_reports)
    expect run_command("sol morning - --settle drive", input: "2 sol412.power true\n3 note left wh")
      == refused(2, "-:2: {cut_short}")
  })
}

test "a comment, an empty file and the sequences need no line end" with scenarios {
  with_tool(() => {
    write_file("depths", two_depths)
    write_file("morning", "1 note cold\r\n# end of pass")
    write_file("noon", "3 sol.drill12\r")
    write_file("empty", each("", " \t"))
    expect run_command("depths morning noon empty") == CommandResult {
      stdout: """
        Reports: 2 received
        Gaps: 2
        Steps: 1 observed, 1 implied, 1 skipped, 1 unknown

        MARK      REPORT  STEP
        implied           soft: if rock is soft => false
        skipped             drill1: do DRILL 1cm
        observed  3         drill12: do DRILL 12cm
        unknown           finished

        Paths up to the last step report: 1
          1. reaches drill12

        MISSING   COULD SETTLE  DOUBTS
        4 onward  1             finished
        2         0

        """,
    }
  })
}

const three_drillings = """
  sequence sol
    rock: call arm
    move: do DRIVE
    soil: call arm
    back: do DRIVE
    vein: call arm
    sleep: do SLEEP

  sequence arm
    ok: if contact
      drill: do DRILL
      slow: timeout 15m
        retract: do RETRACT
      end
    end
    stow: do STOW_ARM
  """

const two_ways = """
  sequence sol
    clear: if path clear
      drive: do DRIVE
      turn: do TURN
    else
      wait: do WAIT
      listen: do LISTEN
    end
    park: do STOW_ARM
  """

const drive_and_drill = """
  sequence sol
    clear: if path clear
      drive: do DRIVE
      turn: do TURN
    else
      wait: do WAIT
    end
    dust: if dust low
      drill: do DRILL
    end
    park: do STOW_ARM
  """

test "a request has a line for each wanted step" with scenarios {
  with_tool(() => {
    write_file("sol", example_plan)
    write_file("morning", example_reports)
    options = "--settle drive,sample,wake,stuck,photo.shot,finished"
    expect run_command("sol morning {options}") == CommandResult {
      stdout: """
        Reports: 4 received, 1 repeated
        Gaps: 2-3, 5-8, 10-11
        Steps: 3 observed, 2 implied, 5 skipped, 6 unknown

        Request: 2-3 (2 reports)
          drive: sure
          sample: already implied
          wake: already observed
          stuck: already skipped
          hazcam/shot: already skipped
          pano/shot: sure
          finished: may be still to come

        """,
    }
  })
}

test "a step is asked for in every call, and keeps its first place" with scenarios {
  with_tool(() => {
    write_file("sol", three_drillings)
    write_file(
      "morning",
      "1 sol.rock\n5 sol.move\n6 sol.soil\n8 arm.stow\n9 sol.back\n16 sol.sleep\n17 finished\n",
    )
    options = "--settle vein/drill,arm.drill,arm.retract"
    expect run_command("sol morning {options}") == CommandResult {
      stdout: """
        Reports: 7 received
        Gaps: 2-4, 7, 10-15
        Steps: 7 observed, 6 implied, 5 skipped, 4 unknown

        Request: 2-4, 10-15 (9 reports)
          vein/drill: sure
          rock/drill: sure
          soil/drill: already skipped
          rock/retract: already skipped
          soil/retract: already skipped
          vein/retract: sure

        """,
    }
  })
}

test "a step that doesn't fit leaves the room to later ones" with scenarios {
  with_tool(() => {
    write_file("sol", three_drillings)
    write_file(
      "morning",
      "1 sol.rock\n5 sol.move\n6 sol.soil\n8 arm.stow\n9 sol.back\n16 sol.sleep\n17 finished\n",
    )
    options = "--settle vein/drill,rock/drill,sol.move --room 3"
    expect run_command("sol morning {options}") == CommandResult {
      stdout: """
        Reports: 7 received
        Gaps: 2-4, 7, 10-15
        Steps: 7 observed, 6 implied, 5 skipped, 4 unknown

        Request: 2-4 (3 reports)
          vein/drill: no room for 10-15 (6 reports)
          rock/drill: sure
          move: already observed

        """,
    }
  })
}

test "of two gaps that would do as well, the later is left out" with scenarios {
  with_tool(() => {
    write_file("sol", two_ways)
    write_file("morning", "3 note wheel current is high\n6 sol.park\n")
    options = "--settle turn,listen"
    expect run_command("sol morning {options}") == CommandResult {
      stdout: """
        Reports: 2 received
        Gaps: 1-2, 4-5
        Steps: 1 observed, 1 implied, 0 skipped, 5 unknown

        Request: 1-2 (2 reports)
          turn: sure
          listen: sure

        """,
    }
  })
}

test "a step's need is told as the last round found it" with scenarios {
  with_tool(() => {
    write_file("sol", drive_and_drill)
    write_file("morning", "2 note cold\n6 note warm\n9 sol.park\n")
    options = "--settle drill,drive --room 4"
    expect run_command("sol morning {options}") == CommandResult {
      stdout: """
        Reports: 3 received
        Gaps: 1, 3-5, 7-8
        Steps: 1 observed, 2 implied, 0 skipped, 5 unknown

        Request: 3-5 (3 reports)
          drill: no room for 7-8 (2 reports)
          drive: sure

        """,
    }
  })
}

test "a step that didn't fit is added in a later round, if it then needs less" with scenarios {
  with_tool(() => {
    sol = "sequence s; b: if c; l: call f; lz: do L; else; r: call f; rz: do R; end"
    called = "sequence f; x: do X; q: if c; t: do T; end; z: do Z"
    write_file("sol", "{sol}; y: if c; yt: do Y; end; {called}".replace(";", "\n"))
    write_file("morning", "4 note\n8 f.x\n11 f.z\n16 finished\n")

    // Either the first two gaps or the last one say which call it was.
    expect run_command("sol morning --settle l/t --room 6").stdout
      .ends_with("Request: none\n  l/t: no room for 1-3, 5-7, 9-10 (8 reports)\n")
    expect run_command("sol morning --settle l/t,yt --room 6").stdout
      .ends_with("Request: 9-10, 12-15 (6 reports)\n  l/t: sure\n  yt: sure\n")
  })
}

test "even a billion numbers may hide no step" with scenarios {
  with_tool(() => {
    write_file("sol", drive_and_drill)
    write_file("morning", "100 sol.clear true\n103 note cold\n1000000104 note warm\n")
    options = "--first 100 --settle drive,wait,drill,park --room 0"
    expect run_command("sol morning {options}") == CommandResult {
      stdout: """
        Reports: 3 received
        Gaps: 101-102, 104-1000000103
        Steps: 1 observed, 0 implied, 1 skipped, 6 unknown

        Request: none
          drive: may be still to come
          wait: already skipped
          drill: may be still to come
          park: may be still to come

        """,
    }
  })
}

test "a bad name or room is refused, even if the reports contradict the sequences" with scenarios {
  with_tool(() => {
    write_file("sol", three_drillings)
    write_file("morning", each("1 sol.rock\n", "1 sol.rock\n2 sol.sleep\n", "1 other.wake\n"))
    expect run_command("sol morning --settle rock/drill,rock/dril")
      == refused(2, "--settle names `rock/dril`, which fits no listed step")
    for names in ["", "move,", "move,,back"] {
      expect run_command("sol morning --settle={names}") == refused(2, "--settle has an empty name")
    }

    alone = run_command("sol morning --room 5")
    expect (alone.exit_code, alone.stdout) == (2, "")
    expect alone.stderr.contains("--room needs --settle")
    expect run_command("sol morning --settle move --room -1").exit_code == 2
  })
}

test "a request is refused if the reports contradict the sequences" with scenarios {
  with_tool(() => {
    expect run_command("plan - --settle left", input: "2 sol.park\n")
      == refused(1, "no path explains report 2 (sol.park) after the start")
  })
}

test "a request can hold the widest gap that there can be" with scenarios {
  with_tool(() => {
    write_file("morning", "999999999999999999 finished\n")
    gap = "0-999999999999999998 (999999999999999999 reports)"
    command = "plan morning --first 0 --settle left"
    for room in ["", " --room 999999999999999999"] {
      expect run_command(command + room).stdout.ends_with("Request: {gap}\n  left: sure\n")
    }

    expect run_command("{command} --room 999999999999999998").stdout
      .ends_with("Request: none\n  left: no room for {gap}\n")
  })
}

test "every request that's printed is the model's" with scenarios {
  set_time_limit(180s)
  with_tool(() => {
    outcomes = [": sure", "no room", "still to come", "already", "(1 report)", "Request: none"]
    var seen = Map<Text, Int>(), rng = random.new(1)
    for seed in 0..600 {
      world = model.invent(u64(seed), model.Style.all[seed % 3])
      var names = world.rows.map(row => row.step)
      rng.shuffle(edit names)
      names.truncate(1 + rng.below(12))
      room: Int? = if seed % 4 == 0 { none } else { rng.below(8) }
      expected = model_answer.request(world, names, room)

      write_file("made-up", world.text)
      var arguments = "made-up - --first {world.first} --settle {names.join(",")}"
      if room is some(most) { arguments += " --room {most}" }
      expect (seed, run_command(arguments, input: world.reports())) == (seed, expected)
      for text in outcomes {
        if expected.stdout.contains(text) { seen.increment(text) }
      }
    }

    for text in outcomes { expect (text, min(seen.get(text) else 0, 5)) == (text, 5) }
  })
}

const drillings_morning =
  "1 sol.rock\n5 sol.move\n6 sol.soil\n8 arm.stow\n9 sol.back\n16 sol.sleep\n17 finished\n"

const drillings_summary = """
  Reports: 7 received
  Gaps: 2-4, 7, 10-15
  Steps: 7 observed, 6 implied, 5 skipped, 4 unknown
  """

const example_summary = """
  Reports: 4 received, 1 repeated
  Gaps: 2-3, 5-8, 10-11
  Steps: 3 observed, 2 implied, 5 skipped, 6 unknown
  """

fn answered(summary: Str, request: Str, lines: [Str]) -> CommandResult {
  CommandResult {
    stdout: "{summary}\n\nRequest: {request}\n" + lines.map(line => "  {line}\n").join(""),
  }
}

test "a request does without the gaps that are erased" with scenarios {
  with_tool(() => {
    write_file("sol", example_plan)
    write_file("morning", example_reports)
    expect run_command("sol morning --settle drive,photo.shot,finished --oldest 5")
      == answered(example_summary, "5-8 (4 reports)", [
        "drive: sure",
        "hazcam/shot: already skipped",
        "pano/shot: sure",
        "finished: may be still to come",
      ])

    expect run_command("sol morning --settle drive,sample,wake,finished --room 10 --oldest 50")
      == answered(example_summary, "none", [
        "drive: too late",
        "sample: already implied",
        "wake: already observed",
        "finished: may be still to come",
      ])
  })
}

test "a step that only an erased gap could settle is too late" with scenarios {
  with_tool(() => {
    write_file("sol", three_drillings)
    write_file("morning", drillings_morning)
    expect run_command("sol morning --settle arm.drill,rock,move --oldest 5")
      == answered(drillings_summary, "10-15 (6 reports)", [
        "rock/drill: too late",
        "soil/drill: already skipped",
        "vein/drill: sure",
        "rock: already observed",
        "move: already observed",
      ])
  })
}

test "a gap that's partly erased is written and counted from the oldest report on" with scenarios {
  with_tool(() => {
    write_file("sol", three_drillings)
    write_file("morning", drillings_morning)
    expect run_command(
      "sol morning --settle rock/drill,vein/drill,vein/retract --room 5 --oldest 11"
    )
      == answered(drillings_summary, "11-15 (5 reports)", [
        "rock/drill: too late",
        "vein/drill: sure",
        "vein/retract: sure",
      ])

    expect run_command("sol morning --settle vein/drill,rock/drill --room 4 --oldest 11")
      == answered(drillings_summary, "none", [
        "vein/drill: no room for 11-15 (5 reports)",
        "rock/drill: too late",
      ])
  })
}

const relay = """
  sequence sol
    wake: do WAKE_UP
    warm: do HEATER_ON
    relay: if orbiter in view
      turn: do POINT_ANTENNA
      hail: do HAIL
      send: do TRANSMIT
      quiet: do RADIO_OFF
    else
      save: do COMPRESS
      cool: do HEATER_OFF
      nap: do SLEEP 2h
      rise: do WAKE_UP
    end
    park: do STOW_ARM
  """

test "erased numbers don't make a gap the longest" with scenarios {
  with_tool(() => {
    write_file("sol", relay)
    write_file("morning", "100 sol.wake\n106 note battery is low\n111 sol.park\n112 finished\n")
    summary = """
      Reports: 4 received
      Gaps: 101-105, 107-110
      Steps: 3 observed, 2 implied, 0 skipped, 8 unknown
      """

    expect run_command("sol morning --first 100 --settle send --oldest 102")
      == answered(summary, "102-105 (4 reports)", ["send: sure"])
  })
}

test "a step isn't called sure on the strength of erased reports" with scenarios {
  with_tool(() => {
    write_file("sol", two_ways)

    // The branch takes three numbers, so 4 may be a note, but one of 3 and 4 is its step's.
    write_file("morning", "5 sol.park\n")
    expect run_command("sol morning --settle turn --oldest 3").stdout
      .ends_with("Request: 3-4 (2 reports)\n  turn: sure\n")
    expect run_command("sol morning --settle turn --oldest 4").stdout
      .ends_with("Request: none\n  turn: too late\n")

    // Judged whole, 1-3 would do by itself. But 3 may be a note, so 5-6 is needed too.
    write_file("morning", "4 note cold\n7 sol.park\n")
    expect run_command("sol morning --settle turn --oldest 3").stdout
      .ends_with("Request: 3, 5-6 (3 reports)\n  turn: sure\n")
  })
}

test "a gap that's partly erased is judged from the oldest report on, even with no room"
    with scenarios {
  with_tool(() => {
    write_file("sol", two_ways)
    write_file("morning", "5 sol.park\n")
    expect run_command("sol morning --settle turn --oldest 4 --room 0").stdout
      .ends_with("Request: none\n  turn: too late\n")
  })
}

test "no room is only said of reports that would help" with scenarios {
  with_tool(() => {
    write_file("sol", example_plan)
    write_file("morning", example_reports)
    expect run_command("sol morning --settle drive --oldest 8 --room {each(0, 1)}")
      == answered(example_summary, "none", ["drive: too late"])
    expect run_command("sol morning --settle drive,pano/shot --oldest 3 --room 0")
      == answered(example_summary, "none", [
        "drive: no room for 5-8 (4 reports)",
        "pano/shot: no room for 5-8 (4 reports)",
      ])
  })
}

test "a step is sure once there's room for the reports that it was said to need" with scenarios {
  with_tool(() => {
    write_file("sol", drive_and_drill)
    write_file("morning", "2 note cold\n6 note warm\n9 sol.park\n")
    summary = """
      Reports: 3 received
      Gaps: 1, 3-5, 7-8
      Steps: 1 observed, 2 implied, 0 skipped, 5 unknown
      """

    expect run_command("sol morning --settle drive --oldest 4 --room 1")
      == answered(summary, "none", ["drive: no room for 4-5, 7-8 (4 reports)"])
    expect run_command("sol morning --settle drive --oldest 4 --room 4")
      == answered(summary, "4-5, 7-8 (4 reports)", ["drive: sure"])
  })
}

test "the oldest report may be any number that the first may be" with scenarios {
  with_tool(() => {
    write_file("morning", "999999999999999999 finished\n")
    command = "plan morning --first 7 --settle left"
    for oldest in [0, 6, 7] {
      expect run_command("{command} --oldest {oldest}") == run_command(command)
    }

    // Two steps come before left, so its report is 9 at the earliest.
    expect run_command("{command} --oldest 9").stdout
      .ends_with("Request: 9-999999999999999998 (999999999999999990 reports)\n  left: sure\n")
    for oldest in [10, 999_999_999_999_999_998, 999_999_999_999_999_999] {
      expect run_command("{command} --oldest {oldest}").stdout.ends_with("none\n  left: too late\n")
    }

    for oldest in ["-1", "1000000000000000000", "x"] {
      expect run_command("{command} --oldest {oldest}").exit_code == 2
    }
  })
}

test "--oldest needs --settle, and excuses no contradiction" with scenarios {
  with_tool(() => {
    write_file("sol", example_plan)
    write_file("morning", example_reports)
    alone = run_command("sol morning --oldest {each(0, 5)}")
    expect (alone.exit_code, alone.stdout) == (2, "")
    expect alone.stderr.contains("--oldest needs --settle")

    write_file("sol", three_drillings)
    write_file("morning", "1 sol.rock\n2 sol.move\n9 sol.back\n16 sol.sleep\n")
    expect run_command("sol morning --settle vein/drill --oldest 10")
      == refused(1, "no path explains report 2 (sol.move) after report 1 (sol.rock)")
  })
}

// Whether the gap that's partly erased is sure to settle one of the steps only if it's taken whole.
fn would_mislead(world: model.World, names: [Text], cut: Int) -> Bool {
  (low, end) = world.gaps().first_where(gap => gap.0 < cut < gap.1) else return false
  stories = world.stories()
  names.any(name => {
    model.is_sure(stories, [(low, end)], name) and not model.is_sure(stories, [(cut, end)], name)
  })
}

test "every request that's printed with --oldest is the model's" with scenarios {
  set_time_limit(180s)
  with_tool(() => {
    var seen = Map<Text, Int>(), rng = random.new(2)
    for seed in 0..900 {
      world = model.invent(u64(seed), model.Style.all[seed % 3])
      var names = world.rows.map(row => row.step)
      rng.shuffle(edit names)
      names.truncate(1 + rng.below(12))
      room: Int? = if seed % 2 == 0 { none } else { rng.below(8) }

      // Any slot may be the oldest, but the early ones leave the most to choose from.
      cut = rng.below(if seed % 4 == 0 { min(world.slots.size + 2, 14) } else { 5 })
      expected = model_answer.request(world, names, room, cut)

      write_file("made-up", world.text)
      oldest = world.first + cut
      var arguments = "made-up - --first {world.first} --settle {names.join(",")} --oldest {oldest}"
      if room is some(most) { arguments += " --room {most}" }
      expect (seed, run_command(arguments, input: world.reports())) == (seed, expected)

      if expected.exit_code != 0 or not world.gaps().any(gap => gap.0 < cut < gap.1) { continue }
      if would_mislead(world, names, cut) { seen.increment("misled") }
      if expected.stdout.contains("Request: {oldest}") { seen.increment("requested") }
      if expected.stdout.contains("no room for {oldest}") { seen.increment("no room") }
      if expected.stdout.contains("too late") { seen.increment("too late") }
    }

    // Each of these has to turn up with a gap that's partly erased.
    for case in ["misled", "requested", "no room", "too late"] {
      expect (case, min(seen.get(case) else 0, 10)) == (case, 10)
    }
  })
}
