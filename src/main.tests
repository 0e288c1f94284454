// These tests run the real main on a simulated machine. Those of requests are in settle.tests.
import random
import server/scenarios { CommandResult, run_command, start_command, write_file }
import ./model
import ./model_answer

const uploaded = """
  sequence sol
  wake: do WAKE
  sunny: if power is high
    left: call photo
  else
    right: call photo
  end
  park: do PARK

  sequence photo
  shot: do SHOOT
  """

pub fn with_tool(scene: fn()) {
  files = [
    ("plan", uploaded),
    ("pass1", "7 sol.park\n3 note warm\n"),
    ("pass2", "1 sol.wake\n7 sol.park\n"),
  ]

  scenarios.run(
    main,
    autostart: false,
    files: files.map(((name, text)) => (name, text.bytes)),
    scene,
  )
}

pub fn refused(exit_code: u8, message: Str) -> CommandResult {
  CommandResult { exit_code, stderr: "rover: {message}\n" }
}

test "reports from several files and standard input are merged" with scenarios {
  with_tool(() => {
    expect run_command("plan pass1 pass2 -", input: "5 photo.shot\n") == CommandResult {
      stdout: """
        Reports: 4 received, 1 repeated
        Gaps: 2, 4, 6
        Steps: 2 observed, 1 implied, 0 skipped, 5 unknown

        MARK      REPORT  STEP
        observed  1       wake: do WAKE
        implied           sunny: if power is high => true or false
        unknown             left: call photo
        unknown   5?          shot: do SHOOT
        unknown             right: call photo
        unknown   5?          shot: do SHOOT
        observed  7       park: do PARK
        unknown           finished

        Paths up to the last step report: 2
          1. sunny true, reaches park
          2. sunny false, reaches park

        MISSING   COULD SETTLE  DOUBTS
        2         4             left, left/shot, right, right/shot
        4         4             left, left/shot, right, right/shot
        8 onward  1             finished
        6         0

        """,
    }
  })
}

test "a run can begin at any number" with scenarios {
  with_tool(() => {
    output = run_command("plan - --first 500", input: "502 sol.right\n").stdout
    expect output.contains("Gaps: 500-501\n") and output.contains("power is high => false\n")

    // The numbers below the first hide nothing, so these two can't hold the four steps before park.
    expect run_command("plan - --first 500", input: "502 sol.park\n")
      == refused(1, "no path explains report 502 (sol.park) after the start")
  })
}

test "a full record leaves nothing to ask for, and an empty one leaves everything" with scenarios {
  with_tool(() => {
    full = "1 sol.wake\n2 sol.sunny true\n3 sol.left\n4 photo.shot\n5 sol.park\n6 finished\n"
    output = run_command("plan -", input: full).stdout
    expect output.contains("Gaps: none\nSteps: 6 observed, 0 implied, 2 skipped, 0 unknown\n")
    expect output.ends_with("\nNo report is missing.\n")
    expect run_command("plan -", input: "").stdout
      .ends_with("\n1 onward  8             wake, sunny, left, left/shot and 4 more\n")
  })
}

test "paths say where a timeout struck, and can be limited" with scenarios {
  with_tool(() => {
    write_file("timed", "sequence s\nc: call f\nlate: timeout\nend\nsequence f\nx: do X\n")
    expect run_command("timed -", input: "3 s.late\n").stdout
      .contains("report: 2\n  1. late after c/x, reaches late\n  2. late after c, reaches late\n")
    expect run_command("timed - --paths 1", input: "3 s.late\n").stdout
      .contains("report: more than 1\n  1. late after c/x, reaches late\n\n")
    expect run_command("timed -", input: "3 note\n").stdout.contains("no step report arrived")
  })
}

test "five paths are listed unless told otherwise" with scenarios {
  with_tool(() => {
    write_file("forks", "sequence s\na: if c\nend\nb: if c\nend\nc: if c\nend\n")
    expect run_command("forks -", input: "4 finished\n").stdout.contains("report: more than 5\n")
  })
}

test "a step that could have issued either of two reports is given neither" with scenarios {
  with_tool(() => {
    write_file("thrice", "sequence s\na: call f\nb: call f\nc: call f\nsequence f\nx: do X\n")
    expect run_command("thrice -", input: "7 f.x\n12 f.x\n").stdout.contains("""
      implied          a: call f
      implied  7?        x: do X
      implied          b: call f
      implied  7..12?    x: do X
      unknown          c: call f
      unknown  12?       x: do X
      """)
  })
}

const three_photos = """
  sequence sol
    left: call photo
    ahead: call photo
    right: call photo

  sequence photo
    shot: do TAKE_IMAGE
  """

test "a later call stays in doubt if earlier ones could have issued its report" with scenarios {
  with_tool(() => {
    write_file("sol.seq", three_photos)
    write_file("morning.log", "7 photo.shot\n12 photo.shot\n")
    expect run_command("sol.seq morning.log") == CommandResult {
      stdout: """
        Reports: 2 received
        Gaps: 1-6, 8-11
        Steps: 0 observed, 4 implied, 0 skipped, 3 unknown

        MARK     REPORT  STEP
        implied          left: call photo
        implied  7?        shot: do TAKE_IMAGE
        implied          ahead: call photo
        implied  7..12?    shot: do TAKE_IMAGE
        unknown          right: call photo
        unknown  12?       shot: do TAKE_IMAGE
        unknown          finished

        Paths up to the last step report: 2
          1. reaches ahead/shot
          2. reaches right/shot

        MISSING    COULD SETTLE  DOUBTS
        13 onward  3             right, right/shot, finished
        8-11       2             right, right/shot
        1-6        2             right, right/shot

        """,
    }
  })
}

const timed_photo = """
  sequence sol
    pano: call photo
    slow: timeout 20m
      stow: do STOW_MAST
    end
    sleep: do SLEEP

  sequence photo
    aim: do POINT_MAST
    shot: do TAKE_IMAGE
  """

test "a call that timed out may have been cut short anywhere" with scenarios {
  with_tool(() => {
    write_file("sol.seq", timed_photo)
    write_file("morning.log", "5 sol.stow\n7 finished\n")
    expect run_command("sol.seq morning.log --paths 2") == CommandResult {
      stdout: """
        Reports: 2 received
        Gaps: 1-4, 6
        Steps: 2 observed, 3 implied, 0 skipped, 2 unknown

        MARK      REPORT  STEP
        implied           pano: call photo
        unknown             aim: do POINT_MAST
        unknown             shot: do TAKE_IMAGE
        implied           slow: timeout 20m
        observed  5         stow: do STOW_MAST
        implied           sleep: do SLEEP
        observed  7       finished

        Paths up to the last step report: more than 2
          1. slow after pano/shot, reaches finished
          2. slow after pano/aim, reaches finished

        MISSING  COULD SETTLE  DOUBTS
        1-4      2             pano/aim, pano/shot
        6        0

        """,
    }
  })
}

const early_exits = """
  sequence sol
    rock: call arm
    quit: stop
    drive: do DRIVE

  sequence arm
    hard: if rock is hard
      leave: return
    end
    drill: do DRILL

  sequence spare
    nap: do SLEEP
  """

test "return and stop skip what follows, and an idle sequence isn't listed" with scenarios {
  with_tool(() => {
    write_file("sol.seq", early_exits)
    write_file("morning.log", "1 sol.rock\n2 arm.hard true\n3 arm.leave\n4 sol.quit\n5 finished\n")
    expect run_command("sol.seq morning.log") == CommandResult {
      stdout: """
        Reports: 5 received
        Gaps: none
        Steps: 5 observed, 0 implied, 2 skipped, 0 unknown

        MARK      REPORT  STEP
        observed  1       rock: call arm
        observed  2         hard: if rock is hard => true
        observed  3           leave: return
        skipped             drill: do DRILL
        observed  4       quit: stop
        skipped           drive: do DRIVE
        observed  5       finished

        Paths up to the last step report: 1
          1. reaches finished

        No report is missing.

        """,
    }
  })
}

test "reports that contradict the sequences are refused" with scenarios {
  with_tool(() => {
    expect run_command("plan pass2 -", input: "4 photo.shot\n5 note\n6 sol.left\n")
      == refused(1, "no path explains report 6 (sol.left) after report 4 (photo.shot)")
    expect run_command("plan -", input: "2 sol.park\n")
      == refused(1, "no path explains report 2 (sol.park) after the start")
    expect run_command("plan -", input: "2 sol.sunny\n")
      == refused(1, "report 2 says `sol.sunny`, which no uploaded step reports")
  })
}

test "a report of no uploaded step is named ahead of an earlier contradiction" with scenarios {
  with_tool(() => {
    expect run_command("plan -", input: "1 sol.park\n9 other.wake\n")
      == refused(1, "report 9 says `other.wake`, which no uploaded step reports")

    write_file("sol.seq", three_photos)
    write_file("morning.log", "1 sol.right\n9 sol.wake\n")
    expect run_command("sol.seq morning.log")
      == refused(1, "report 9 says `sol.wake`, which no uploaded step reports")
  })
}

test "sequences that call each other are refused" with scenarios {
  with_tool(() => {
    write_file("sol.seq", "sequence sol\n  rock: call arm\n\nsequence arm\n  again: call sol\n")
    write_file("morning.log", "1 sol.rock\n")
    expect run_command("sol.seq morning.log")
      == refused(2, "sol.seq:1: a sequence can't call itself: sol > arm > sol")
  })
}

test "input that can't be read is refused" with scenarios {
  with_tool(() => {
    expect run_command("plan x") == refused(2, "\"x\": no such file or folder")
    expect run_command("plan pass1 -", input: "\n7 sol.wake\n")
      == refused(2, "-:2: report 7 was already received, and said something else")
    expect run_command("plan pass1 --first 4")
      == refused(2, "pass1:2: report 3 is before the run's first, 4 (see --first)")
    expect run_command("pass1 plan") == refused(2, "pass1:1: expected `sequence NAME`")

    write_file("binary", [0xff, 0xfe])
    expect run_command("plan binary") == refused(2, "binary:1: this isn't UTF-8 text")
    expect run_command("plan").exit_code == 2
  })
}

const not_utf8 = "this isn't UTF-8 text"

test "a stray byte is refused with its line" with scenarios {
  with_tool(() => {
    write_file("morning.log", concat(["1 sol.wake\n4 note 40", [0xb0], "C\n7 sol.park\n"]))
    expect run_command("plan morning.log") == refused(2, "morning.log:2: {not_utf8}")
  })
}

test "bytes that aren't UTF-8 are placed just as a malformed line would be" (seed: u64)
    with scenarios {
  with_tool(() => {
    var rng = random.new(seed), before: Text = ["", "\u{feff}"][rng.below(2)]
    for _ in 0..rng.below(8) {
      before += ["\n", "\r\n", "\r", "# 40°C\n", " \r"][rng.below(5)]
    }

    strays: List<List<u8>> = [[0xb0], [0xff, 0xfe], [0xc2], [0xc0, 0x80], [0xed, 0xa0, 0x80]]
    stray = strays[rng.below(strays.size)]
    start = ["", "# ", "4 note °"][rng.below(3)]
    for command in ["odd pass1", "plan pass1 odd", "plan -"] {
      malformed = concat([before, "?\n"])
      write_file("odd", malformed)
      refusal = run_command(command, input: malformed).stderr
      place = refusal.words().list()[1]

      undecodable = concat([before, start, stray, "\n", stray, "\n"])
      write_file("odd", undecodable)
      expect run_command(command, input: undecodable) == refused(2, "{place} {not_utf8}")
    }
  })
}

test "a file that's cut in the middle of a character is said to have no line end" with scenarios {
  with_tool(() => {
    expect run_command("plan -", input: concat(["1 sol.wake\n4 note 40", [0xc2]]))
      == refused(2, "-:2: {not_utf8}, and has no line end, so it may be cut short")
  })
}

test "a reader that goes away ends the tool with 141" with scenarios {
  with_tool(() => {
    process = start_command("plan pass1")
    process.close_output()
    expect process.wait_for_exit(1m) == 141
  })
}

pub const example_plan: [u8] = embed "../example/sol412.seq"
pub const example_reports: [u8] = embed "../example/morning.log"
const example_answer: [u8] = embed "../example/answer.txt"

test "the example in the README" with scenarios {
  with_tool(() => {
    write_file("sol", example_plan)
    write_file("morning", example_reports)
    expect run_command("sol morning").stdout.bytes == example_answer
  })
}

// Each of these has to turn up in the model's answers, or the code that prints it goes untested.
const rare_texts = [
  "=> true\n",
  "=> false\n",
  "=> true or false\n",
  "..",
  "?  ",
  "more than",
  "-late after",
  " more\n",
  "Gaps: none",
  "No report is missing",
  "may not have begun",
  "after the start",
  "after report",
]

test "all that's printed is the model's" with scenarios {
  set_time_limit(180s)
  with_tool(() => {
    var seen = Map<Text, Int>()
    for seed in 0..600 {
      style: model.Style = match seed {
        0..=299 => :varied
        300..=499 => :repetitive
        else => :roomy
      }

      world = model.invent(u64(seed), style)
      path_limit = seed % 4
      expected = model_answer.of(world, path_limit)
      write_file("made-up", world.text)
      arguments = "made-up - --first {world.first} --paths {path_limit}"
      expect (seed, run_command(arguments, input: world.reports())) == (seed, expected)
      for text in rare_texts {
        if (expected.stdout + expected.stderr).contains(text) { seen.increment(text) }
      }
    }

    for text in rare_texts { expect (text, min(seen.get(text) else 0, 5)) == (text, 5) }
  })
}

// Sends each report up to three times, spaced in different ways, and deals the copies out to two
// files and standard input. Returns the three texts, and how many copies were extra.
fn scatter(reports: [Str], edit rng: random.Rng) -> (List<Text>, Int) {
  var copies = List<Text>(), texts: List<Text> = ["", "", ""]
  for report in reports {
    for _ in 0..=rng.below(3) {
      copies.push(if rng.below(3) == 0 { " 0{report.replace(" ", " \t")}\r" } else { "{report}" })
    }
  }

  rng.shuffle(edit copies)
  for line in copies { texts[rng.below(3)] += "{line}\n" }
  (texts, copies.size - reports.size)
}

test "shuffling, repeating and splitting the reports changes only the count of repeats" (
  seed: u64,
  style: model.Style,
) with scenarios {
  with_tool(() => {
    var rng = random.new(seed)
    world = model.invent(seed, style)
    write_file("made-up", world.text)
    in_order = world.reports()
    plain = run_command("made-up - --first {world.first}", input: in_order)

    (texts, repeats) = scatter(in_order.lines(), edit rng)
    write_file("early", texts[0])
    write_file("late", texts[1])
    counted = if repeats == 0 { " received\n" } else { " received, {repeats} repeated\n" }
    expected = CommandResult { ..plain, stdout: plain.stdout.replace(" received\n", counted) }
    for files in ["early late -", "- late early"] {
      expect run_command("made-up {files} --first {world.first}", input: texts[2]) == expected
    }
  })
}

// Ends each line with LF, CR LF or CR, and puts comments and blank lines among them.
fn retype(text: Str, edit rng: random.Rng) -> Text {
  var typed = ""
  for line in text.lines() {
    for piece in [["# checked", line], ["", line], [line, "#"]][rng.below(3)] {
      typed += piece + ["\n", "\r\n", "\r"][rng.below(3)]
    }
  }

  typed
}

test "every line of both files is read, however the lines end" (seed: u64, style: model.Style)
    with scenarios {
  with_tool(() => {
    var rng = random.new(seed)
    world = model.invent(seed, style)
    command = "made-up - --first {world.first}"
    write_file("made-up", world.text)
    plain = run_command(command, input: world.reports())

    write_file("made-up", retype(world.text, edit rng))
    expect run_command(command, input: retype(world.reports(), edit rng)) == plain
  })
}

test "two reports that share a number are refused, whichever comes first" with scenarios {
  with_tool(() => {
    write_file("one", "2 sol.sunny true\n")
    write_file("other", each("2 sol.sunny false\n", "2 note sol.sunny true\n", "2 finished\n"))
    (files, blamed) = each(("one other", "other"), ("other one", "one"), ("one one other", "other"))
    expect run_command("plan {files}")
      == refused(2, "{blamed}:1: report 2 was already received, and said something else")
  })
}

test "a later file may repeat a report, but not change one" with scenarios {
  with_tool(() => {
    write_file("sol.seq", three_photos)
    write_file("morning.log", "1 sol.left\n3 sol.ahead\n")
    write_file("noon.log", "1 sol.left\n3 note cold\n")
    expect run_command("sol.seq morning.log noon.log")
      == refused(2, "noon.log:2: report 3 was already received, and said something else")
  })
}

const two_depths = """
  sequence sol
    soft: if rock is soft
      drill1: do DRILL 1cm
    else
      drill12: do DRILL 12cm
    end
  """

const cut_short = "this line has no line end, so it may be cut short"

test "a report with no line end is refused" with scenarios {
  with_tool(() => {
    write_file("depths", two_depths)
    write_file("morning.log", "1 note cold\n3 sol.drill1")
    expect run_command("depths morning.log") == refused(2, "morning.log:2: {cut_short}")

    write_file("sol", example_plan)
    write_file("morning", example_reports)
    expect run_command("sol morning - --settle drive", input: "2 sol412.power true\n3 note left wh")
      == refused(2, "-:2: {cut_short}")
  })
}

test "a comment, an empty file and the sequences need no line end" with scenarios {
  with_tool(() => {
    write_file("depths", two_depths)
    write_file("morning", "1 note cold\r\n# end of pass")
    write_file("noon", "3 sol.drill12\r")
    write_file("empty", each("", " \t"))
    expect run_command("depths morning noon empty") == CommandResult {
      stdout: """
        Reports: 2 received
        Gaps: 2
        Steps: 1 observed, 1 implied, 1 skipped, 1 unknown

        MARK      REPORT  STEP
        implied           soft: if rock is soft => false
        skipped             drill1: do DRILL 1cm
        observed  3         drill12: do DRILL 12cm
        unknown           finished

        Paths up to the last step report: 1
          1. reaches drill12

        MISSING   COULD SETTLE  DOUBTS
        4 onward  1             finished
        2         0

        """,
    }
  })
}

test "names and labels may have digits, _ and -, but a label can't have a dot" with scenarios {
  with_tool(() => {
    write_file("sol.seq", "# Sol 7\nsequence sol_7\nwake-up: do WAKE\nstow_2: do STOW")
    write_file("morning.log", "2 sol_7.stow_2\n")
    expect run_command("sol.seq morning.log") == CommandResult {
      stdout: """
        Reports: 1 received
        Gaps: 1
        Steps: 1 observed, 1 implied, 0 skipped, 1 unknown

        MARK      REPORT  STEP
        implied           wake-up: do WAKE
        observed  2       stow_2: do STOW
        unknown           finished

        Paths up to the last step report: 1
          1. reaches stow_2

        MISSING   COULD SETTLE  DOUBTS
        3 onward  1             finished
        1         0

        """,
    }

    write_file("sol.seq", "sequence sol\n  arm.stow: do STOW\n")
    write_file("morning.log", "1 note windy\n")
    expect run_command("sol.seq morning.log")
      == refused(2, "sol.seq:2: a label has only letters, digits, _ and -")
  })
}

test "a timeout after a branch's end is refused" with scenarios {
  with_tool(() => {
    write_file(
      "sol.seq",
      """
        sequence sol
          dust: if clear
            drill: do DRILL
          end
          slow: timeout 20m
          end

        """,
    )
    write_file("morning.log", "1 sol.dust true\n")
    expect run_command("sol.seq morning.log")
      == refused(2, "sol.seq:5: a timeout has to come right after a `do` or a `call`")
  })
}
