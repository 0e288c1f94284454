// These tests run the real main on a simulated machine.
import server/scenarios { CommandResult, run_command, start_command, write_file }

fn with_tool(scene: fn()) {
  files = [("pass1", "7 sol.park\n3 note warm\n"), ("pass2", "1 sol.wake\n7 sol.park\n")]
  scenarios.run(main, autostart: false, files: files.map(x => (x.0, x.1.bytes)), scene)
}

fn refused(exit_code: u8, message: Str) -> CommandResult {
  CommandResult { exit_code, stderr: "rover: {message}\n" }
}

test "reports from several files and standard input are merged" with scenarios {
  with_tool(() => {
    expect run_command("pass1 pass2 -", input: "5 note cold")
      == CommandResult { stdout: "Reports: 4 received, 1 repeat ignored\nGaps: 2, 4, 6\n" }
    expect run_command("pass1 --first 3")
      == CommandResult { stdout: "Reports: 2 received\nGaps: 4-6\n" }
  })
}

test "reports that can't be read are refused" with scenarios {
  with_tool(() => {
    expect run_command("x") == refused(2, "\"x\": no such file or folder")
    expect run_command("pass1 -", input: "\n7 sol.wake")
      == refused(2, "-:2: report 7 was already received, and said something else")
    expect run_command("pass1 --first 4")
      == refused(2, "pass1:2: report 3 is before the run's first, 4 (see --first)")

    write_file("binary", [0xff, 0xfe])
    expect run_command("binary") == refused(2, "binary: this isn't UTF-8 text")
    expect run_command("").exit_code == 2
  })
}

test "a reader that goes away ends the tool with 141" with scenarios {
  with_tool(() => {
    process = start_command("pass1")
    process.close_output()
    expect process.wait_for_exit(1m) == 141
  })
}
