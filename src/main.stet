// rover REPORTS...
//
// Reads the files and prints the answer. No other module uses a port.
import cli
import io
import system
import ./record { Record }
import ./render
import ./syntax { InputError }

// Reconstructs which commands a rover executed from incomplete event reports.
data Options {
  reports: ReportFiles,      // the reports that arrived, in any order, or - for standard input
  first: record.Number = 1,  // the number of the run's first report
}

type ReportFiles = List<cli.FileOrDash> where it.size > 0

Options is cli.Cli { reports as "REPORTS", first as "--first NUMBER" }

// The ways that a run can fail. Each one holds the message for the user.
type Failure = bad_input(Text) | write_failed(Text)

fn read_text(file: cli.FileOrDash) -> Text {
  bytes = io.reader_or_stdin(file.path()).read_all() catch e { fail Failure.bad_input("{e}") }
  bytes.into_text() else fail Failure.bad_input("{file.text()}: this isn't UTF-8 text")
}

fn located(file: cli.FileOrDash, error: InputError) -> Failure {
  :bad_input("{file.text()}:{error.line}: {error.message}")
}

fn run(options: Options) {
  var received = Record.new(options.first), repeats = 0
  for file in options.reports {
    text = read_text(file)
    repeats += (received.read(text) catch e { fail located(file, e) })
  }

  output = render.summary(received, repeats)
  io.with_stdout(printer => printer(output)) catch e {
    fail Failure.write_failed("the output is incomplete: {e.text()}")
  }
}

// Prints the message on standard error, with any control characters escaped, and returns the code.
fn report_error(exit_code: u8, message: Str) -> u8 {
  io.report(exit_code, "rover: {system.unquoted_line(message)}")
}

fn main() -> u8 {
  options = cli.read<Options>("rover") catch e { return cli.report(e) }
  run(options) catch failure {
    return match failure {
      :bad_input(message) => report_error(2, message)
      :write_failed(message) => report_error(3, message)
    }
  }

  0
}
