// rover SEQUENCES REPORTS...
//
// Reads the files and prints the answer. No other module uses a port.
import cli
import io
import system
import ./evidence { UnknownEvent }
import ./explanation { Explanation, Unexplained }
import ./paths
import ./plan { Plan }
import ./ranking
import ./record { Record }
import ./render
import ./request { Pass, Room }
import ./sequences
import ./syntax { InputError }
import ./wanted

// Reconstructs which commands a rover executed from incomplete event reports.
data Options {
  sequences: cli.File,  // the uploaded sequences, beginning with the one that was started
  reports: ReportFiles,  // the reports that arrived, in any order, or - for standard input
  first: record.Number = 1,  // the number of the run's first report
  paths: Size = 5,  // how many consistent paths to list
  settle: Text?,  // request the reports that are sure to settle these steps, as in drive,pano/aim
  room: Room?,  // the most reports to request
  oldest: record.Number?,  // the oldest report that the rover can still send
}
  where room is none or settle is not none, "--room needs --settle",
    oldest is none or settle is not none, "--oldest needs --settle"

type ReportFiles = List<cli.FileOrDash> where it.size > 0

Options is cli.Cli {
  sequences as "SEQUENCES",
  reports as "REPORTS",
  first as "--first NUMBER",
  paths as "--paths COUNT",
  settle as "--settle NAMES",
  room as "--room COUNT",
  oldest as "--oldest NUMBER"
}

// The ways that a run can fail. Each one holds the message for the user.
type Failure = contradiction(Text) | bad_input(Text) | write_failed(Text)

// Reads standard input if there's no path.
fn read_text(path: Path?, name: Str) -> Text {
  bytes = io.reader_or_stdin(path).read_all() catch e { fail Failure.bad_input("{e}") }
  syntax.decode(bytes) catch e { fail located(name, e) }
}

fn located(name: Str, error: InputError) -> Failure {
  :bad_input("{name}:{error.line}: {error.message}")
}

fn read_plan(file: cli.File) -> Plan {
  text = read_text(file.path(), file.text())
  plan.build(sequences.parse(text)) catch e { fail located(file.text(), e) }
}

fn explain(uploaded: Plan, received: Record) -> Explanation {
  explanation.explain(uploaded, received) catch e {
    fail Failure.contradiction(match e {
      UnknownEvent(odd) => "report {odd.number} says `{odd.event}`, which no uploaded step reports"
      Unexplained(report) => render.contradiction(received, report)
    })
  }
}

fn answer(uploaded: Plan, received: Record, repeats: Int, path_limit: Size) -> Text {
  Explanation { evidence, trace, findings } = explain(uploaded, received)
  prospects = ranking.rank(uploaded.flow, trace, findings.marks)
  [
    render.summary(received, repeats, findings),
    render.steps(uploaded, evidence, findings),
    render.path_list(uploaded, findings, paths.list(uploaded.flow, trace, path_limit)),
    render.ranges(uploaded, evidence, findings, prospects),
  ].join("\n")
}

fn settle(uploaded: Plan, received: Record, repeats: Int, names: Str, pass: Pass) -> Text {
  // A bad name is refused even if the reports contradict the sequences, so this comes first.
  steps = wanted.steps(uploaded, names) catch e {
    fail Failure.bad_input(match e {
      :empty => "--settle has an empty name"
      :unlisted(name) => "--settle names `{name}`, which fits no listed step"
    })
  }

  found = explain(uploaded, received)
  chosen = request.choose(uploaded, received, found, steps, pass)
  [render.summary(received, repeats, found.findings), render.requested(uploaded, chosen)].join("\n")
}

fn run(options: Options) {
  uploaded = read_plan(options.sequences)
  var received = Record.new(options.first), repeats = 0
  for file in options.reports {
    text = read_text(file.path(), file.text())
    repeats += (received.read(text) catch e { fail located(file.text(), e) })
  }

  output = if options.settle is some(names) {
    pass = Pass { room: options.room, oldest: options.oldest else options.first }
    settle(uploaded, received, repeats, names, pass)
  } else {
    answer(uploaded, received, repeats, options.paths)
  }

  io.with_stdout(printer => printer(output)) catch e {
    fail Failure.write_failed("the output is incomplete: {e.text()}")
  }
}

// Prints the message on standard error, with any control characters escaped, and returns the code.
fn report_error(exit_code: u8, message: Str) -> u8 {
  io.report(exit_code, "rover: {system.unquoted_line(message)}")
}

fn main() -> u8 {
  options = cli.read<Options>("rover") catch e { return cli.report(e) }
  run(options) catch failure {
    return match failure {
      :contradiction(message) => report_error(1, message)
      :bad_input(message) => report_error(2, message)
      :write_failed(message) => report_error(3, message)
    }
  }

  0
}
