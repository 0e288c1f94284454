// The reports that arrived, each held once, and the gaps in their numbering.
import ./syntax { Line }

// The limit leaves room for the number after the last one.
pub type Number = Int where 0 <= it <= 999_999_999_999_999_999

// An event is something that a step did, such as "sol.drive" or "sol.sunny true". A note is about
// anything else, and only shows that no step took its number.
pub type Content = event(Text) | note(Text)

pub data Report { number: Number, content: Content }

// The missing numbers from `low` to `high`, both included.
pub data Gap { low: Int, high: Int }

pub type Refusal = too_early | conflicts

pub type Record { pub readonly first: Number, pub readonly reports: Map<Number, Content> = Map() }
  claim every number, _ in @reports { number >= @first }

pub fn Record.new(first: Number) -> Record { Record { first } }

// Returns false if the same report was already there.
pub fn Record.add(edit self, report: Report) -> Bool {
  // A second copy changes nothing.
  claim if (old @reports).get(report.number) == report.content {
    succeeds and not result and identical(self, old self)
  }

  // A report is refused only if it's too early, or its number was given to something else.
  claim fails
    == (report.number < @first
      or ((old @reports).get(report.number) is some(held) and held != report.content))
  claim if fails {
    identical(self, old self)
  } else {
    @reports.get(report.number) == report.content
  }

  claim every other: Number {
    other == report.number or @reports.get(other) == (old @reports).get(other)
  }

  if report.number < @first { fail Refusal.too_early }
  if @reports.get(report.number) is some(held) {
    if held != report.content { fail Refusal.conflicts }
    return false
  }

  @reports[report.number] = report.content
  true
}

// The numbers that were received, in ascending order.
pub fn Record.numbers(self) -> List<Number> {
  claim every number: Number { result.has(number) == @reports.has(number) }
  claim every j in 0..result.size {
    every i in 0..j { result[i] < result[j] }
  }

  @reports.keys().sorted()
}

// The gaps below the highest number that was received, in ascending order.
pub fn Record.gaps(self) -> List<Gap> {
  // Every missing number is listed, and no other.
  claim every number: Number {
    is_listed(result, number)
      == (number >= @first
        and not @reports.has(number)
        and any later, _ in @reports { later > number })
  }

  claim are_apart(result)

  gaps_among(@first, @numbers())
}

pub spec fn is_listed(gaps: [Gap], number: Int) -> Bool {
  any gap in gaps { gap.low <= number <= gap.high }
}

// No gap is empty, listed twice, or split in two.
pub spec fn are_apart(gaps: [Gap]) -> Bool {
  (every gap in gaps { 0 <= gap.low <= gap.high })
    and every i in 1..gaps.size { gaps[i - 1].high + 1 < gaps[i].low }
}

fn gaps_among(first: Number, received: [Number]) -> List<Gap> {
  proved require every number in received { number >= first }
  proved require every j in 0..received.size {
    every i in 0..j { received[i] <= received[j] }
  }

  claim every number: Number {
    is_listed(result, number)
      == (number >= first and not received.has(number) and any later in received { later > number })
  }

  claim are_apart(result)

  var gaps = List<Gap>(), expected: Int = first
  for at, number in received {
    invariant expected == if at == 0 { first } else { received[at - 1] + 1 }

    // The list is exact below the number that's expected next.
    invariant every other: Number {
      is_listed(gaps, other) == (first <= other < expected and not received[..at].has(other))
    }

    if number > expected { gaps.push(Gap { low: expected, high: number - 1 }) }
    expected = number + 1
  }

  gaps
}

pub fn Gap.text(self) -> Text {
  if @low == @high { "{@low}" } else { "{@low}-{@high}" }
}

// Adds the reports in a file's text, and returns how many of them were repeats.
pub fn Record.read(edit self, text: Str) -> Int {
  spec lines = syntax.significant_lines(text)

  // It holds what it held and what the lines say, wherever and however often they say it.
  claim @first == old @first
  claim if succeeds {
    every report: Report {
      @holds(report) == ((old self).holds(report) or says(lines, report))
    }
  }

  // A file is refused only for a line that's malformed, too early, or at odds with another report.
  claim if fails {
    any line in lines { is_faulty(old self, lines, line) }
  }

  // Each line is counted once, as a new report or as a repeat.
  claim if succeeds { @reports.size + result == old @reports.size + lines.size }

  var repeats = 0
  significant = syntax.significant_lines(text)
  for at, line in significant {
    invariant @first == old @first and @reports.size + repeats == old @reports.size + at
    invariant every report: Report {
      @holds(report) == ((old self).holds(report) or says(significant[..at], report))
    }

    report = parse_report(line)
    is_new = @add(report) catch refusal {
      prove is_faulty(old self, significant, line) by {
        if @reports.get(report.number) is some(held) {
          other = Report { number: report.number, content: held }
          prove @holds(other)
          prove (old self).holds(other) or says(significant, other)
        }
      }

      fail line.error(match refusal {
        :too_early => "report {report.number} is before the run's first, {@first} (see --first)"
        :conflicts => "report {report.number} was already received, and said something else"
      })
    }

    if not is_new { repeats += 1 }
  }

  repeats
}

pub spec fn Record.holds(self, report: Report) -> Bool {
  @reports.get(report.number) == report.content
}

// It's the earlier record, perhaps with more reports.
pub spec fn Record.extends(self, earlier: Record) -> Bool {
  @first == earlier.first
    and every number, content in earlier.reports { @reports.get(number) == content }
}

pub spec fn says(lines: [Line], report: Report) -> Bool {
  any line in lines { parse_report(line) returns parsed and parsed == report }
}

spec fn is_faulty(before: Record, lines: [Line], line: Line) -> Bool {
  if parse_report(line) returns report {
    report.number < before.first or any other: Report {
      other.number == report.number
        and other.content != report.content
        and (before.holds(other) or says(lines, other))
    }
  } else {
    true
  }
}

fn parse_report(line: Line) -> Report {
  // What's left of a report may be another, as `3 sol.drill1` is of `3 sol.drill12`.
  if not line.has_end {
    fail line.error("this line has no line end, so it may be cut short")
  }

  words = line.text.words().list()
  number = parse_number(words[0])
    else fail line.error("a report begins with its number, of up to 18 digits")

  content: Content = match words[1..] {
    ["note", ..] => :note(words[2..].join(" "))
    ["finished"] => :event("finished")
    [step] if is_step_name(step) => :event(step)
    [step, "true" | "false"] if is_step_name(step) => :event(words[1..].join(" "))
    else => fail line.error(
      "after the number, expected SEQUENCE.STEP, SEQUENCE.STEP true or false, finished, or note"
    )
  }

  Report { number, content }
}

fn parse_number(text: Str) -> Number? { Number.of(try text.parse_digits(10)) }

fn is_step_name(text: Str) -> Bool {
  (sequence, some(label)) = text.cut('.') else return false
  syntax.is_name(sequence) and syntax.is_name(label)
}
