import ./syntax { InputError }

fn record_of(text: Str, first: Number = 1) -> Record {
  var record = Record.new(first)
  _ = record.read(text)
  record
}

fn gaps_in(text: Str, first: Number = 1) -> Text {
  record_of(text, first).gaps().map(gap => gap.text()).join(" ")
}

expect gaps_in("") == ""
expect gaps_in("1 a.b\n2 note\n3 finished\n") == ""
expect gaps_in("9 finished\n3 a.b\n5 note hot\n") == "1-2 4 6-8"
expect gaps_in("502 a.b\n", first: 500) == "500-501"
expect gaps_in("999999999999999999 a.b\n", first: 0) == "0-999999999999999998"

test "a repeat counts once, however it's spaced" {
  var record = Record.new(1)
  expect record.read("\u{feff}# pass 1\r\n2 a.b true\r\n\r\n3 note too hot\r\n") == 0
  expect record.read("  02\ta.b   true\n3 note too  hot\n4 a.c\n4 a.c\n") == 3
  expect record.reports.size == 3
}

test "a note or a comment that ends in a carriage return doesn't swallow the next report" {
  expect gaps_in(each("1 note warm\r2 a.b\n4 a.c\n", "1 a.a\n# pass 2\r2 a.b\n4 a.c\n")) == "3"
}

test "two different reports can't share a number" {
  expect record_of(
    each("2 a.b\n2 a.c\n", "2 a.b true\n2 a.b false\n", "2 note x\n2 note y\n")
  ) fails InputError { line: 2, message: "report 2 was already received, and said something else" }
}

test "a malformed report is refused with its line" {
  line =
    each("a.b", "-1 a.b", "0 a.b", "1000000000000000000 a.b", "7", "7 a", "7 a.", "7 a.b maybe")
  expect record_of("# comment{each("\n", "\r\n", "\r")}{line}\n") fails InputError { line: 2, .. }
}

test "a report with a word too many or an odd name is refused" {
  line = each("7 finished early", "7 a.b true now", "7 .b", "7 a/c.b", "7 a.b.c")
  expect record_of("{line}\n") fails InputError { line: 1, .. }
}

test "the first faulty line is named, and one with no line end may be cut short whatever it says" {
  expect record_of("1 a.b\n{each("2", "2 a.", "2 a.b tr", "1 a.b", "1 a.c")}") fails InputError {
    line: 2,
    message: "this line has no line end, so it may be cut short",
  }

  expect record_of("1 a\n2 a.b") fails InputError { line: 1, .. }
}

type Small = Int where 1 <= it <= 12

test "the gaps are the missing numbers, in any order of arrival" (numbers: List<Small>) {
  gaps = record_of(numbers.map(number => "{number} note\n").join("")).gaps()
  for number in 0..=13 {
    is_missing = number >= 1 and numbers.all(n => n != number) and numbers.any(n => n > number)
    expect gaps.count(gap => gap.low <= number <= gap.high) == if is_missing { 1 } else { 0 }
  }

  for i in 1..gaps.size { expect gaps[i - 1].high + 1 < gaps[i].low }
}

// Most of these can be cut to another good report.
table Entry | text: Str {
  command   | "a.b12"
  branch    | "a.b true"
  note      | "note 40 C"
  finish    | "finished"
}

table LineEnd | text: Str {
  lf          | "\n"
  cr_lf       | "\r\n"
  cr          | "\r"
}

test "wherever a file is cut, it's refused or read as just the reports whose lines are whole" (
  entries: List<(Entry, LineEnd, Bool)>,
) {
  var file = "", whole = List<Text>()
  for at, (entry, end, is_comment) in entries.first_items(6) {
    line = " {if is_comment { "#" } else { "" }}{10 + at} {entry.text}"
    before = record_of(whole.map(done => done + "\n").join("")).reports
    for size in 0..=line.size {
      cut = file + line[..size]
      if size <= 1 or is_comment {
        expect record_of(cut).reports == before
      } else {
        expect record_of(cut) fails InputError { line: at + 1, .. }
      }
    }

    whole.push(line)
    after = record_of(whole.map(done => done + "\n").join("")).reports
    expect after.size == before.size + Int(not is_comment)
    for size in 1..=end.text.size {
      expect record_of(file + line + end.text[..size]).reports == after
    }

    file += line + end.text
  }
}
