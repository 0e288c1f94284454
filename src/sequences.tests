import ./syntax { InputError }

// Takes lines that are separated by semicolons, and shows where each step leads.
fn links(body: Str) -> Text {
  steps = parse("sequence s\n" + body.replace(";", "\n"))[0].steps
  steps
    .map(step => {
      other = if step.other is some(at) { "|{at}" } else { "" }
      "{step.label}>{step.next}{other}"
    })
    .join(" ")
}

expect links("") == ""
expect links("a: do X; b: call t") == "a>1 b>2"
expect links("a: if c; b: do X; else; c: do Y; end; d: do Z") == "a>1|2 b>3 c>3 d>4"
expect links("a: if c; end; b: if c; else; c: do X; end") == "a>1|1 b>3|2 c>3"

expect links("a: if c; b: if c; c: return; end; else; d: stop; end; e: do X")
  == "a>1|3 b>2|4 c>5 d>5 e>5"

expect links("a: do X; b: timeout 5m; c: do Y; end; d: do Z") == "a>3|1 b>2 c>3 d>4"
expect links("a: call t; b: timeout; end") == "a>2|1 b>2"

test "a file holds several sequences, which may use the same labels" {
  sequences = parse("# sol 4\nsequence a\n  x: do SAY 12:30  #2\nsequence b\nx: stop")
  expect sequences.map(sequence => (sequence.name, sequence.line)) == [("a", 2), ("b", 4)]
  expect sequences[0].steps[0].text == "do SAY 12:30 #2"
}

test "a command that ends in a carriage return doesn't swallow the next step" {
  expect links("a: do X\rb: do Y") == "a>1 b>2"
}

table Mistake        | body: Str                                | line: Int {
  no_label           | "do X"                                   | 2
  bad_label          | "a.b: do X"                              | 2
  no_command         | "a: do"                                  | 2
  no_condition       | "a: if; end"                             | 2
  two_callees        | "a: call t u"                            | 2
  same_label         | "a: do X; a: do Y"                       | 3
  stray_else         | "else"                                   | 2
  second_else        | "a: if c; else; else; end"               | 4
  else_in_timeout    | "a: do X; b: timeout; else; end"         | 4
  stray_end          | "end"                                    | 2
  no_end             | "a: do X; b: if c; sequence t"           | 3
  timeout_first      | "a: timeout; end"                        | 2
  timeout_after_end  | "a: if c; b: do X; end; c: timeout; end" | 5
  second_timeout     | "a: do X; b: timeout; c: timeout"        | 4
  timeout_after_if   | "a: if c; b: timeout; end; end"          | 3
  timeout_after_stop | "a: stop; b: timeout; end"               | 3
  word_after_return  | "a: return if late"                      | 2
  word_after_stop    | "a: stop if late"                        | 2
  two_names          | "sequence t u"                           | 2
  bad_name           | "sequence a.b"                           | 2
}

test "a mistake is refused with its line" {
  mistake = each(Mistake.all)
  refused_at = {
    _ = links(mistake.body)
    0
  } catch error {
    error.line
  }

  expect refused_at == mistake.line
}

expect parse("") fails InputError { line: 1, message: "there are no sequences" }
expect parse("\na: do X") fails InputError { line: 2, message: "expected `sequence NAME`" }
