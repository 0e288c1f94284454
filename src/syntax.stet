// What the two input formats share.

pub data InputError { line: Int, message: Text }

// A line that says something, without the space around it. Lines are numbered from 1, and only a
// file's last can be without a line end.
pub data Line { number: Int, text: Str, has_end: Bool }

// Leaves out blank lines and comments. A # later in a line is ordinary text. A line ends with LF,
// CR LF or CR.
pub fn significant_lines(text: Str) -> List<Line> {
  var lines = List<Line>()
  all = text.trim_prefix("\u{feff}").lines().flat_map(line => line.split('\r').list())
  for index, raw in all {
    line = raw.trim()
    if line.is_empty() or line.starts_with("#") { continue }
    has_end = index < all.size - 1 or text.ends_with("\n")
    lines.push(Line { number: index + 1, text: line, has_end })
  }

  lines
}

pub fn Line.error(self, message: Str) -> InputError { InputError { line: @number, message } }

pub fn is_name(text: Str) -> Bool {
  text.size > 0 and text.bytes.all(byte => byte.is_letter() or byte.is_digit() or byte is '_' | '-')
}
