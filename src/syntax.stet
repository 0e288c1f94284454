// What the two input formats share.

pub data InputError { line: Int, message: Text }

// A line that says something, without the space around it. Lines are numbered from 1, and only a
// file's last can be without a line end.
pub data Line { number: Int, text: Str, has_end: Bool }

// Fails with the first line that isn't UTF-8.
pub fn decode(take bytes: List<u8>) -> Text {
  if bytes.find_invalid_utf8() is some(at) {
    // A file can be cut in the middle of a character.
    is_cut = bytes.trim_partial_char().size == at
    hint = if is_cut { ", and has no line end, so it may be cut short" } else { "" }
    so_far = bytes[..=at].utf8_lossy()
    fail InputError { line: split_lines(so_far).size, message: "this isn't UTF-8 text{hint}" }
  }

  bytes.into_text() else panic("no byte is invalid")
}

// A line ends with LF, CR LF or CR.
fn split_lines(text: Str) -> List<Str> {
  text.trim_prefix("\u{feff}").lines().flat_map(line => line.split('\r').list())
}

// Leaves out blank lines and comments. A # later in a line is ordinary text.
pub fn significant_lines(text: Str) -> List<Line> {
  var lines = List<Line>()
  all = split_lines(text)
  for index, raw in all {
    line = raw.trim()
    if line.is_empty() or line.starts_with("#") { continue }
    has_end = index < all.size - 1 or text.ends_with("\n")
    lines.push(Line { number: index + 1, text: line, has_end })
  }

  lines
}

pub fn Line.error(self, message: Str) -> InputError { InputError { line: @number, message } }

pub fn is_name(text: Str) -> Bool {
  text.size > 0 and text.bytes.all(byte => byte.is_letter() or byte.is_digit() or byte is '_' | '-')
}
