// Splits a report into lines, for both readers.

// What's between two line ends or form feeds. `text` is none if that isn't UTF-8.
pub data Line { number: Int, text: Str? }

// A line may end with LF, CR LF or CR. It ends at a form feed too, since nothing runs on over a
// page break. Editors don't count that as a line end, so the Lines on each side have the same
// number.
pub fn lines_of(report: [u8]) -> List<Line> {
  var lines = List<Line>(), number = 0
  for piece in (report.strip_prefix("\u{feff}") else report).split('\n') {
    for line in (piece.strip_suffix("\r") else piece).split('\r') {
      number += 1
      for bytes in line.split('\u{c}') { lines.push(Line { number, text: bytes.utf8() }) }
    }
  }

  lines
}

// Some programs end a row with one of these, and others wrap a description with it. So none of them
// ends a Line, and each reader refuses them where a wrong guess would lose a part or invent one.
pub fn is_rare_line_end(char: Char) -> Bool { char is '\u{b}' | '\u{85}' | '\u{2028}' | '\u{2029}' }
