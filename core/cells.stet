// Splits a table's text into rows of cells. Stet's csv package wouldn't end a row at a form feed,
// or at every CR.

import unicode
import ./lines { Line }
import ./problem { Problem }
import ./words { single_spaced }

pub table Separator | mark: Ascii {
  tab               | '\t'
  comma             | ','
  semicolon         | ';'
}

pub table Fault    | explanation: Str {
  not_utf8         | "the text isn't UTF-8"
  unclosed_quote   | "a quoted cell has no closing quote"
  text_after_quote | "a quoted cell has text after its closing quote"
}

pub fn Fault.problem(self, line: Int) -> Problem { Problem(:bad_line, [line], @explanation) }

// A row's cells, without their quotes or the spaces round them. It begins on line number `line`,
// and takes up `height` Lines. If it has a fault, `cells` and `height` end there.
pub data Record {
  line: Int,
  cells: List<Text> = [],
  height: Size = 1,
  has_quoted_cell: Bool = false,
  fault: Fault? = none,
}

// Reads the row that these lines begin with.
pub fn Record.new(lines: [Line], separator: Separator) -> Record {
  require not lines.is_empty()

  var record = Record { line: lines[0].number }
  record.add_cells(lines, separator) catch fault { record.fault = fault }
  record
}

fn Record.add_cells(edit self, lines: [Line], separator: Separator) fails Fault {
  var rest = text_of(lines[0])
  loop {
    (written, after) = rest.cut(separator.mark)
    cell = unicode.trim(written)
    if not cell.starts_with(`"`) {
      @cells.push(cell)
      rest = after else return
      continue
    }

    @has_quoted_cell = true
    (padding, next) = @add_quoted(rest[written.find_or_end('"') + 1..], lines).cut(separator.mark)
    if not unicode.trim(padding).is_empty() { fail :text_after_quote }
    rest = next else return
  }
}

// `start` follows a cell's opening quote. Returns what follows its closing one.
fn Record.add_quoted(edit self, start: Str, lines: [Line]) -> Str fails Fault {
  var cell = "", rest = start
  loop {
    (piece, after) = rest.cut('"')
    cell.add(piece)
    if after is some(text) {
      rest = text.strip_prefix(`"`) else {
        @cells.push(unicode.trim_where(cell, char => char.is_space() and char != '\n'))
        return text
      }

      cell.push('"')
    } else {
      rest = text_of(lines.get(@height) else fail :unclosed_quote)
      @height += 1
      cell.push('\n')
    }
  }
}

fn text_of(line: Line) -> Str fails Fault { line.text else fail :not_utf8 }

pub fn Record.is_empty(self) -> Bool { @fault is none and not @cells.any(cell => is_filled(cell)) }

// Returns the words of the row's only filled cell.
pub fn Record.only_text(self) -> Text? {
  if @fault is not none or @cells.count(cell => is_filled(cell)) != 1 { return none }
  single_spaced(try @cells.first_where(cell => is_filled(cell)))
}

fn is_filled(cell: Str) -> Bool { not unicode.trim(cell).is_empty() }

// Goes through the rows from the top of a table, as they'd be with one separator. The current one
// is `row`, which takes up the lines from `start` to just before `end`. If it's badly quoted,
// that's only its first line, so that a stray quote in a title doesn't hide the rows below.
pub type Scanner {
  pub readonly separator: Separator,
  pub readonly row: Record = Record { line: 0 },
  pub readonly start: Size = 0,
  pub readonly end: Size = 0,
  last_read: Int = 0,
}

pub fn Scanner.new(separator: Separator) -> Scanner { Scanner { separator } }

// Moves to the first or the next row, or returns false if there's none.
pub fn Scanner.advance(edit self, lines: [Line]) -> Bool {
  if @end == lines.size { return false }

  // Stray quotes can make every row run to the end of the table. One that begins inside a badly
  // quoted row would run on to the same fault, so it keeps to its own line.
  @start = @end
  if @start < @last_read {
    @row = Record(lines[@start..@start + 1], @separator)
  } else {
    @row = Record(lines[@start..], @separator)
    @last_read = @start + @row.height - 1
  }

  @end += if @row.fault is none { @row.height } else { 1 }
  true
}
