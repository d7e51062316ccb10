// Finds a table's heading, and which of its columns is which.

import unicode
import ./cells { Fault, Record, Scanner, Separator }
import ./lines { Line }
import ./problem { Problem }
import ./purpose { Purpose }
import ./words { has_word, single_spaced }

// A supplier's own names for columns. Each replaces the usual ones, and has to be in the heading.
pub data ColumnNames {
  level: Text? = none,
  outline: Text? = none,
  part: Text? = none,
  quantity: Text? = none,
  description: Text? = none,
  unit: Text? = none,
}

fn ColumnNames.given(self, purpose: Purpose) -> Text? {
  match purpose {
    :level => @level
    :outline => @outline
    :part => @part
    :quantity => @quantity
    :description => @description
    :unit => @unit
  }
}

// Positions in a row. If `is_outline`, the level's column has numbers such as `2.1`.
pub data Columns {
  level: Size,
  is_outline: Bool,
  part: Size,
  quantity: Size,
  description: Size?,
  unit: Size?,
}

// It takes up the table's lines from `start` to just before `end`. `keys` has one for each cell.
pub data Heading {
  start: Size,
  end: Size,
  separator: Separator,
  keys: List<Text>,
  columns: Columns,
  // The name of an ignored column that may have the levels, if the outline may be row numbers.
  likely_level: Text?,
}

pub fn Heading.find(lines: [Line], names: ColumnNames) -> Heading fails Problem {
  wanted = Wanted { names, purposes: purposes_by_key(names) }

  // Where a title ends depends on the separator, which only the heading shows. So all are tried.
  var scanners = Separator.all.map(separator => Scanner(separator))
  for at, line in lines {
    if line.text is none { fail Fault.not_utf8.problem(line.number) }
    for edit scanner in scanners {
      if scanner.end == at { _ = scanner.advance(lines) }
    }

    while scanners.find_where(one => one.start == at and wanted.is_met_by(one.row)) is some(first) {
      found = scanners.remove(first)
      end = at + found.row.height
      if not scanners.any(other => is_at_quoted_title(other, end, lines, wanted)) {
        return Heading(found, wanted)
      }
    }
  }

  fail no_heading(names)
}

// Whether one of the scanner's rows from here to the line `end` has cells in quotes, and is above a
// heading. What looks like a heading there with another separator is then only a title's text.
fn is_at_quoted_title(take scanner: Scanner, end: Int, lines: [Line], wanted: Wanted) -> Bool {
  var is_quoted = false
  while not wanted.is_met_by(scanner.row) {
    if scanner.row.has_quoted_cell and scanner.row.fault is none { is_quoted = true }
    if not is_quoted and scanner.end >= end { return false }
    if not scanner.advance(lines) { return false }
  }

  is_quoted
}

fn Heading.new(scanner: Scanner, wanted: Wanted) -> Heading fails Problem {
  row = scanner.row
  columns = choose_columns(wanted.columns_in(row), row)
  if row.fault is some(fault) { fail fault.problem(row.line) }

  is_guessed = columns.is_outline and wanted.names.outline is none
  Heading {
    start: scanner.start,
    end: scanner.end,
    separator: scanner.separator,
    keys: row.cells.map(cell => key_of(cell)),
    columns,
    likely_level: if is_guessed { find_likely_level(row, wanted.purposes) } else { none },
  }
}

fn find_likely_level(row: Record, purposes: Map<Text, List<Purpose>>) -> Text? {
  name = try row.cells.first_where(cell => {
    not purposes.has(key_of(cell)) and Purpose.level.names().any(usual => has_word(cell, usual))
  })

  single_spaced(name)
}

pub fn Heading.is_copied_by(self, record: Record) -> Bool {
  record.fault is none
    and record.cells.size == @keys.size
    and every at, cell in record.cells { key_of(cell) == @keys[at] }
}

// Two cells have the same key if they're the same name.
fn key_of(name: Str) -> Text { unicode.fold_full(single_spaced(name).trim_suffix(".")) }

// A name that the caller gives loses its usual purpose, so that `Item` can be the part's column.
fn purposes_by_key(names: ColumnNames) -> Map<Text, List<Purpose>> {
  var purposes = Map<Text, List<Purpose>>()
  for purpose in Purpose.all {
    if names.given(purpose) is some(name) { purposes.get_or_insert(key_of(name), []).push(purpose) }
  }

  for purpose in Purpose.all.filter(each_purpose => names.given(each_purpose) is none) {
    for name in purpose.names() { _ = purposes.get_or_insert(key_of(name), [purpose]) }
  }

  purposes
}

type ColumnGroups = Map<Purpose, List<Size>>

// The names that a heading is known by.
type Wanted { names: ColumnNames, purposes: Map<Text, List<Purpose>> }

fn Wanted.columns_in(self, row: Record) -> ColumnGroups {
  var found = Map<Purpose, List<Size>>()
  for column, cell in row.cells {
    named = @purposes.get(key_of(cell)) else continue
    for purpose in named { found.get_or_insert(purpose, []).push(column) }
  }

  found
}

// Whether the row has each column that every table needs, and each that the caller named.
fn Wanted.is_met_by(self, row: Record) -> Bool {
  found = @columns_in(row)
  [nesting_in(found), :part, :quantity].all(purpose => found.has(purpose))
    and Purpose.all.all(purpose => @names.given(purpose) is none or found.has(purpose))
}

fn nesting_in(found: ColumnGroups) -> Purpose {
  if found.has(:level) { :level } else { :outline }
}

fn choose_columns(found: ColumnGroups, row: Record) -> Columns fails Problem {
  nesting = nesting_in(found)
  for purpose in [nesting, :part, :quantity, :description, :unit] {
    if found.get(purpose) is some([one, other, ..]) {
      explanation =
        "{row.cells[one]} and {row.cells[other]} could each be the {purpose.name} column"
      fail Problem(:bad_line, [row.line], explanation)
    }
  }

  Columns {
    level: found[nesting][0],
    is_outline: nesting is :outline,
    part: found[:part][0],
    quantity: found[:quantity][0],
    description: found.get(:description).map(columns => columns[0]),
    unit: found.get(:unit).map(columns => columns[0]),
  }
}

fn no_heading(names: ColumnNames) -> Problem {
  var wanted = List<Text>()
  if names.level is none and names.outline is none {
    wanted.push(
      "the level ({Purpose.level.usual_names}) or outline ({Purpose.outline.usual_names})"
    )
  }

  for purpose in Purpose.all {
    if names.given(purpose) is some(name) {
      wanted.push("the {purpose.name} ({name})")
    } else if purpose is :part | :quantity {
      wanted.push("the {purpose.name} ({purpose.usual_names})")
    }
  }

  Problem(:no_heading, [], "the table has no heading with columns for {wanted.join(" and ")}")
}
