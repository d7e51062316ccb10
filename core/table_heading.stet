// Finds a table's heading among the titles that may be above it.

import ./cells { Fault, Record, Scanner, Separator }
import ./columns { ColumnNames, Columns, Wanted, key_of }
import ./lines { Line }
import ./problem { Problem }

// It takes up the table's lines from `start` to just before `end`. `keys` has one for each cell.
pub data TableHeading {
  start: Size,
  end: Size,
  separator: Separator,
  keys: List<Text>,
  columns: Columns,
  // The name of an ignored column that may have the levels, if the outline may be row numbers.
  likely_level: Text?,
}

// Where a title ends depends on the separator, which only the heading shows. So each separator has
// a scanner, and its candidate is the first row that it finds with the wanted names. The heading is
// the first candidate that isn't only text in a title, as a separator that's still in the search
// reads it.
pub fn TableHeading.find(lines: [Line], names: ColumnNames) -> TableHeading fails Problem {
  wanted = Wanted(names)

  // They go down the lines together, or those with a wrong separator would read the whole table.
  var scanners = Separator.all.map(separator => Scanner(separator))
  for at, line in lines {
    if line.text is none { fail Fault.not_utf8.problem(line.number) }
    for edit scanner in scanners {
      if scanner.end == at { _ = scanner.advance(lines) }
    }

    while take_candidate(edit scanners, at, wanted) is some(candidate) {
      end = at + candidate.row.height
      is_in_title = scanners.any(other => sees_quoted_title(other, end, lines, wanted))
      if not is_in_title { return TableHeading(candidate, wanted) }
    }
  }

  fail wanted.no_heading()
}

// Removes and returns a scanner whose row begins at the line `at` and has the wanted names. If that
// turns out to be in a title, another separator has a heading below, so this one isn't tried again.
// That also keeps the search fast, since each candidate may have the others read far ahead.
fn take_candidate(edit scanners: List<Scanner>, at: Int, wanted: Wanted) -> Scanner? {
  found = try scanners.find_where(scanner => scanner.start == at and wanted.is_met_by(scanner.row))
  scanners.remove(found)
}

// Whether the scanner has a well-quoted title between its row and the line `end`. It has to look
// ahead for that, and does so on a copy.
fn sees_quoted_title(take scanner: Scanner, end: Int, lines: [Line], wanted: Wanted) -> Bool {
  loop {
    if wanted.is_met_by(scanner.row) { return false }
    if scanner.row.has_quoted_cell and scanner.row.fault is none { break }
    if scanner.end >= end or not scanner.advance(lines) { return false }
  }

  // That row is only a title if a heading comes below it. If none does, this separator is wrong.
  while scanner.advance(lines) {
    if wanted.is_met_by(scanner.row) { return true }
  }

  false
}

fn TableHeading.new(scanner: Scanner, wanted: Wanted) -> TableHeading fails Problem {
  row = scanner.row
  columns = wanted.choose_columns(row)
  if row.fault is some(fault) { fail fault.problem(row.line) }

  TableHeading {
    start: scanner.start,
    end: scanner.end,
    separator: scanner.separator,
    keys: row.cells.map(cell => key_of(cell)),
    columns,
    likely_level: wanted.find_likely_level(row, columns),
  }
}

pub fn TableHeading.is_copied_by(self, record: Record) -> Bool {
  record.fault is none
    and record.cells.size == @keys.size
    and every at, cell in record.cells { key_of(cell) == @keys[at] }
}
