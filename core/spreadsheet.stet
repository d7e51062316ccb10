// Reads a supplier's table into the same rows that a plain report gives.

import ./cells { Record, Scanner, Separator }
import ./columns { ColumnNames }
import ./convention { parse_declaration }
import ./entry { Entry, cut_see_above }
import ./level { follow_outline, parse_level_cell }
import ./lines { Line, is_rare_line_end, lines_of }
import ./page { is_page_line }
import ./problem { Problem }
import ./quantity { Quantity }
import ./row { Declaration, Draft, ParsedReport }
import ./table_heading { TableHeading }
import ./units { measure_in_cell, measure_in_description }
import ./words { single_spaced, with_plain_spaces }

// With `has_decimal_commas`, `0,5` is a half, and a quantity can't have a full stop.
pub data TableOptions { has_decimal_commas: Bool = false, names: ColumnNames = ColumnNames {} }

pub fn parse_table(report: [u8], options: TableOptions) -> ParsedReport fails Problem {
  lines = lines_of(report)
  heading = TableHeading.find(lines, options.names)
  declaration = find_declaration(lines[..heading.start], heading.separator)

  var draft = Draft(), path = List<Text>(), at = heading.end
  while at < lines.size {
    record = Record(lines[at..], heading.separator)
    at += record.height
    if is_skipped(record, heading) { continue }

    entry = parse_entry(record, heading, options.has_decimal_commas)
    cell = with_plain_spaces(record.cells[heading.columns.level])
    level = if heading.columns.is_outline {
      follow_outline(edit path, cell, record.line)
    } else {
      parse_level_cell(cell, record.line)
    }

    draft.check_level(level, record.line)
    draft.add(entry, level, record.line)
  }

  parsed = draft.finish(declaration)
  if heading.likely_level is some(name) and parsed.rows.all(row => row.parent is none) {
    explanation = "the item numbers have no dots, so they could be row numbers. "
      + "If {name} has the levels, name it as the level column. "
      + "If the list is flat, name the outline column"
    fail Problem(:bad_line, [lines[heading.start].number], explanation)
  }

  parsed
}

fn find_declaration(titles: [Line], separator: Separator) -> Declaration? fails Problem {
  var found: Declaration? = none
  var scanner = Scanner(separator)
  while scanner.advance(titles) {
    record = scanner.row
    text = record.only_text() else continue
    convention = parse_declaration(text) else continue
    first = found else Declaration { convention, line: record.line }
    if first.convention != convention {
      explanation =
        "line {first.line} says that the table has {first.convention.label()} quantities"
      fail Problem(:bad_line, [record.line], explanation)
    }

    found = first
  }

  found
}

fn is_skipped(record: Record, heading: TableHeading) -> Bool {
  record.is_empty()
    or heading.is_copied_by(record)
    or (record.only_text() is some(text) and is_page_line(text))
}

fn parse_entry(record: Record, heading: TableHeading, has_decimal_commas: Bool) -> Entry
    fails Problem {
  (cells, line, columns) = (record.cells[..], record.line, heading.columns)
  if record.fault is some(fault) { fail fault.problem(line) }
  if cells.size != heading.keys.size {
    explanation = "the heading has {heading.keys.size} cells, but this row has {cells.size}"
    fail Problem(:bad_line, [line], explanation)
  }

  number = parse_number(cells[columns.part], line)
  quantity = parse_quantity(cells[columns.quantity], has_decimal_commas) else {
    mark = if has_decimal_commas { "comma" } else { "point" }
    explanation = "expected a quantity of {number}, with a {mark} before any decimals, "
      + "but found \"{single_spaced(cells[columns.quantity])}\""
    fail Problem(:bad_line, [line], explanation)
  }

  remarks = words_in(cells, columns.description)
  (wording, says_see_above) = cut_see_above(remarks)
  unit = words_in(cells, columns.unit)
  description = "{unit} {wording}"
  Entry {
    number,
    quantity,
    description: description.trim(),
    says_see_above,
    unit: measure_in_cell(unit) else measure_in_description(wording),
  }
}

fn words_in(cells: [Text], column: Size?) -> Text { single_spaced(cells[column else return ""]) }

fn parse_number(cell: Str, line: Int) -> Text fails Problem {
  // One that has only zero-width characters looks empty, and a plain report couldn't have it.
  if cell.is_blank() { fail Problem(:bad_line, [line], "there's no part number") }

  // It would be ordered as a new part, and the assembly's contents would be missed.
  if cut_see_above(cell).1 {
    explanation = `"see above" belongs in the description, and not in the part number`
    fail Problem(:bad_line, [line], explanation)
  }

  // Dots would be a second level, which might not agree with the level's column.
  if cell.starts_with(".") {
    fail Problem(:bad_line, [line], "a part number begins with a dot")
  }

  for char in cell.chars {
    if char == '\n' or is_rare_line_end(char) {
      fail Problem(:bad_line, [line], "a part number has a line end in it")
    }
  }

  // A plain report reads every kind of space as this one, so no other could be written back.
  with_plain_spaces(cell)
}

// Where a comma marks the decimals, `1.500` may be fifteen hundred.
fn parse_quantity(cell: Str, has_decimal_commas: Bool) -> Quantity? {
  if not has_decimal_commas { return Quantity.parse(cell) }
  if cell.has('.') { none } else { Quantity.parse(cell.replace(",", ".")) }
}
