// Tells from the names in a table's row whether it could be the heading, and which column is which.

import unicode
import ./cells { Record }
import ./problem { Problem }
import ./purpose { Purpose }
import ./words { has_word, single_spaced }

// A supplier's own names for columns. Each replaces the usual ones, and has to be in the heading.
pub data ColumnNames {
  level: Text? = none,
  outline: Text? = none,
  part: Text? = none,
  quantity: Text? = none,
  description: Text? = none,
  unit: Text? = none,
}

fn ColumnNames.given(self, purpose: Purpose) -> Text? {
  match purpose {
    :level => @level
    :outline => @outline
    :part => @part
    :quantity => @quantity
    :description => @description
    :unit => @unit
  }
}

// Positions in a row. If `is_outline`, the level's column has numbers such as `2.1`.
pub data Columns {
  level: Size,
  is_outline: Bool,
  part: Size,
  quantity: Size,
  description: Size?,
  unit: Size?,
}

// Two cells have the same key if they're the same name.
pub fn key_of(name: Str) -> Text { unicode.fold_full(single_spaced(name).trim_suffix(".")) }

// A name that the caller gives loses its usual purpose, so that `Item` can be the part's column.
fn purposes_by_key(names: ColumnNames) -> Map<Text, List<Purpose>> {
  var purposes = Map<Text, List<Purpose>>()
  for purpose in Purpose.all {
    if names.given(purpose) is some(name) { purposes.get_or_insert(key_of(name), []).push(purpose) }
  }

  for purpose in Purpose.all.filter(each_purpose => names.given(each_purpose) is none) {
    for name in purpose.names() { _ = purposes.get_or_insert(key_of(name), [purpose]) }
  }

  purposes
}

type ColumnGroups = Map<Purpose, List<Size>>

// The names that a heading is known by.
pub type Wanted { names: ColumnNames, purposes: Map<Text, List<Purpose>> }

pub fn Wanted.new(names: ColumnNames) -> Wanted {
  Wanted { names, purposes: purposes_by_key(names) }
}

fn Wanted.columns_in(self, row: Record) -> ColumnGroups {
  var found = Map<Purpose, List<Size>>()
  for column, cell in row.cells {
    named = @purposes.get(key_of(cell)) else continue
    for purpose in named { found.get_or_insert(purpose, []).push(column) }
  }

  found
}

// Whether the row has each column that every table needs, and each that the caller named.
pub fn Wanted.is_met_by(self, row: Record) -> Bool {
  found = @columns_in(row)
  [nesting_in(found), :part, :quantity].all(purpose => found.has(purpose))
    and Purpose.all.all(purpose => @names.given(purpose) is none or found.has(purpose))
}

fn nesting_in(found: ColumnGroups) -> Purpose {
  if found.has(:level) { :level } else { :outline }
}

pub fn Wanted.choose_columns(self, row: Record) -> Columns fails Problem {
  found = @columns_in(row)
  nesting = nesting_in(found)
  for purpose in [nesting, :part, :quantity, :description, :unit] {
    if found.get(purpose) is some([one, other, ..]) {
      explanation =
        "{row.cells[one]} and {row.cells[other]} could each be the {purpose.name} column"
      fail Problem(:bad_line, [row.line], explanation)
    }
  }

  Columns {
    level: found[nesting][0],
    is_outline: nesting is :outline,
    part: found[:part][0],
    quantity: found[:quantity][0],
    description: found.get(:description).map(columns => columns[0]),
    unit: found.get(:unit).map(columns => columns[0]),
  }
}

// Returns the name of an ignored column that may have the levels, such as `BOM Level`. That only
// matters if the outline may be row numbers, which it isn't if the caller named it.
pub fn Wanted.find_likely_level(self, row: Record, columns: Columns) -> Text? {
  if not columns.is_outline or @names.outline is not none { return none }

  usual_names = Purpose.level.names()
  name = try row.cells.first_where(cell => {
    not @purposes.has(key_of(cell)) and usual_names.any(usual => has_word(cell, usual))
  })

  single_spaced(name)
}

pub fn Wanted.no_heading(self) -> Problem {
  var wanted = List<Text>()
  if @names.level is none and @names.outline is none {
    wanted.push(
      "the level ({Purpose.level.usual_names}) or outline ({Purpose.outline.usual_names})"
    )
  }

  for purpose in Purpose.all {
    if @names.given(purpose) is some(name) {
      wanted.push("the {purpose.name} ({name})")
    } else if purpose is :part | :quantity {
      wanted.push("the {purpose.name} ({purpose.usual_names})")
    }
  }

  Problem(:no_heading, [], "the table has no heading with columns for {wanted.join(" and ")}")
}
