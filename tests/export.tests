// Exports rows as a supplier's spreadsheet might, and compares what's read from that table with
// what's read from a plain report of the same rows.

import random
import unicode
import ../parts {
  ColumnNames, Convention, PartsList, Problem, TableOptions, read_report, read_table,
}
import ./helpers { Separator, findings, listed, options_for }
import ./product { Flaws, Line, Sketch, Style, printed, with_flaws }

data Row { level: Int, part: Text, quantity: Text, unit: Text = "", description: Text = "" }

table LineEnd     | written: Str {
  line_feed       | "\n"
  both            | "\r\n"
  carriage_return | "\r"
  form_feed       | "\u{c}"
}

// What a column that's ignored may hold.
table Clutter | written: Str {
  nothing     | ""
  number      | "7"
  name        | "Qty"
  unit        | "kg"
  reference   | "see above"
  inches      | `3/4"`
  quoted      | `"A" grade`
  separators  | "a,b;c\td"
  rows        | "x\n1,P1,2\nPage 2"
}

type Nesting = number | padded | dotted | outline
type Filler = empty_line | empty_cells | page_line | heading

// `seed` sets the order of the columns.
data Export {
  separator: Separator,
  line_end: LineEnd,
  nesting: Nesting,
  seed: Int,
  ignored: [Clutter?; 3],
  fillers: [(Filler, u8)?; 3],
  has_title: Bool,
  has_own_names: Bool,
  has_decimal_commas: Bool,
  quotes_all: Bool,
  is_padded: Bool,
}

fn Export.options(self) -> TableOptions {
  names = ColumnNames { part: "Sachnummer", quantity: "Menge", description: "Name", unit: "ME" }
  TableOptions {
    has_decimal_commas: @has_decimal_commas,
    names: if @has_own_names { names } else { ColumnNames {} },
  }
}

fn Export.heading(self) -> Text {
  level = if @nesting is :outline { "Item No" } else { "LVL." }
  names = if @has_own_names { "Sachnummer Menge ME Name" } else { "Part Qty UOM Description" }
  @joined("{level},{names.replace(" ", ",")}".split(',').map(name => "{name}"), _ => "Notes")
}

fn Export.joined(self, take cells: List<Text>, ignored: fn(Clutter) -> Text) -> Text {
  for clutter in @ignored.filter_map(column => column) { cells.push(ignored(clutter)) }
  var rng = random.new(@seed)
  rng.shuffle(edit cells)
  cells.map(cell => @spelled(cell)).join(@separator.written)
}

fn Export.spelled(self, cell: Str) -> Text {
  needs_quotes = unicode.trim(cell).starts_with(`"`)
    or [@separator.written, "\n", "\r", "\u{c}"].any(mark => cell.contains(mark))
  text = if needs_quotes or @quotes_all { `"` + cell.replace(`"`, `""`) + `"` } else { "{cell}" }
  if @is_padded { " {text}\u{a0} " } else { text }
}

// `line_of_row` has the number of the line that an editor shows each row's start on.
data Table { text: Text = "", line_of_row: List<Int> = [] }

fn Export.table(self, rows: [Row]) -> Table {
  var sheet = Table {}, outline = List<Int>()
  if @has_title { sheet.text.add(stray_title + "\n") }
  sheet.text.add(@heading() + @line_end.written)
  for at, row in rows {
    for (filler, place) in @fillers.filter_map(drawn => drawn) {
      if place % rows.size == at { sheet.text.add(@filler(filler) + @line_end.written) }
    }

    outline.grow_to(row.level + 1, 0)
    outline.truncate(row.level + 1)
    outline[row.level] += 1
    level = match @nesting {
      :number => "{row.level}"
      :padded => row.level.zero_pad(2)
      :dotted => "{".".repeat(row.level)}{row.level}"
      :outline => outline.map(number => "{number}").join(".")
    }

    quantity = if @has_decimal_commas { row.quantity.replace(".", ",") } else { row.quantity }
    sheet.line_of_row.push(
      sheet.text.count("\n") + sheet.text.count("\r") - sheet.text.count("\r\n") + 1
    )
    cells: List<Text> = [level, row.part, quantity, row.unit, row.description]
    sheet.text.add(@joined(cells, clutter => clutter.written) + @line_end.written)
  }

  // If a later quote would close the title's, that's a wrapped cell, so the title is closed here.
  if @has_title and @closes_a_quote(sheet.text[stray_title.size..]) {
    sheet.text.insert(stray_title.size, `"`)
  }

  sheet
}

const stray_title = "\u{feff}\"Acme, Köln;\tPart Qty"

// Whether the first quote that isn't doubled has only spaces after it in its cell.
fn Export.closes_a_quote(self, text: Str) -> Bool {
  single = text.replace(`""`, "")
  var rest = single.cut('"').1 else return false
  for end in [@separator.written, "\n", "\r", "\u{c}"] { rest = rest.cut_text(end).0 }
  unicode.trim(rest).is_empty()
}

fn Export.filler(self, filler: Filler) -> Text {
  match filler {
    :empty_line => ""
    :empty_cells => @joined(["", "", "", "", ""], _ => "")
    :page_line => @joined(["", "Page 2 of 3"], _ => "")
    :heading => @heading()
  }
}

fn expect_same(layout: Export, rows: [Row], plain: Str, chosen: Convention?) {
  sheet = layout.table(rows)
  expect findings(() => read_table(sheet.text, layout.options(), chosen), line => line)
    == findings(() => read_report(plain, chosen), line => sheet.line_of_row[line - 1])
}

fn row_of(line: Line) -> Row {
  Row {
    level: line.level,
    part: "P{line.part}",
    quantity: "{if line.has_sign { "-" } else { "" }}{line.quantity}",
    description: if line.says_see_above { "See above" } else { "" },
  }
}

test "a table has the totals of the product that it came from" (
  sketch: Sketch,
  convention: Convention,
  layout: Export,
) {
  product = sketch.product()
  sheet = layout.table(product.untidy_lines(convention, layout.seed).map(line => row_of(line)))
  expect listed(read_table(sheet.text, layout.options(), convention).totals()) == product.totals()
}

test "a table gets the same answer as a plain report, or the same problem about the same rows" (
  sketch: Sketch,
  style: Style,
  flaws: Flaws,
  chosen: Convention?,
  layout: Export,
) {
  lines = with_flaws(sketch.product().untidy_lines(style.convention, layout.seed), flaws)

  // An outline has no way to show a jump, so such rows are exported with level numbers.
  has_jump = lines[0].level > 0
    or any at in 1..lines.size { lines[at].level > lines[at - 1].level + 1 }
  nesting = if has_jump and layout.nesting is :outline { Nesting.number } else { layout.nesting }
  expect_same(
    Export { ..layout, nesting },
    lines.map(line => row_of(line)),
    printed(lines, style),
    chosen,
  )
}

// The pieces that mean something to either reader.
const pieces: List<Text> = [
  "A",
  " ",
  "\t",
  "\u{a0}",
  ".",
  ",",
  ";",
  "\"",
  "0",
  "1",
  "1.2",
  "é",
  "#",
  "-",
  "m",
  "cm",
  "BOX",
  "see",
  "above",
  "see above",
  "Page",
  "Part",
  "Qty",
  "UOM",
  "Quantities: total",
  "\u{feff}",
  "\r",
  "\n",
  "\u{c}",
  "\u{2028}",
]

type Piece = Int where 0 <= it < 30
type Pieces = List<Piece> where it.size <= 3
type Count = Int where 1 <= it <= 3

data OddRow { is_inside: Bool, part: Pieces, quantity: Count, unit: Pieces, description: Pieces }

fn OddRow.row(self) -> Row {
  Row {
    level: if @is_inside { 1 } else { 0 },
    part: @part.map(piece => pieces[piece]).join(""),
    quantity: "{@quantity}",
    unit: @unit.map(piece => pieces[piece]).join(" "),
    description: @description.map(piece => pieces[piece]).join(" "),
  }
}

type OddRows = List<OddRow> where it.size <= 3

test "whatever is read from a table can be rewritten, and keeps its parts" (
  odd_rows: OddRows,
  layout: Export,
  to: Style,
) {
  var rows: List<Row> = [Row { level: 0, part: "TOP", quantity: "3" }]
  for odd in odd_rows {
    // A row that's refused is left out, so that it doesn't hide the others.
    rows.push(odd.row())
    list = read_table(layout.table(rows).text, layout.options(), :total) catch _ {
      _ = rows.pop()
      continue
    }

    read_back = read_report(list.write(options_for(to)), none)
    expect read_back.totals() == list.totals() and contents(read_back) == contents(list)
  }
}

test "however a part's rows in several assemblies are worded, its lines read back" (
  layout: Export,
  to: Style,
) {
  words: List<Text> = ["", "m", "cm", "see", "above", "see above"]
  for unit in pieces {
    for one in words {
      for other in words {
        rows = [
          Row { level: 0, part: "X", quantity: "1", unit, description: one },
          Row { level: 0, part: "K", quantity: "1" },
          Row { level: 1, part: "X", quantity: "2", unit, description: other },
        ]
        list = read_table(layout.table(rows).text, layout.options(), :total) catch _ { continue }
        expect listed(read_report(list.write(options_for(to)), none).totals()) == "3 X"
      }
    }
  }
}

fn contents(list: PartsList) -> List<(Text, Text)> {
  list.parts().map(part => (part.number, listed(part.components))).sorted()
}

fn says_see_above(text: Str) -> Bool {
  var spaced = ""
  for char in text.chars {
    spaced.push_char(if unicode.is_letter(char) or char.is_digit() { char } else { ' ' })
  }

  " {spaced.words().list().join(" ")} ".contains(" see above ")
}

test "an odd part number or description means what it does in a plain report" (
  odd: OddRow,
  layout: Export,
) {
  row = Row { ..odd.row(), level: 0, unit: "" }
  number = unicode.trim_where(row.part, char => char is ' ' | '\t' | '\u{a0}' | '\u{2028}')
  if number.is_blank()
      or number.starts_with(".")
      or says_see_above(number)
      or ["\r", "\n", "\u{c}", "\u{2028}"].any(end => number.contains(end)) {
    sheet = layout.table([row])
    expect findings(() => read_table(sheet.text, layout.options(), none), line => line)
      == "bad_line in lines {sheet.line_of_row}"
    return
  }

  description = unicode.words(row.description).join(" ")
  plain = "0  \"{number.replace(`"`, `""`)}\"  {row.quantity}  {description}"
  expect_same(layout, [row], plain, none)
}

// `unit` is the same for two wordings just when they mean the same unit, and is empty for no unit.
table Wording | cell: Str | description: Str | unit: Str {
  nothing     | ""        | ""               | ""
  no_unit     | ""        | "Box of wire"    | ""
  described   | ""        | "metres, red"    | "m"
  symbol      | "M"       | ""               | "m"
  overruling  | "(metre)" | "cm wide"        | "m"
  centimetres | "cm"      | "m"              | "cm"
  like_a_unit | ""        | "M3 x 10"        | "m3"
  pieces      | "pcs."    | "M3 x 10"        | "ea"
  box         | "BOX"     | "m"              | "box"
  small_box   | "box"     | ""               | "box"
  roll        | "Roll"    | "BOX"            | "roll"
  metre_roll  | "m roll"  | ""               | "m roll"
}

test "a part's rows are added just when no two have different units" (
  layout: Export,
  first: Wording,
  others: [Wording?; 3],
) {
  wordings = [first] + others.filter_map(other => other)
  rows = wordings.map(wording => Row {
    level: 0,
    part: "W",
    quantity: "1",
    unit: wording.cell,
    description: wording.description,
  })

  report = layout.table(rows).text
  if Set.of(wordings.map(wording => "{wording.unit}").filter(unit => unit != "")).size > 1 {
    expect read_table(report, layout.options(), none) fails Problem { kind: :conflict, .. }
  } else {
    expect listed(read_table(report, layout.options(), none).totals()) == "{rows.size} W"
  }
}
