// Suppliers number their rows, and those numbers mustn't be taken for the structure.

import random
import ../parts { ColumnNames, PartsList, Problem, TableOptions, read_report, read_table }
import ./helpers { plain_outcome, table_outcome }
import ./product { Sketch, Style }

fn of_table(report: Str, names: ColumnNames = ColumnNames {}) -> Text {
  table_outcome(report, TableOptions { names }, :per_parent)
}

fn of_plain(report: Str) -> Text { plain_outcome(report, :per_parent) }

const bicycle = "Item,BOM Level,Part,Qty\n1,0,BIKE,1\n2,1,WHEEL,2\n3,2,SPOKE,36"

test "a table isn't read as flat if its levels may be in a column that's ignored" {
  expect of_table(bicycle) == "bad_line [1]"
  expect of_table(bicycle, ColumnNames { outline: "Item" }) == "1 BIKE, 36 SPOKE, 2 WHEEL"
  expect of_table(bicycle, ColumnNames { level: "BOM Level" }) == "72 SPOKE"
  expect of_table("Item,Rev Level,Part,Qty\n1,C,A,1\n1.1,C,B,2") == "2 B"
}

test "only the word Level or Lvl, in a column that's ignored, casts doubt on a flat table" {
  rows = "1,x,A,1\n2,x,B,2"
  expect of_table("Item,{each("Levels", "Sublevel", "Lvl2", "Notes")},Part,Qty\n{rows}")
    == "1 A, 2 B"

  names = each(ColumnNames { description: "Level notes" }, ColumnNames { unit: "level NOTES." })
  expect of_table("Item,Level notes,Part,Qty\n{rows}", names) == "1 A, 2 B"
  expect of_table("Item,Level notes,Part,Qty\n{rows}\nItem,Level notes,Part,Qty") == "bad_line [1]"
  expect of_table("Item,Level notes,Part,Qty") == "empty []"
  expect of_table("Level,BOM Level,Part,Qty\n1,x,A,1\n1,x,B,2") == "1 A, 2 B"
}

const flat_rows = "1  FRAME  1\n2  SEAT  1\n3  BOLT  4"

test "a plain list isn't read as nested if its heading names no level" {
  expect of_plain("{each("#  Part  Qty", "Part Qty")}\n{flat_rows}") == "bad_level [2]"
  expect of_plain("{each("Level Part Qty", "# Spares")}\n{flat_rows}") == "4 BOLT"
  expect of_plain("Part Qty\n0 A 1\n1 B 2") == "2 B"
}

fn message_of(read: fn() -> PartsList fails Problem) -> Text {
  _ = read() catch problem { return problem.message }
  "accepted"
}

test "a refusal for row numbers says what to change" {
  expect message_of(() => read_table(bicycle, TableOptions {}, none))
    == "line 1: the item numbers have no dots, so they could be row numbers. "
      + "If BOM Level has the levels, name it as the level column. "
      + "If the list is flat, name the outline column"
  expect message_of(() => read_report("Part Qty\n{flat_rows}", none))
    == "line 2: 1 could be a row number, since the heading on line 1 names no level. "
      + "If these numbers are levels, begin that heading with Level. If they aren't, remove them"
}

const expanded = Style { convention: :per_parent, form: :expanded, levels: :numbers }

type Affix = Int where 0 <= it < 6

const prefixes: List<Text> = ["", "BOM ", "BOM_", "Assy.", "(", "Größe\u{a0}"]
const suffixes: List<Text> = [" No.", ":", ")", "/Stufe", "-ID", " #"]

test "a table with row numbers and levels has its product's totals, or its heading is refused" (
  sketch: Sketch,
  prefix: Affix,
  suffix: Affix,
  seed: Int,
) {
  name = "{prefixes[prefix]}{each("Level", "LEVEL", "lvl")}{suffixes[suffix]}"
  var order = [0, 1, 2, 3], rng = random.new(seed)
  rng.shuffle(edit order)

  var rows: List<List<Text>> = [["Item No.", name, "Part", "Qty"]]
  for at, line in sketch.product().lines(expanded) {
    rows.push(["{at + 1}", "{line.level}", "P{line.part}", "{line.quantity}"])
  }

  report = "Acme\n" + rows.map(row => order.map(column => row[column]).join(",")).join("\n")
  expect of_table(report) == "bad_line [2]"
  expect of_table(report, ColumnNames { level: name }) == sketch.product().totals()
}

// What may stand above a plain report's first part.
table Preamble       | written: Str                  | lacks_level: Bool {
  blank              | ""                            | false
  page_line          | "Page 1"                      | false
  comment            | "# Part list, Qty per bike"   | false
  with_level         | "Level Part Qty"              | false
  comment_with_level | "# Lvl Part No. Qty"          | false
  heading            | "Part Qty"                    | true
  item_heading       | " ITEM NO. QUANTITY UOM Name" | true
  numbered           | "#\tComponent\tQty."          | true
  misplaced_unit     | "# Part Qty Description UOM"  | true
}

test "numbers that no heading calls levels are only read as levels from 0, or with dots" (
  sketch: Sketch,
  preambles: [Preamble; 2],
) {
  (first, width, has_dots) = (each(0, 1, 2, 10), each(1, 2), each(false, true))
  var report = "{preambles[0].written}\n{preambles[1].written}\n"
  for line in sketch.product().lines(expanded) {
    level = first + line.level
    dots = if has_dots { ".".repeat(level) } else { "" }
    report.add("{dots}{level.zero_pad(width)}  P{line.part}  {line.quantity}\n")

    // Only what's above the first part counts.
    report.add("Part Qty\n# Part Qty\n")
  }

  may_be_row_numbers = first > 0 and not has_dots and preambles.any(above => above.lacks_level)
  expect of_plain(report)
    == if may_be_row_numbers { "bad_level [3]" } else { sketch.product().totals() }
}
