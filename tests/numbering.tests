// Suppliers number their rows, and those numbers mustn't be taken for the structure.

import ../parts { ColumnNames, PartsList, Problem, TableOptions, read_report, read_table }

// The totals, or else the problem and its lines.
fn outcome(read: fn() -> PartsList fails Problem) -> Text {
  list = read() catch problem { return "{problem.kind.name} {problem.lines}" }
  list.totals().map(item => "{item.number} {item.amount.text}").join(", ")
}

fn of_table(report: Str, names: ColumnNames = ColumnNames {}) -> Text {
  outcome(() => read_table(report, TableOptions { names }, :per_parent))
}

fn of_plain(report: Str) -> Text { outcome(() => read_report(report, :per_parent)) }

const bicycle = "Item,BOM Level,Part,Qty\n1,0,BIKE,1\n2,1,WHEEL,2\n3,2,SPOKE,36"

test "a table isn't read as flat if its levels may be in a column that's ignored" {
  expect of_table(bicycle) == "bad_line [1]"
  expect of_table(bicycle, ColumnNames { outline: "Item" }) == "BIKE 1, SPOKE 36, WHEEL 2"
  expect of_table(bicycle, ColumnNames { level: "BOM Level" }) == "SPOKE 72"
  expect of_table("Item,Rev Level,Part,Qty\n1,C,A,1\n1.1,C,B,2") == "B 2"
}

const flat_rows = "1  FRAME  1\n2  SEAT  1\n3  BOLT  4"

test "a plain list isn't read as nested if its heading names no level" {
  expect of_plain("{each("#  Part  Qty", "Part Qty")}\n{flat_rows}") == "bad_level [2]"
  expect of_plain("{each("Level Part Qty", "# Spares")}\n{flat_rows}") == "BOLT 4"
  expect of_plain("Part Qty\n0 A 1\n1 B 2") == "B 2"
}
