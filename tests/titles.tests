// Whatever is above a table's heading mustn't change how the table is read.

import ../parts { Convention, TableOptions, read_table }

// The table's totals, or else the problem and its lines.
fn outcome(lines: [Str], chosen: Convention? = none) -> Text {
  list = read_table(lines.join("\n"), TableOptions {}, chosen) catch problem {
    return "{problem.kind.name} {problem.lines}"
  }

  list.totals().map(item => "{item.number} {item.amount.text}").join(", ")
}

test "a wrapped title doesn't hide the unit column" {
  title = "\"Acme Cycles,\nLeeds,\",,,,"
  expect outcome([title, `UOM,Dia",Level,Part,Qty`, ",,0,A,1", "m,,1,H,2", ",,1,K,1", "cm,,2,H,50"])
    == "conflict [5, 7]"
}

const wrapped = "\"Acme\n\",,,"

test "a wrapped title doesn't hide a stated convention" {
  rows = ",0,A,1\n,1,WHEEL,2\n,2,SPOKE,72"
  lines = [wrapped, "Quantities: total,,,", `Dia",Level,Part,Qty`, rows]
  expect outcome(lines) == "SPOKE 72"
  expect outcome(lines, :per_parent) == "wrong_convention [3]"
}

test "a wrapped title doesn't get a sound table refused" {
  expect outcome([wrapped, `Level,Dia","Part`, `No.",Qty`, "0,,A,1", "1,,B,2"]) == "B 2"
  expect outcome([wrapped, `",x",Level,Part,Qty`, ",0,A,1", ",1,B,2"]) == "B 2"
}
