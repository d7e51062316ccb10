// Whatever is above a table's heading mustn't change how the table is read.

import ../parts { Convention, TableOptions, read_table }

// The table's totals, or else the problem and its lines.
fn outcome(lines: [Str], chosen: Convention? = none) -> Text {
  list = read_table(lines.join("\n"), TableOptions {}, chosen) catch problem {
    return "{problem.kind.name} {problem.lines}"
  }

  list.totals().map(item => "{item.number} {item.amount.text}").join(", ")
}

test "a wrapped title doesn't hide the unit column" {
  title = "\"Acme Cycles,\nLeeds,\",,,,"
  expect outcome([title, `UOM,Dia",Level,Part,Qty`, ",,0,A,1", "m,,1,H,2", ",,1,K,1", "cm,,2,H,50"])
    == "conflict [5, 7]"
}

const wrapped = "\"Acme\n\",,,"

test "a wrapped title doesn't hide a stated convention" {
  rows = ",0,A,1\n,1,WHEEL,2\n,2,SPOKE,72"
  lines = [wrapped, "Quantities: total,,,", `Dia",Level,Part,Qty`, rows]
  expect outcome(lines) == "SPOKE 72"
  expect outcome(lines, :per_parent) == "wrong_convention [3]"
}

test "a wrapped title doesn't get a sound table refused" {
  expect outcome([wrapped, `Level,Dia","Part`, `No.",Qty`, "0,,A,1", "1,,B,2"]) == "B 2"
  expect outcome([wrapped, `",x",Level,Part,Qty`, ",0,A,1", ",1,B,2"]) == "B 2"
}

test "a heading's names in a well-quoted title aren't the heading, whatever separates them" {
  names = "Level,Part,Qty".replace(",", each(",", ";", "\t"))
  title = each("\"Columns:\n{names}\n\",,,", "Acme,\"x;{names};\",,")
  expect outcome([title, "Level,Qty,Part,UOM", "0,1,A,", "1,2,B,m"]) == "B 2"
}

test "a quote that would only open a cell with another separator hides nothing" {
  expect outcome([`Acme,"Draft`, "Level;Part;Qty;Size", `0;A;1;26"`, "1;B;2;"]) == "B 2"
}

test "a badly quoted title is skipped, and the well-quoted one below it" {
  title = each(`"Acme`, `"Acme" Cycles`, "\"Acme\nCycles\" Ltd")
  lines = [
    title,
    "\"Was\nLevel,Qty,Part\n\",,",
    "Quantities: total",
    "Level,Part,Qty",
    "0,W,2\n1,X,6",
  ]
  expect outcome(lines) == "X 6"
}

table Separator | written: Str {
  tab           | "\t"
  comma         | ","
  semicolon     | ";"
}

// What a title's cell is made of.
table Piece  | written: Str {
  word       | "Acme"
  line_feed  | "\n"
  both       | "\r\n"
  form_feed  | "\u{c}"
  quote      | `"`
  tab        | "\t"
  comma      | ","
  semicolon  | ";"
  convention | "Was\nQuantities: per parent\n"
  tabs       | "\tLevel\tPart\tQty\t"
  commas     | ",Level,Part,Qty,"
  semicolons | ";Level;Part;Qty;"
}

type Pieces = List<Piece> where it.size <= 4

data Cell { pieces: Pieces, is_quoted: Bool }

// Without quotes, a cell that has a heading's names would really be a heading.
fn Cell.spelled(self, separator: Separator) -> Text {
  text = @pieces.map(piece => piece.written).join("")
  needs_quotes = text.trim().starts_with(`"`)
    or [separator.written, "\n", "\u{c}", "Level"].any(mark => text.contains(mark))
  if needs_quotes or @is_quoted { `"` + text.replace(`"`, `""`) + `"` } else { text }
}

type Title = List<Cell> where 1 <= it.size <= 3
type Titles = List<Title> where it.size <= 2

fn spelled(titles: Titles, separator: Separator) -> Text {
  titles
    .map(title => title.map(cell => cell.spelled(separator)).join(separator.written) + "\n")
    .join("")
}

test "well-quoted titles change nothing but line numbers" (
  separator: Separator,
  above: Titles,
  below: Titles,
  is_wrapped: Bool,
) {
  mark = separator.written
  ignored = each("Notes", `Dia"`, `"`.repeat(4), "\"{mark}x\"", "\"\nx\"")
  part = if is_wrapped { "\"Part\nNo.\"" } else { "Part" }
  stated = "{spelled(above, separator)}Quantities: total{mark}\n"
  start = stated + spelled(below, separator) + "UOM|{ignored}|Level|{part}|Qty\n".replace("|", mark)
  rows = "|26\"|0|A|2\nm||1|H|4\n||1|K|2\n".replace("|", mark)
  (in_m, in_cm) = ("m||2|H|50".replace("|", mark), "cm||2|H|50".replace("|", mark))

  first = start.count("\n") + 1
  expect outcome([start + rows + in_m]) == "H 54"
  expect outcome([start + rows + in_cm]) == "conflict [{first + 1}, {first + 3}]"
  expect outcome([start + rows], :per_parent) == "wrong_convention [{stated.count("\n")}]"
}
