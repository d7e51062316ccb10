// Whatever is above a table's heading mustn't change how the table is read.

import ./helpers { Separator, table_outcome }

test "a wrapped title doesn't hide the unit column" {
  title = "\"Acme Cycles,\nLeeds,\",,,,"
  rows = ",,0,A,1\nm,,1,H,2\n,,1,K,1\ncm,,2,H,50"
  expect table_outcome("{title}\nUOM,Dia\",Level,Part,Qty\n{rows}") == "conflict [5, 7]"
}

const wrapped = "\"Acme\n\",,,"

test "a wrapped title doesn't hide a stated convention" {
  rows = ",0,A,1\n,1,WHEEL,2\n,2,SPOKE,72"
  report = [wrapped, "Quantities: total,,,", `Dia",Level,Part,Qty`, rows].join("\n")
  expect table_outcome(report) == "72 SPOKE"
  expect table_outcome(report, chosen: :per_parent) == "wrong_convention [3]"
}

test "a wrapped title doesn't get a sound table refused" {
  expect table_outcome([wrapped, `Level,Dia","Part`, `No.",Qty`, "0,,A,1", "1,,B,2"].join("\n"))
    == "2 B"
  expect table_outcome([wrapped, `",x",Level,Part,Qty`, ",0,A,1", ",1,B,2"].join("\n")) == "2 B"
}

test "a heading's names in a well-quoted title aren't the heading, whatever separates them" {
  names = "Level,Part,Qty".replace(",", each(",", ";", "\t"))
  title = each("\"Columns:\n{names}\n\",,,", "Acme,\"x;{names};\",,")
  expect table_outcome("{title}\nLevel,Qty,Part,UOM\n0,1,A,\n1,2,B,m") == "2 B"
}

test "a quote that would only open a cell with another separator hides nothing" {
  expect table_outcome([`Acme,"Draft`, "Level;Part;Qty;Size", `0;A;1;26"`, "1;B;2;"].join("\n"))
    == "2 B"
}

test "a badly quoted title is skipped, and the well-quoted one below it" {
  title = each(`"Acme`, `"Acme" Cycles`, "\"Acme\nCycles\" Ltd")
  report = [
    title,
    "\"Was\nLevel,Qty,Part\n\",,",
    "Quantities: total",
    "Level,Part,Qty",
    "0,W,2\n1,X,6",
  ].join("\n")
  expect table_outcome(report) == "6 X"
}

// What a title's cell is made of.
table Piece  | written: Str {
  word       | "Acme"
  line_feed  | "\n"
  both       | "\r\n"
  form_feed  | "\u{c}"
  quote      | `"`
  tab        | "\t"
  comma      | ","
  semicolon  | ";"
  convention | "Was\nQuantities: per parent\n"
  tabs       | "\tLevel\tPart\tQty\t"
  commas     | ",Level,Part,Qty,"
  semicolons | ";Level;Part;Qty;"
}

type Pieces = List<Piece> where it.size <= 4

data Cell { pieces: Pieces, is_quoted: Bool }

// Without quotes, a cell that has a heading's names would really be a heading.
fn Cell.spelled(self, separator: Separator) -> Text {
  text = @pieces.map(piece => piece.written).join("")
  needs_quotes = text.trim().starts_with(`"`)
    or [separator.written, "\n", "\u{c}", "Level"].any(mark => text.contains(mark))
  if needs_quotes or @is_quoted { `"` + text.replace(`"`, `""`) + `"` } else { text }
}

type Title = List<Cell> where 1 <= it.size <= 3
type Titles = List<Title> where it.size <= 2

fn spelled(titles: Titles, separator: Separator) -> Text {
  titles
    .map(title => title.map(cell => cell.spelled(separator)).join(separator.written) + "\n")
    .join("")
}

test "well-quoted titles change nothing but line numbers" (
  separator: Separator,
  above: Titles,
  below: Titles,
  is_wrapped: Bool,
) {
  mark = separator.written
  ignored = each("Notes", `Dia"`, `"`.repeat(4), "\"{mark}x\"", "\"\nx\"")
  part = if is_wrapped { "\"Part\nNo.\"" } else { "Part" }
  stated = "{spelled(above, separator)}Quantities: total{mark}\n"
  start = stated + spelled(below, separator) + "UOM|{ignored}|Level|{part}|Qty\n".replace("|", mark)
  rows = "|26\"|0|A|2\nm||1|H|4\n||1|K|2\n".replace("|", mark)
  (in_m, in_cm) = ("m||2|H|50".replace("|", mark), "cm||2|H|50".replace("|", mark))

  first = start.count("\n") + 1
  expect table_outcome(start + rows + in_m) == "54 H"
  expect table_outcome(start + rows + in_cm) == "conflict [{first + 1}, {first + 3}]"
  expect table_outcome(start + rows, chosen: :per_parent)
    == "wrong_convention [{stated.count("\n")}]"
}
