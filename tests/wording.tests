// Suppliers word the same thing in many ways, and that mustn't change what a report means.

import ../parts { Problem, read_report }

// Each list has the spellings of one unit.
const units: List<List<Text>> = [
  ["ea", "each", "pc", "pcs"],
  ["mm"],
  ["cm"],
  ["m"],
  ["in"],
  ["ft"],
  ["yd"],
  ["m2", "m²"],
  ["m3", "m³"],
  ["mg"],
  ["g"],
  ["kg"],
  ["oz"],
  ["lb"],
  ["ml"],
  ["l"],
  ["gal"],
]

table Brackets | open: Str | close: Str {
  bare         | ""        | ""
  round        | "("       | ")"
  square       | "["       | "]"
  curly        | "\{"      | "}"
  angled       | "<"       | ">"
}

table Separator | written: Str {
  space         | " "
  comma         | ", "
  tight_comma   | ","
  semicolon     | "; "
  colon         | ": "
  full_stop     | ". "
  dash          | " - "
}

data Wording { spelling: u8, in_capitals: Bool, brackets: Brackets, separator: Separator? }

fn Wording.of_unit(self, spellings: [Text]) -> Text {
  word = spellings[@spelling % spellings.size]
  unit = "{@brackets.open}{if @in_capitals { word.upper_ascii() } else { word }}{@brackets.close}"
  if @separator is some(separator) { "{unit}{separator.written}red" } else { unit }
}

test "however units are worded, quantities are added just when their units are the same" (
  first: Wording,
  second: Wording,
  at: u8,
) {
  one = units[at % units.size]
  for other in units {
    report = "WIRE 2 {first.of_unit(one)}\nWIRE 50 {second.of_unit(other)}"
    if one == other {
      expect read_report(report, none).totals()[0].amount.text == "52"
    } else {
      expect read_report(report, none) fails Problem { kind: :conflict, lines: [1, 2], .. }
    }
  }
}

table Mark     | written: Str {
  space        | " "
  comma        | ","
  full_stop    | "."
  hyphen       | "-"
  dash         | "—"
  ellipsis     | "…"
  slash        | "/"
  star         | "*"
  exclamation  | "!"
  open_round   | "("
  close_round  | ")"
  open_curly   | "\{"
  close_curly  | "}"
  open_quote   | "“"
  close_quote  | "”"
  wide_bracket | "（"
}

type Marks = List<Mark> where 1 <= it.size <= 3

fn spelled(marks: Marks) -> Text { marks.map(mark => mark.written).join("") }

test "however it's set off, \"see above\" stands for an assembly's contents" (
  before: Marks,
  after: Marks,
) {
  reference = "{each("", "Road wheel")}{spelled(before)}See above{spelled(after)}{each("", "p2")}"
  expect read_report("W 1\n.X 2\nW 2 {reference}", :per_parent).totals()[0].amount.text == "6"
  expect read_report("W 2 {reference}", none) fails Problem { kind: :undefined, .. }
}

// Such a line has no quantity. Taking it for the "see above" of the row before would lose its part.
test "a part number and \"see above\" alone are refused" (before: Marks, after: Marks) {
  report = "W 1\n.X 2\nW 2\n.K{spelled(before)}see above{spelled(after)}"
  expect read_report(report, :per_parent) fails Problem { kind: :bad_line, lines: [4], .. }
}
