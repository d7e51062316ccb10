// Suppliers word the same thing in many ways, and that mustn't change what a report means.

import ../parts { Problem, read_report }
import ./helpers { table_outcome }

// Returns a unit's abbreviations, and its name in the singular and the plural, with -re or -er.
fn named(name: Str, abbreviations: Str) -> List<Text> {
  var spellings = abbreviations.words().map(word => "{word}")
  plural = match name {
    "inch" => "inches"
    "foot" => "feet"
    else => "{name}s"
  }

  spellings += ["{name}", plural]
  if name.strip_suffix("re") is some(stem) { spellings += ["{stem}er", "{stem}ers"] }
  spellings
}

// Each list has the spellings of one unit.
const units: List<List<Text>> = [
  named("piece", "ea each pc pcs"),
  named("millimetre", "mm"),
  named("centimetre", "cm"),
  named("metre", "m"),
  named("kilometre", "km"),
  named("inch", "in"),
  named("foot", "ft"),
  named("yard", "yd yds"),
  ["m2", "m²"],
  ["m3", "m³"],
  named("milligram", "mg"),
  named("gram", "g"),
  named("kilogram", "kg kgs"),
  named("ounce", "oz"),
  named("pound", "lb lbs"),
  named("millilitre", "ml"),
  named("litre", "l"),
  named("gallon", "gal"),
]

fn expect_sum_if(is_same_unit: Bool, one: Str, other: Str) {
  report = "WIRE 2 {one}\nWIRE 50 {other}"
  if is_same_unit {
    expect read_report(report, none).totals()[0].amount.text == "52"
  } else {
    expect read_report(report, none) fails Problem { kind: :conflict, lines: [1, 2], .. }
  }
}

test "any two spellings are added just when they're of the same unit" {
  (one, other) = (each(units), each(units))
  for first in one {
    for second in other { expect_sum_if(one == other, first, second) }
  }
}

test "only a listed word at the start of a description is a unit" {
  listed = units.flat_map(spellings => spellings)
  word = each(listed)
  for description in ["{word}s", "{word}es", "{word}-rule", "x{word}", "Red {word}"] {
    if listed.has(description) { continue }

    // If it were any unit, it would differ from one of these.
    expect_sum_if(true, description, "m")
    expect_sum_if(true, description, "kg")
  }
}

table Brackets | open: Str | close: Str {
  bare         | ""        | ""
  round        | "("       | ")"
  square       | "["       | "]"
  curly        | "\{"      | "}"
  angled       | "<"       | ">"
}

// What stands between a unit and the rest of a description.
table Divider | written: Str {
  space       | " "
  comma       | ", "
  tight_comma | ","
  semicolon   | "; "
  colon       | ": "
  full_stop   | ". "
  dash        | " - "
}

data Wording { spelling: u8, in_capitals: Bool, brackets: Brackets, divider: Divider? }

fn Wording.of_unit(self, spellings: [Text]) -> Text {
  word = spellings[@spelling % spellings.size]
  unit = "{@brackets.open}{if @in_capitals { word.upper_ascii() } else { word }}{@brackets.close}"
  if @divider is some(divider) { "{unit}{divider.written}red" } else { unit }
}

test "however units are worded, quantities are added just when their units are the same" (
  first: Wording,
  second: Wording,
  at: u8,
) {
  one = units[at % units.size]
  for other in units {
    expect_sum_if(one == other, first.of_unit(one), second.of_unit(other))
  }
}

table Mark     | written: Str {
  space        | " "
  comma        | ","
  full_stop    | "."
  hyphen       | "-"
  dash         | "—"
  ellipsis     | "…"
  slash        | "/"
  star         | "*"
  exclamation  | "!"
  open_round   | "("
  close_round  | ")"
  open_curly   | "\{"
  close_curly  | "}"
  open_quote   | "“"
  close_quote  | "”"
  wide_bracket | "（"
}

type Marks = List<Mark> where 1 <= it.size <= 3

fn spelled(marks: Marks) -> Text { marks.map(mark => mark.written).join("") }

test "however it's set off, \"see above\" stands for an assembly's contents" (
  before: Marks,
  after: Marks,
) {
  reference = "{each("", "Road wheel")}{spelled(before)}See above{spelled(after)}{each("", "p2")}"
  expect read_report("W 1\n.X 2\nW 2 {reference}", :per_parent).totals()[0].amount.text == "6"
  expect read_report("W 2 {reference}", none) fails Problem { kind: :undefined, .. }
}

test "a unit stays the same when \"see above\" follows it" (mark: Mark, brackets: Brackets) {
  one = each(units)
  for spelling in one {
    description = "{brackets.open}{spelling}{brackets.close}{mark.written}see above"
    for other in units { expect_sum_if(one == other, other[0], description) }
  }
}

// Such a line has no quantity. Taking it for the "see above" of the row before would lose its part.
test "a part number and \"see above\" alone are refused" (before: Marks, after: Marks) {
  report = "W 1\n.X 2\nW 2\n.K{spelled(before)}see above{spelled(after)}"
  expect read_report(report, :per_parent) fails Problem { kind: :bad_line, lines: [4], .. }
}

// The outcome for a table whose last row has these cells.
fn with_last_row(part: Str, description: Str) -> Text {
  report = "Level\tPart\tQty\tDescription\n0\tW\t1\t\n1\tX\t2\t\n0\t{part}\t2\t{description}"
  table_outcome(report, chosen: :per_parent)
}

test "a part cell is refused just when its words would be a reference in a description" (
  before: Marks,
  between: Marks,
  after: Marks,
) {
  (see, above) = (each("see", "SEE", "oversee", "sea"), each("Above", "above2", "above all"))
  words = "W{spelled(before)}{see}{spelled(between)}{above}{spelled(after)}"
  is_reference = with_last_row("W", words) == "6 X"
  expect is_reference == (see.lower_ascii() == "see" and above != "above2")
  expect with_last_row(words, "")
    == if is_reference { "bad_line [4]" } else { "2 {words.trim()}, 2 X" }
}
