// The line that names a report's columns.

import ./problem { Problem }

// Whether a line names the level if there is one, then the part, and then the quantity. A heading
// in any other order is left to be refused, since those columns would be misread.
pub fn is_heading(text: Str, line: Int) -> Bool fails Problem {
  // Nearly every line is ruled out by its first word, so the rest is only split if it's needed.
  first = plain(text.cut(' ').0)
  if not names_level(first) and not names_identifier(first) and unit_name(first) is none {
    return false
  }

  words = text.words().map(plain)
  if not are_in_order(without_units(words)) { return false }

  // A unit is only seen at the start of a description, so any other would be missed.
  quantity = words.find_where(word => names_quantity(word)) else panic("a heading has a quantity")
  for at, word in words {
    if names_unit(words, at) and at != quantity + 1 and unit_name(word) is some(name) {
      explanation = "put {name} straight after the quantity, or read the report as a table"
      fail Problem(:bad_line, [line], explanation)
    }
  }

  true
}

// Whether a line is a heading that names no level, wherever its units are. A `#` before it may be
// the name of a column of row numbers, so such a comment counts too.
pub fn is_heading_without_level(text: Str) -> Bool {
  words = without_units(text.trim_prefix("# ").words().map(plain))
  are_in_order(words) and not names_level(words[0])
}

fn without_units(words: [Text]) -> List<Text> {
  var others = List<Text>()
  for at, word in words {
    if not names_unit(words, at) { others.push(word) }
  }

  others
}

fn are_in_order(take words: List<Text>) -> Bool {
  has_level = words.first() is some(first) and names_level(first)
  if has_level { _ = words.remove(0) }
  if words.get(1) is some("number" | "no") { _ = words.remove(1) }
  [identifier, quantity, ..] = words else return false

  // If there's a column for the part too, an item is only a position on a drawing.
  later = words[2..]
  names_identifier(identifier)
    and names_quantity(quantity)
    and (has_level or not later.any(word => names_level(word)))
    and (identifier != "item" or not later.any(word => names_part(word)))
}

fn plain(word: Str) -> Text { word.trim_suffix(".").lower_ascii() }

fn names_level(word: Str) -> Bool { word is "level" | "lvl" }

fn names_identifier(word: Str) -> Bool { word is "part" | "item" | "component" }

fn names_quantity(word: Str) -> Bool { word is "qty" | "quantity" }

table unit_name(word: Str) -> Str? {
  "unit"  => "Unit"
  "units" => "Units"
  "uom"   => "UOM"
  "u/m"   => "U/M"
  "um"    => "UM"
  else    => none
}

// `Unit Price` and `Unit Cost` are columns of money.
fn names_unit(words: [Text], at: Size) -> Bool {
  is_money = words[at] == "unit" and words.get(at + 1) is some("price" | "cost")
  unit_name(words[at]) is not none and not is_money
}

fn names_part(word: Str) -> Bool {
  word.starts_with("part") or word.starts_with("component") or word is "p/n" | "pn"
}
