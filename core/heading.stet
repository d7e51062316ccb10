// The line that names a report's columns.

// Whether a line names the level if there is one, then the part, and then the quantity. A heading
// in any other order is left to be refused, since those columns would be misread.
pub fn is_heading(line: Str) -> Bool {
  // Nearly every line is ruled out by its first word, so the rest is only split if it's needed.
  first = plain(line.cut(' ').0)
  if not names_level(first) and not names_identifier(first) { return false }

  var words = line.words().map(plain)
  if names_level(first) { _ = words.remove(0) }
  if words.get(1) is some("number" | "no") { _ = words.remove(1) }
  [identifier, "qty" | "quantity", ..] = words else return false

  // If there's a column for the part too, an item is only a position on a drawing.
  later = words[2..]
  names_identifier(identifier)
    and (names_level(first) or not later.any(word => names_level(word)))
    and (identifier != "item" or not later.any(word => names_part(word)))
}

fn plain(word: Str) -> Text { word.trim_suffix(".").lower_ascii() }

fn names_level(word: Str) -> Bool { word is "level" | "lvl" }

fn names_identifier(word: Str) -> Bool { word is "part" | "item" | "component" }

fn names_part(word: Str) -> Bool {
  word.starts_with("part") or word.starts_with("component") or word is "p/n" | "pn"
}
