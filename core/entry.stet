// What a line says after its level, such as `WHEEL 2 Road wheel (see above)`.

import unicode
import ./problem { Problem }
import ./quantity { Quantity }
import ./units { Measure, measure_in_description }
import ./words { after_word, is_letter_or_digit, next_word, skip_marks }

// `unit` is what a table's unit cell names, or else the listed unit that the description begins
// with.
pub data Entry {
  number: Text,
  quantity: Quantity,
  description: Text,
  says_see_above: Bool,
  unit: Measure?,
}

// `text` has no space at its start, and `line` is only for a Problem.
pub fn Entry.parse(text: Str, line: Int) -> Entry fails Problem {
  (number, rest) = split_number(text, line)
  words = rest.words().list()
  written = words.first() else fail Problem(:bad_line, [line], "{number} has no quantity")
  quantity = Quantity.parse(written)
    else fail Problem(:bad_line, [line], "expected a quantity after {number}, but found {written}")

  remarks = words[1..].join(" ")
  (description, says_see_above) = cut_see_above(remarks)
  Entry { number, quantity, description, says_see_above, unit: measure_in_description(description) }
}

// Returns the text before any "see above", and whether there is one.
pub fn cut_see_above(text: Str) -> (Str, Bool) {
  at = find_see_above(text) else return (text, false)
  (without_last_marks(text[..at]), true)
}

// Returns the word after the quantity, if that could be a quantity too.
pub fn Entry.second_number(self) -> Str? {
  word = @description.cut(' ').0
  if Quantity.parse(word) is none { none } else { word }
}

// `SPOKE 1 500` may be 1500 spokes and `DIN 933 4` may be 4 of DIN 933, so a quantity that a second
// number follows needs two spaces on each side. `text` is one that Entry.parse accepts.
pub fn refuse_narrow_gaps(text: Str, second: Str, line: Int) fails Problem {
  rest = split_number(text, line).1
  (first, after) = unicode.split_prefix_where(rest.trim_start(), char => char != ' ')
  if rest.starts_with("  ") and after.starts_with("  ") { return }

  explanation = "{first} and {second} could each be the quantity. "
    + "If they're one number, write it as one word. "
    + "If {first} belongs to the part number, put all of that in double quotes. "
    + "If {second} begins the description, put a tab or two spaces on each side of {first}"
  fail Problem(:bad_line, [line], explanation)
}

// Whether the text is "see above" and nothing else but punctuation.
pub fn is_see_above(text: Str) -> Bool {
  after_see_above(text) is some(rest) and next_word(rest).0.is_empty()
}

fn find_see_above(text: Str) -> Size? {
  var rest = text
  while not rest.is_empty() {
    if after_see_above(rest) is not none { return text.size - skip_marks(rest).size }
    rest = next_word(rest).1
  }

  none
}

// Returns the rest of a text whose first two words are "see above".
fn after_see_above(text: Str) -> Str? { after_word(try after_word(text, "see"), "above") }

// Drops the bracket or other marks that "see above" opens with, but not the end of m² or m³.
fn without_last_marks(text: Str) -> Str {
  unicode
    .split_suffix_where(
      text,
      char => char is not ' ' | '²' | '³' and not is_letter_or_digit(char),
    ).0
    .trim_end()
}

// Returns the part number that the text begins with, and the rest of the text.
fn split_number(text: Str, line: Int) -> (Text, Str) fails Problem {
  if text.starts_with(`"`) {
    return split_quoted(text) else fail Problem(:bad_line, [line], "a part number is badly quoted")
  }

  word = text.cut(' ').0
  if word.is_empty() { fail Problem(:bad_line, [line], "there's no part number") }

  // Otherwise `--BOLT`, or the `…BOLT` that a word processor makes of three dots, would silently be
  // a new part at the top level.
  if not begins_like_a_number(word) {
    fail Problem(:bad_line, [line], "if {word} is a part number, put it in double quotes")
  }

  (word, text[word.size..])
}

// As in CSV, a quote inside the quotes is doubled.
fn split_quoted(text: Str) -> (Text, Str)? {
  var number = "", rest = text
  while rest.strip_prefix(`"`) is some(inside) {
    (piece, after) = inside.cut('"')
    rest = try after
    number.add(piece)
    if rest.starts_with(`"`) { number.push('"') }
  }

  if number.is_blank() or not (rest.is_empty() or rest.starts_with(" ")) { return none }
  (number, rest)
}

pub fn begins_like_a_number(word: Str) -> Bool {
  var rest = word
  rest.next_char() is some(first) and is_letter_or_digit(first)
}
