// The dots or the number that a line begins with, or that a table's level or outline cell has.

import ./problem { Problem }
import ./quantity { Quantity }
import ./words { is_digits }

// A report keeps to one style, which its first part's line sets. Deciding line by line would
// confuse a level with a part number that's all digits.
pub type LevelStyle =
  // `..SPOKE` or `. . SPOKE`
  | dots
  // `2 SPOKE` or `..2 SPOKE`
  | numbers

// Returns what a line at this level begins with.
pub fn LevelStyle.mark(self, level: Size) -> Text {
  match self {
    :dots => ".".repeat(level)
    :numbers => "{level}  "
  }
}

pub fn style_of(text: Str) -> LevelStyle {
  if looks_like_a_level(first_word(split_dots(text).1)) { :numbers } else { :dots }
}

// Part numbers are often digits too, but seldom so few.
pub fn looks_like_a_level(word: Str) -> Bool {
  1 <= word.size <= 2 and word.bytes.all(byte => byte.is_digit())
}

// Whether a line could be a level such as `1.2` or `002`, then a part number and a quantity. Those
// levels aren't read, and if the part number is digits, it would pass for their quantity.
pub fn may_have_odd_level(line: Str) -> Bool {
  word = first_word(line)
  not word.starts_with(".")
    and not looks_like_a_level(word)
    and word.split('.').all(group => {
      digits = group.trim_start_chars("0")
      digits.is_empty() or looks_like_a_level(digits)
    })
    and line.words_n(4) is [_, _, third, ..]
    and Quantity.parse(third) is not none
}

// Returns the line's level and the rest of its text.
pub fn split_level(text: Str, style: LevelStyle, line: Int) -> (Size, Str) fails Problem {
  (dots, rest) = split_dots(text)
  word = first_word(rest)
  match style {
    :dots => {
      if looks_like_a_level(word) {
        fail Problem(
          :bad_level,
          [line],
          "the report's levels are dots, so if {word} is a part number, put it in double quotes",
        )
      }

      if may_have_odd_level(text) {
        explanation = "{word} could be a level, so if it's a part number, put it in double quotes"
        fail Problem(:bad_level, [line], explanation)
      }

      (dots, rest)
    }
    :numbers => {
      level = parse_level(word)
        else fail Problem(:bad_level, [line], "expected a level number, but found {word}")
      if dots != 0 and dots != level {
        fail Problem(:bad_level, [line], "the dots say level {dots}, but the number says {level}")
      }

      (level, rest[word.size..].trim_start())
    }
  }
}

// Reads a table's cell that's a level number and nothing else.
pub fn parse_level_cell(cell: Str, line: Int) -> Size fails Problem {
  if not is_digits(split_dots(cell).1) {
    fail Problem(:bad_level, [line], "expected a level number, but found \"{cell}\"")
  }

  split_level(cell, :numbers, line).0
}

// Reads a table's outline number, such as `2.1`, and returns its level. `path` has the numbers of
// the row before, and is given this row's. Their sizes have no limit, so they're kept as digits.
pub fn follow_outline(edit path: List<Text>, cell: Str, line: Int) -> Size fails Problem {
  numbers = cell.split('.').map(number => "{number.trim_start_chars("0")}")
  if not numbers.all(number => is_digits(number)) {
    explanation = "expected numbers from 1 up, joined by dots, but found \"{cell}\""
    fail Problem(:bad_level, [line], explanation)
  }

  // The nearest row above with fewer numbers is the row before, or one that it's inside.
  level = numbers.size - 1
  if path.first_items(level) != numbers[..level] {
    explanation = "{cell} isn't among the rows inside {cell.cut_last('.').0}"
    fail Problem(:bad_level, [line], explanation)
  }

  path = numbers
  level
}

fn parse_level(word: Str) -> Size? { Size.of(try word.to_int()) }

const indentation = ascii_set(". ")

fn split_dots(text: Str) -> (Size, Str) {
  rest = text.trim_start_chars(indentation)
  (text[..text.size - rest.size].count("."), rest)
}

fn first_word(text: Str) -> Str { text.cut(' ').0 }
