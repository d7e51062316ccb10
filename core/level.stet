// The dots or the number that a line begins with.

import ./problem { Problem }

// A report keeps to one style, which its first part's line sets. Deciding line by line would
// confuse a level with a part number that's all digits.
pub type LevelStyle =
  // `..SPOKE` or `. . SPOKE`
  | dots
  // `2 SPOKE` or `..2 SPOKE`
  | numbers

// Returns what a line at this level begins with.
pub fn LevelStyle.mark(self, level: Size) -> Text {
  match self {
    :dots => ".".repeat(level)
    :numbers => "{level}  "
  }
}

pub fn style_of(text: Str) -> LevelStyle {
  if looks_like_a_level(first_word(split_dots(text).1)) { :numbers } else { :dots }
}

// Part numbers are often digits too, but seldom so few.
pub fn looks_like_a_level(word: Str) -> Bool {
  1 <= word.size <= 2 and word.bytes.all(byte => byte.is_digit())
}

// Returns the line's level and the rest of its text.
pub fn split_level(text: Str, style: LevelStyle, line: Int) -> (Size, Str) fails Problem {
  (dots, rest) = split_dots(text)
  word = first_word(rest)
  match style {
    :dots => {
      if looks_like_a_level(word) {
        fail Problem(
          :bad_level,
          [line],
          "the report's levels are dots, so if {word} is a part number, put it in double quotes",
        )
      }

      (dots, rest)
    }
    :numbers => {
      level = parse_level(word)
        else fail Problem(:bad_level, [line], "expected a level number, but found {word}")
      if dots != 0 and dots != level {
        fail Problem(:bad_level, [line], "the dots say level {dots}, but the number says {level}")
      }

      (level, rest[word.size..].trim_start())
    }
  }
}

fn parse_level(word: Str) -> Size? { Size.of(try word.to_int()) }

const indentation = ascii_set(". ")

fn split_dots(text: Str) -> (Size, Str) {
  rest = text.trim_start_chars(indentation)
  (text[..text.size - rest.size].count("."), rest)
}

fn first_word(text: Str) -> Str { text.cut(' ').0 }
