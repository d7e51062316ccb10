// Spaces, digits and words, in any text. Nothing here knows about reports.

import unicode

// Tabs and no-break spaces look like a gap too, so they count as one.
pub fn with_plain_spaces(text: Str) -> Text {
  var plain = ""
  for char in text.chars {
    plain.push_char(if char.is_space() { ' ' } else { char })
  }

  plain
}

pub fn single_spaced(text: Str) -> Text { unicode.words(text).join(" ") }

pub fn is_digits(word: Str) -> Bool {
  not word.is_empty() and word.bytes.all(byte => byte.is_digit())
}

// Whether the text has this word, in any letter case and whatever punctuation touches it.
pub fn has_word(text: Str, word: Str) -> Bool {
  var rest = text
  while not rest.is_empty() {
    if after_word(rest, word) is not none { return true }
    rest = next_word(rest).1
  }

  false
}

// Returns the rest of a text whose first word is this one.
pub fn after_word(text: Str, expected: Str) -> Str? {
  (word, rest) = next_word(text)
  if word.equals_no_case_ascii(expected) { rest } else { none }
}

// Returns the first run of letters and digits, and what follows it.
pub fn next_word(text: Str) -> (Str, Str) {
  unicode.split_prefix_where(skip_marks(text), is_letter_or_digit)
}

pub fn skip_marks(text: Str) -> Str {
  unicode.split_prefix_where(text, char => not is_letter_or_digit(char)).1
}

pub fn is_letter_or_digit(char: Char) -> Bool { char.is_digit() or unicode.is_letter(char) }
