// The line that names a plain report's columns. A table's heading says which column is which, but a
// plain report's columns are always in one order. So this heading is only recognized in order to be
// skipped, and to catch a report that would be misread. These differences are meant:
// - There are no cells, so a name is one word. `Part No.` is `Part` with a word that's passed over,
//   and `Unit of Measure` is known by `Unit`.
// - There are no outline numbers, so `Item` names the part.
// - The caller has no names to give, so only ASCII letters need their case ignored.

import ./problem { Problem }
import ./purpose { Purpose }

// `misplaced_unit` is the name of a unit column that isn't straight after the quantity.
pub type PlainHeading { pub readonly has_level: Bool, misplaced_unit: Text? }

// A heading names the level if there is one, then the part, and then the quantity. One in any other
// order gives none, and is left to be refused as a row, since its columns would be misread.
pub fn PlainHeading.parse(text: Str) -> PlainHeading? {
  // Nearly every line is ruled out by its first word, so the rest is only split if it's needed.
  if find_name(text.cut(' ').0.trim_suffix(".")) is none { return none }

  words = words_of(text)
  others = words.filter(word => word.purpose != :unit)
  has_level = others.first()?.purpose == :level
  if not are_in_order(others, has_level) { return none }

  PlainHeading { has_level, misplaced_unit: find_misplaced_unit(words) }
}

// A unit is only seen at the start of a description, so those in any other column would be missed.
pub fn PlainHeading.refuse_misplaced_unit(self, line: Int) fails Problem {
  name = @misplaced_unit else return
  explanation = "put {name} straight after the quantity, or read the report as a table"
  fail Problem(:bad_line, [line], explanation)
}

data Name { spelling: Text, purpose: Purpose }

const one_word_names: List<Name> = Purpose.all.flat_map(purpose => {
  purpose.names().filter(name => not name.has(' ')).map(spelling => Name { spelling, purpose })
})

fn find_name(word: Str) -> read Name? {
  one_word_names.first_where(name => word.equals_no_case_ascii(name.spelling))
}

// `text` is in lower case, without a last full stop. `purpose` is none unless it names a column.
data Word { text: Text, purpose: Purpose? }

fn words_of(line: Str) -> List<Word> {
  var words = line.words().map(written => {
    text = written.trim_suffix(".").lower_ascii()
    Word { purpose: find_name(text)?.purpose, text }
  })

  // `Unit Price` and `Unit Cost` are columns of money.
  for at in 1..words.size {
    if words[at - 1].text == "unit" and words[at].text is "price" | "cost" {
      words[at - 1].purpose = none
    }
  }

  words
}

// `words` are the heading's, apart from those that name units.
fn are_in_order(take words: List<Word>, has_level: Bool) -> Bool {
  if has_level { _ = words.remove(0) }
  if words.get(1)?.text is some("number" | "no") { _ = words.remove(1) }
  [first, second, ..] = words else return false
  later = words[2..]

  // If there's a column for the part too, an item is only a position on a drawing.
  is_part = first.purpose == :part
    or (first.purpose == :outline and not later.any(word => may_name_part(word.text)))
  is_part
    and second.purpose == :quantity
    and (has_level or not later.any(word => word.purpose == :level))
}

// This takes in more than the usual names, since it only leads to a refusal.
fn may_name_part(word: Str) -> Bool {
  word.starts_with("part") or word.starts_with("component") or word is "p/n" | "pn"
}

fn find_misplaced_unit(words: [Word]) -> Text? {
  quantity = try words.find_where(word => word.purpose == :quantity)
  for at, word in words {
    if word.purpose == :unit and at != quantity + 1 { return find_name(word.text)?.spelling }
  }

  none
}
