// Spells a part's line so that it reads back as it was meant. There are three ways that it might
// not, and a function for each:
// - Its part number could be taken for something else, which `part_line` prevents.
// - Its description could be taken for "see above", which `remark_for` prevents.
// - Its unit could seem to differ from that of the part's other lines, which `keep_to_one_unit`
//   prevents.

import ./entry { begins_like_a_number, cut_see_above }
import ./level { looks_like_a_level, may_have_odd_level }
import ./page { is_page_line }
import ./quantity { Quantity }
import ./units { Unit, unit_of }

// The part number is in quotes unless both it and the whole line are safe without them. The wide
// gaps let a remark begin with a number.
pub fn part_line(mark: Str, number: Str, quantity: Quantity, remark: Str) -> Text {
  if begins_like_a_number(number) and not number.has(' ') and not looks_like_a_level(number) {
    line = "{mark}{number}  {quantity}  {remark}"
    if not is_page_line(line) and not may_have_odd_level(line) { return line }
  }

  "{mark}{in_quotes(number)}  {quantity}  {remark}"
}

// A table's unit cell can put "see above" in a description, so that's only written as far as those
// words.
pub fn remark_for(description: Str) -> Str { cut_see_above(description).0 }

// A unit cell that's only punctuation lets a plain report take the next word for the unit. `() m`
// and `() cm` would then read back as a conflict, so the later one goes in quotes. Each of a part's
// descriptions has to be passed with the same `first_unit`, which starts as none.
pub fn keep_to_one_unit(edit first_unit: Unit?, description: Str) -> Text {
  unit = unit_of(description) else return description
  first_unit = first_unit else unit
  if first_unit == unit { description } else { in_quotes(description) }
}

// As in CSV, a quote inside the quotes is doubled.
pub fn in_quotes(text: Str) -> Text { `"` + text.replace(`"`, `""`) + `"` }
