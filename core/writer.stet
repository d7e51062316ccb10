// Writes a structure as an indented report.

import ./convention { Convention }
import ./entry { in_quotes, spell_number }
import ./level { LevelStyle }
import ./page { is_page_line }
import ./problem { Problem }
import ./quantity { Quantity }
import ./structure { Component, Structure }

pub type Form =
  // An assembly's contents are listed wherever it's used.
  | expanded
  // They're listed the first time, and each later use says "see above".
  | abbreviated

// A few hundred abbreviated lines can expand to more than any machine holds, so `max_bytes` is the
// longest report to write.
pub data WriteOptions { form: Form, convention: Convention, levels: LevelStyle, max_bytes: Size }

// A line that's still to be written. `parent` is the quantity on its parent's line.
data Pending { component: Component, level: Size, parent: Quantity }

pub fn write_report(structure: Structure, options: WriteOptions) -> Text fails Problem {
  claim if succeeds { result.size <= options.max_bytes }

  var report = "", is_listed = List.filled(structure.parts.size, false)
  add_line(edit report, options.convention.declaration(), options.max_bytes)

  // This is a loop and not a recursion, since the input decides how deep it goes.
  var pending = List<Pending>()
  push_lines(edit pending, structure.top_level, 0, Quantity.whole(1))
  while pending.pop() is some(Pending { component, level, parent }) {
    part = structure.parts[component.part]
    quantity = options.convention.on_line(component.quantity, parent)
    says_see_above = options.form is :abbreviated and is_listed[component.part]
    remark = if says_see_above { "see above" } else { part.description[..] }
    line = part_line(options.levels.mark(level), part.number, quantity, remark)
    add_line(edit report, line.trim_end(), options.max_bytes)

    if not says_see_above and not part.components.is_empty() {
      is_listed[component.part] = true
      push_lines(edit pending, part.components, level + 1, quantity)
    }
  }

  report
}

// A line that would be skipped as a page line has its part number in quotes.
fn part_line(mark: Str, number: Str, quantity: Quantity, remark: Str) -> Text {
  line = "{mark}{spell_number(number)}  {quantity}  {remark}"
  if is_page_line(line) { "{mark}{in_quotes(number)}  {quantity}  {remark}" } else { line }
}

// The first component goes on last, so that it's written first.
fn push_lines(edit pending: List<Pending>, components: [Component], level: Size, parent: Quantity) {
  for component in reverse components { pending.push(Pending { component, level, parent }) }
}

fn add_line(edit report: Text, line: Str, max_bytes: Size) fails Problem {
  if report.size + line.size + 1 > max_bytes {
    fail Problem(:too_large, [], "the report would be longer than max_bytes, which is {max_bytes}")
  }

  report.add(line)
  report.push('\n')
}
