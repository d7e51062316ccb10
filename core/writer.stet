// Writes a structure as an indented report.

part proofs/writer

import ./convention { Convention }
import ./level { LevelStyle }
import ./problem { Problem }
import ./quantity { Quantity }
import ./ratio { Ratio }
import ./spelling { part_line, remark_for }
import ./structure { Component, Structure }

pub type Form =
  // An assembly's contents are listed wherever it's used.
  | expanded
  // They're listed the first time, and each later use says "see above".
  | abbreviated

// A few hundred abbreviated lines can expand to more than any machine holds, so `max_bytes` is the
// longest report to write.
pub data WriteOptions {
  form: Form,
  convention: Convention,
  levels: LevelStyle,
  max_bytes: Size,
  // Leaves out the lines whose quantity is 0, unless their assembly or top level has no others.
  omits_zeros: Bool = false,
}

// A part's line in a written report. `under` is the position of its parent's line, or else -1.
pub spec data Line {
  component: Component,
  level: Size,
  under: Int,
  quantity: Quantity,
  says_see_above: Bool,
  text: Text,
}

// Whether the report has all of the structure, apart from any zeros that the options leave out.
pub spec fn is_report_of(report: Str, structure: Structure, options: WriteOptions) -> Bool {
  if options.omits_zeros {
    any shown: Structure {
      shown.is_without_zeros(structure) and has_all_of(report, shown, options)
    }
  } else {
    has_all_of(report, structure, options)
  }
}

// Whether the report is the structure's lines, in this form, after the line that states its
// convention.
spec fn has_all_of(report: Str, structure: Structure, options: WriteOptions) -> Bool {
  opaque
  any lines: List<Line> {
    report == options.convention.declaration() + "\n" + text_of(lines)
      and are_right(lines, structure, options)
      and are_complete(lines, structure)
  }
}

// An abbreviated report lists an assembly's contents once, and an expanded one at every use.
pub proof fn contents_are_listed_by_form(
  lines: [Line],
  structure: Structure,
  options: WriteOptions,
  at: Int,
) {
  require 0 <= at < lines.size, are_right(lines, structure, options), are_complete(lines, structure)

  spec part = lines[at].component.part
  spec is_first_use = every earlier in lines[..at] { earlier.component.part != part }

  claim if options.form is :expanded or is_first_use {
    written_under(lines, at) == structure.inside(part)
  } else {
    written_under(lines, at).size == 0
  }
}

spec fn are_complete(lines: [Line], structure: Structure) -> Bool {
  every at in -1..lines.size { written_under(lines, at) == due_under(lines, at, structure) }
}

spec fn text_of(lines: [Line]) -> [u8] { lines.flat_map(line => line.text + "\n") }

spec fn written_under(lines: [Line], at: Int) -> [Component] {
  lines.filter(line => line.under == at).map(line => line.component)
}

// Every line has all of its part's components under it, unless it says "see above".
spec fn due_under(lines: [Line], at: Int, structure: Structure) -> [Component] {
  line = lines.get(at) else return structure.top_level
  if line.says_see_above { [] } else { structure.inside(line.component.part) }
}

spec fn are_right(lines: [Line], structure: Structure, options: WriteOptions) -> Bool {
  every at, line in lines { may_follow(lines[..at], line, structure, options) }
}

spec fn may_follow(
  earlier: [Line],
  line: Line,
  structure: Structure,
  options: WriteOptions,
) -> Bool {
  opaque
  part = structure.parts.get(line.component.part) else return false
  remark = if line.says_see_above { "see above" } else { remark_for(line.component.description) }
  count = count_under(earlier, line.under, options.convention)
  goes_under(earlier, line.under, line.level)
    and line.quantity.value() == line.component.quantity.value().times(count)
    and line.says_see_above
      == (options.form is :abbreviated and has_assembly(earlier, line.component.part, structure))
    and line.text
      == part_line(options.levels.mark(line.level), part.number, line.quantity, remark).trim_end()
}

// Whether a reader would put the next line, if it has this level, directly inside `earlier[at]`.
spec fn goes_under(earlier: [Line], at: Int, level: Int) -> Bool {
  -1 <= at < earlier.size
    and level == (if at == -1 { 0 } else { earlier[at].level + 1 })
    and every between in at + 1..earlier.size { earlier[between].level >= level }
}

spec fn count_under(lines: [Line], at: Int, convention: Convention) -> Ratio {
  if lines.get(at) is some(line) { convention.count(line.quantity) } else { Ratio.one() }
}

spec fn has_assembly(lines: [Line], part: Int, structure: Structure) -> Bool {
  structure.inside(part).size > 0 and any line in lines { line.component.part == part }
}

// A line that's still to be written. `parent` is the quantity on its parent's line.
data Pending { component: Component, level: Size, parent: Quantity, under: ProofOnly<Int> }

pub fn write_report(structure: Structure, options: WriteOptions) -> Text fails Problem {
  claim if succeeds { result.size <= options.max_bytes }
  claim if succeeds { is_report_of(result, structure, options) }
  claim if fails problem { problem.kind is :too_large }

  // The zeros are dropped once, beforehand. Skipping them at every use of an assembly would take
  // time that `max_bytes` doesn't limit.
  if options.omits_zeros { return write_all(structure.without_zeros(), options) }
  write_all(structure, options)
}

fn write_all(structure: Structure, options: WriteOptions) -> Text fails Problem {
  claim if succeeds { result.size <= options.max_bytes }
  claim if succeeds { has_all_of(result, structure, options) }
  claim if fails problem { problem.kind is :too_large }

  var report = "", is_listed = List.filled(structure.parts.size, false)
  add_line(edit report, options.convention.declaration(), options.max_bytes)
  spec heading = report
  spec var lines: List<Line> = []

  // This is a loop and not a recursion, since the input decides how deep it goes.
  var pending = List<Pending>()
  push_lines(edit pending, structure.top_level, 0, Quantity.whole(1), proof_only(-1))
  proof after_pushing([], pending, structure.top_level, 0, Quantity.whole(1), -1, -1)
  spec var stack = pending
  while pending.pop() is some(Pending { component, level, parent, under }) {
    invariant report == heading + text_of(lines) and lines.size < report.size
    invariant identical(stack, pending)
    invariant are_right(lines, structure, options)
    invariant are_in_place(pending, lines, options.convention)
    invariant complete_the_report(pending, lines, structure)
    invariant is_listed.size == structure.parts.size
      and every id, flag in is_listed { flag == has_assembly(lines, id, structure) }

    part = structure.parts[component.part]
    quantity = options.convention.on_line(component.quantity, parent)
    says_see_above = options.form is :abbreviated and is_listed[component.part]
    remark = if says_see_above { "see above" } else { remark_for(component.description) }
    text = part_line(options.levels.mark(level), part.number, quantity, remark)
    add_line(edit report, text.trim_end(), options.max_bytes)
    spec line = Line { component, level, under, quantity, says_see_above, text: text.trim_end() }

    // The new line has the right place, quantity and text, so all the lines so far are still right.
    prove may_follow(lines, line, structure, options)

    if not says_see_above and not part.components.is_empty() {
      is_listed[component.part] = true
      push_lines(edit pending, part.components, level + 1, quantity, proof_only(lines.size))
    }

    proof after_line(lines, line, stack, pending, structure, options)
    spec lines = lines + [line]
    spec stack = pending
  }

  report
}

// The first component goes on last, so that it's written first.
fn push_lines(
  edit pending: List<Pending>,
  components: [Component],
  level: Size,
  parent: Quantity,
  under: ProofOnly<Int>,
) {
  claim are_pushed(old pending, pending, components, level, parent, under)

  for component in reverse components { pending.push(Pending { component, level, parent, under }) }
}

fn add_line(edit report: Text, line: Str, max_bytes: Size) fails Problem {
  if report.size + line.size + 1 > max_bytes {
    fail Problem(:too_large, [], "the report would be longer than max_bytes, which is {max_bytes}")
  }

  report.add(line)
  report.push('\n')
}
