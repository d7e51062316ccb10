// Reads a plain report, whose lines each have a level, a part number and a quantity, into rows.

import unicode
import ./convention { parse_declaration }
import ./entry { Entry, is_see_above, refuse_narrow_gaps }
import ./heading { is_heading, is_heading_without_level }
import ./level { LevelStyle, split_level, style_of }
import ./lines { is_rare_line_end, lines_of }
import ./page { is_page_line }
import ./problem { Problem }
import ./row { Declaration, Draft, ParsedReport }
import ./words { with_plain_spaces }

pub fn parse_plain(report: [u8]) -> ParsedReport fails Problem {
  lines = lines_of(report)

  // Bad text is reported ahead of any other problem that has its line number, even one that's
  // before a form feed.
  unreadable = lines.first_where(line => line.text is none)?.number

  var reader = Reader {}
  for line in lines {
    if line.number == unreadable or line.text is not some(text) {
      fail Problem(:bad_line, [line.number], "the text isn't UTF-8")
    }

    refuse_rare_line_ends(text, line.number)
    reader.add_line(text, line.number)
  }

  (take reader.draft).finish(reader.declaration)
}

// One that's beside a line end makes no difference, so it's allowed.
fn refuse_rare_line_ends(text: Str, line: Int) fails Problem {
  for char in unicode.trim(text).chars {
    if is_rare_line_end(char) {
      code = Int(char).hex(4).upper_ascii()
      fail Problem(:bad_line, [line], "replace the character U+{code} with a line end or a space")
    }
  }
}

// What the first part's line sets for the rest of the report.
data Layout { style: LevelStyle, margin: Size }

type Reader {
  declaration: Declaration? = none,
  // The line of a heading above the first part that names no level.
  heading_without_level: Int? = none,
  layout: Layout? = none,
  draft: Draft = Draft(),
}

fn Reader.add_line(edit self, written: Str, line: Int) fails Problem {
  text = with_plain_spaces(written)
  content = text.trim()
  if is_decoration(content) or is_heading(content, line) {
    if @draft.is_empty() and is_heading_without_level(content) { @heading_without_level = line }

    return
  }

  // A later declaration might be meant for only some of the rows, so it's left to be refused.
  if @draft.is_empty() and @declaration is none and parse_declaration(content) is some(convention) {
    @declaration = Declaration { convention, line }
    return
  }

  if not content.starts_with(".") and is_see_above(content) {
    return @draft.mark_see_above(none, line)
  }

  margin = text.size - text.trim_start().size
  layout = @layout else Layout { style: style_of(content), margin }
  @layout = layout
  (level, rest) = split_level(content, layout.style, line)
  if is_see_above(rest) { return @draft.mark_see_above(level, line) }

  // A list that's indented by spaces alone would otherwise be read as flat.
  if layout.style is :dots and level == 0 and margin != layout.margin {
    fail Problem(:bad_level, [line], "show levels by dots or numbers, and not by spaces")
  }

  entry = Entry.parse(rest, line)
  @draft.check_level(level, line)
  if @draft.is_empty() and level > 0 and not content.starts_with(".") {
    @refuse_row_number(level, line)
  }

  if entry.second_number() is some(second) {
    // A tab is as wide as two spaces here, but it's one in a margin or a quoted part number.
    widened = with_plain_spaces(written.replace("\t", "  "))
    refuse_narrow_gaps(split_level(widened.trim(), layout.style, line).1, second, line)
  }

  @draft.add(entry, level, line)
}

// Rows that are numbered 1, 2, 3 would each be read as going inside the one before.
fn Reader.refuse_row_number(self, number: Size, line: Int) fails Problem {
  heading = @heading_without_level else return
  explanation =
    "{number} could be a row number, since the heading on line {heading} names no level. "
      + "If these numbers are levels, begin that heading with Level. If they aren't, remove them"
  fail Problem(:bad_level, [line], explanation)
}

const rule_marks = ascii_set("-= ")

// Blank lines, comments, rules and page lines. A comment needs its space, so that a part such as
// #10-SCREW is never skipped.
fn is_decoration(text: Str) -> Bool {
  text.trim_chars(rule_marks).is_empty()
    or text == "#"
    or text.starts_with("# ")
    or is_page_line(text)
}
