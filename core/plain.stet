// Reads a plain report, whose lines each have a level, a part number and a quantity, into rows.

import unicode
import ./convention { Convention, parse_declaration }
import ./entry { Entry, is_see_above, refuse_narrow_gaps }
import ./level { LevelStyle, split_level, style_of }
import ./lines { is_rare_line_end, lines_of }
import ./page { is_page_line }
import ./plain_heading { PlainHeading }
import ./problem { Problem }
import ./row { Declaration, Draft, ParsedReport }
import ./words { with_plain_spaces }

pub fn parse_plain(report: [u8]) -> ParsedReport fails Problem {
  lines = lines_of(report)

  // Bad text is reported ahead of any other problem that has its line number, even one that's
  // before a form feed.
  unreadable = lines.first_where(line => line.text is none)?.number

  var reader = Reader {}
  for line in lines {
    if line.number == unreadable or line.text is not some(text) {
      fail Problem(:bad_line, [line.number], "the text isn't UTF-8")
    }

    refuse_rare_line_ends(text, line.number)
    reader.add_line(text, line.number)
  }

  (take reader.draft).finish(reader.declaration)
}

// One that's beside a line end makes no difference, so it's allowed.
fn refuse_rare_line_ends(text: Str, line: Int) fails Problem {
  for char in unicode.trim(text).chars {
    if is_rare_line_end(char) {
      code = Int(char).hex(4).upper_ascii()
      fail Problem(:bad_line, [line], "replace the character U+{code} with a line end or a space")
    }
  }
}

// What the first part's line sets for the rest of the report.
data Layout { style: LevelStyle, margin: Size }

type Reader {
  declaration: Declaration? = none,
  // The line of a heading above the first part that names no level.
  heading_without_level: Int? = none,
  layout: Layout? = none,
  draft: Draft = Draft(),
}

// A line is taken for the first kind that it could be, and it's only a row if it's nothing else.
fn Reader.add_line(edit self, written: Str, line: Int) fails Problem {
  text = with_plain_spaces(written)
  content = text.trim()
  if is_decoration(content) {
    @note_comment(content, line)
  } else if PlainHeading.parse(content) is some(heading) {
    heading.refuse_misplaced_unit(line)
    @note_heading(heading, line)
  } else if @declared_by(content) is some(convention) {
    @declaration = Declaration { convention, line }
  } else if not content.starts_with(".") and is_see_above(content) {
    @draft.mark_see_above(none, line)
  } else {
    @add_row(written, text, line)
  }
}

// The `#` of `#  Part  Qty` may be the name of a column of row numbers, so that counts as a heading
// here. It's still a comment, and isn't refused for where its units are.
fn Reader.note_comment(edit self, content: Str, line: Int) {
  if not @draft.is_empty() { return }

  comment = content.strip_prefix("# ") else return
  if PlainHeading.parse(comment.trim_start()) is some(heading) { @note_heading(heading, line) }
}

fn Reader.note_heading(edit self, heading: PlainHeading, line: Int) {
  if @draft.is_empty() and not heading.has_level { @heading_without_level = line }
}

// A later declaration might be meant for only some of the rows, so it's left to be refused.
fn Reader.declared_by(self, content: Str) -> Convention? {
  if @draft.is_empty() and @declaration is none { parse_declaration(content) } else { none }
}

// `text` is the line as it's `written`, but with plain spaces. A row is refused for the first
// problem that's found, so the order of these steps decides which one the caller is told about.
fn Reader.add_row(edit self, written: Str, text: Str, line: Int) fails Problem {
  (content, margin) = (text.trim(), text.size - text.trim_start().size)
  layout = @layout else Layout { style: style_of(content), margin }
  @layout = layout

  (level, rest) = split_level(content, layout.style, line)
  if is_see_above(rest) { return @draft.mark_see_above(level, line) }

  layout.refuse_indent(level, margin, line)
  entry = Entry.parse(rest, line)
  @draft.check_level(level, line)
  @refuse_row_number(content, level, line)
  layout.refuse_second_number(entry, written, line)
  @draft.add(entry, level, line)
}

// A list that's indented by spaces alone would otherwise be read as flat.
fn Layout.refuse_indent(self, level: Size, margin: Size, line: Int) fails Problem {
  if @style is :dots and level == 0 and margin != @margin {
    fail Problem(:bad_level, [line], "show levels by dots or numbers, and not by spaces")
  }
}

// Rows that are numbered 1, 2, 3 would each be read as going inside the one before. They wouldn't
// start from 0 or have dots, and only the first row shows that.
fn Reader.refuse_row_number(self, content: Str, number: Size, line: Int) fails Problem {
  if not @draft.is_empty() or number == 0 or content.starts_with(".") { return }

  heading = @heading_without_level else return
  explanation =
    "{number} could be a row number, since the heading on line {heading} names no level. "
      + "If these numbers are levels, begin that heading with Level. If they aren't, remove them"
  fail Problem(:bad_level, [line], explanation)
}

// A number may only follow the quantity if wide gaps set the quantity apart.
fn Layout.refuse_second_number(self, entry: Entry, written: Str, line: Int) fails Problem {
  second = entry.second_number() else return

  // A tab is as wide as two spaces here, but it's one in a margin or a quoted part number.
  widened = with_plain_spaces(written.replace("\t", "  "))
  refuse_narrow_gaps(split_level(widened.trim(), @style, line).1, second, line)
}

const rule_marks = ascii_set("-= ")

// Blank lines, comments, rules and page lines. A comment needs its space, so that a part such as
// #10-SCREW is never skipped.
fn is_decoration(text: Str) -> Bool {
  text.trim_chars(rule_marks).is_empty()
    or text == "#"
    or text.starts_with("# ")
    or is_page_line(text)
}
