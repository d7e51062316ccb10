// A printed report's pages may break anywhere, and that mustn't change what it means. Examples come
// first, and then generated reports with generated breaks.

import ../parts { Convention, Problem, read_report }
import ./helpers { each_style, findings, in_totals, listed, options_for, summary }
import ./product { Flaws, Sketch, Style, printed, with_flaws }

test "a page line doesn't take in the parts below it" {
  list = read_report("BIKE 1\n.WHEEL 2\n..RIM 1\nPage 2 of 3\n.SEAT 1", :per_parent)
  expect listed(list.totals()) == "2 RIM, 1 SEAT"
  expect listed(list.top_level()) == "1 BIKE"
}

test "page lines add nothing to the totals, and raise no question" {
  (report, totals) = each(
    ("BIKE 1\n.SEAT 1\nPage 1 of 1", "1 SEAT"),
    ("BIKE 1\n.FRAME 1\nPAGE 1/2\n.SEAT 1\nSheet 2 of 2  Acme Cycles", "1 FRAME, 1 SEAT"),
    ("A 1\n.W 1\n..S 3\n.K 1\n..W 1\nPage 2\nsee above", "6 S"),
  )
  expect listed(read_report(report, none).totals()) == totals
}

test "page lines are skipped in a numbered report" {
  report = "Page 1\n0 BIKE 1\n1 WHEEL 2\n     Page 2\n2 RIM 1"
  expect listed(read_report(report, :per_parent).totals()) == "2 RIM"
}

test "a page line counts in line numbers" {
  expect read_report("A 1\n.B 1\nPage 2\n..A 1 see above", none) fails Problem {
    kind: :contains_itself,
    lines: [1, 2, 4],
    ..,
  }
}

test "a top-level part called Page survives every way of writing it" {
  list = read_report("\"Page\" 2\n.CLIP 3", :per_parent)
  expect listed(list.totals()) == "6 CLIP"

  report = list.write(each_style())
  read_back = read_report(report, none)
  expect listed(read_back.top_level()) == "2 Page"
  expect listed(read_back.parts()[0].components) == "3 CLIP"
}

test "Page and Sheet are part numbers on any other line" {
  list = read_report("BOOK 1\n.Page 40\nSHEET 2 Steel", none)
  expect listed(list.totals()) == "40 Page, 2 SHEET"
  expect list.write(in_totals) == "Quantities: total\nBOOK  1\n.Page  40\nSHEET  2  Steel\n"
}

test "a part is quoted if its line would be a page line once it's rewritten" {
  (line, rewritten) = each(
    ("Page 2.0", `"Page"  2`),
    (`"page" 2/6`, `"page"  1/3`),
    ("Sheet 2.0 of 3 mm steel", `"Sheet"  2  of 3 mm steel`),
  )
  expect read_report(line, none).write(in_totals) == "Quantities: total\n{rewritten}\n"
}

test "any other unindented word and number is a top-level part" {
  expect listed(read_report("A 1\nRev 3\n.B 1", :per_parent).top_level()) == "1 A, 3 Rev"
}

test "a page may end with a form feed and no line end" {
  report = each(
    "BIKE 1\n.FRAME 1\u{c}.SEAT 1",
    "BIKE 1\n.FRAME 1\nPage 1\u{c}.SEAT 1",
    "BIKE 1\n.FRAME 1\u{c}Part Qty\u{c}.SEAT 1\u{c}",
    "FRAME 1\n  \u{c}SEAT 1",
  )
  expect listed(read_report(report, none).totals()) == "1 FRAME, 1 SEAT"
}

test "a break that may or may not end a row is refused, unless it's beside a line end" {
  mark = each("\u{b}", "\u{85}", "\u{2028}", "\u{2029}")
  expect read_report("BIKE 1\n.FRAME 1{mark}.SEAT 1", none) fails Problem {
    kind: :bad_line,
    lines: [2],
    ..,
  }

  report = "BIKE 1{mark}\n{mark}\n{mark}.FRAME 1 {mark}\u{c}.SEAT 1{mark}"
  expect listed(read_report(report, none).totals()) == "1 FRAME, 1 SEAT"
}

// A report as it would be on one long page.
data Document {
  sketch: Sketch,
  style: Style,
  seed: Int,
  flaws: Flaws,
  states_convention: Bool,
  wraps_see_above: Bool,
  has_margin: Bool,
}

fn Document.rows(self) -> List<Text> {
  lines = with_flaws(@sketch.product().untidy_lines(@style.convention, @seed), @flaws)
  var text = printed(lines, @style)
  if @wraps_see_above { text = text.replace("  see above", "\nsee above") }
  if @states_convention {
    text = "Quantities: {if @style.convention is :total { "total" } else { "per parent" }}\n{text}"
  }

  text.lines().map(row => if @has_margin { "  {row}" } else { "{row}" })
}

type PageForm = page | page_with_slash | sheet

table Digits | written: Str {
  one        | "1"
  two        | "2"
  zero       | "0"
  padded     | "007"
  beyond_int | "99999999999999999999"
}

table Gap  | written: Str {
  space    | " "
  spaces   | "   "
  tab      | "\t"
  no_break | "\u{a0}"
}

table Remark  | written: Str {
  nothing     | ""
  page_count  | "of 3"
  supplier    | "Acme Cycles, Köln"
  reference   | "see above"
  like_a_part | ".P1 2"
}

// The bits of `capitals` say which letters are in upper case.
data PageLine {
  form: PageForm,
  n: Digits,
  m: Digits,
  capitals: u8,
  indent: Gap?,
  gap: Gap,
  remark: Remark,
}

fn PageLine.printed(self) -> Text {
  words = match @form {
    :page => "page {@n.written}"
    :page_with_slash => "page {@n.written}/{@m.written}"
    :sheet => "sheet {@n.written} of {@m.written}"
  }

  letters = List.filled_by(words.size, at => {
    letter = words[at..at + 1]
    if (@capitals >> (at % 8)) & 1 == 1 { letter.upper_ascii() } else { "{letter}" }
  })

  line = "{letters.join("")} {@remark.written}".trim_end().replace(" ", @gap.written)
  "{@indent?.written else ""}{line}"
}

// A page may have a page line, may begin with a form feed, and may end with one in place of its
// last line end.
type PageMark = line(PageLine) | form_feed(Gap?) | last_line

data PageBreak { place: u8, mark: PageMark }

// `is_row` says whether the line is one of the document's rows.
data PrintedLine { text: Text, is_row: Bool, ending: Text = "\n" }

// `line_of_row` has the number of the line that an editor shows each row on.
data Printout { text: Text = "", line_of_row: List<Int> = [] }

fn paginated(rows: [Text], breaks: [PageBreak]) -> Printout {
  var lines = rows.map(text => PrintedLine { text, is_row: true })
  for page_break in breaks {
    match page_break.mark {
      :line(page_line) => {
        at = page_break.place % (lines.size + 1)
        lines.insert(at, PrintedLine { text: page_line.printed(), is_row: false })
      }
      :form_feed(gap) => {
        lines[page_break.place % lines.size].text.insert(0, "{gap?.written else ""}\u{c}")
      }
      :last_line => lines[page_break.place % lines.size].ending = "\u{c}"
    }
  }

  var printout = Printout {}, number = 1
  for line in lines {
    if line.is_row { printout.line_of_row.push(number) }
    printout.text.add(line.text + line.ending)
    if line.ending == "\n" { number += 1 }
  }

  printout
}

test "wherever the pages break, the answer is the same" (
  document: Document,
  breaks: List<PageBreak>,
  chosen: Convention?,
) {
  rows = document.rows()
  printout = paginated(rows, breaks)
  expect findings(() => read_report(printout.text, chosen), line => line)
    == findings(() => read_report(rows.join("\n"), chosen), line => printout.line_of_row[line - 1])
}

test "wherever the pages break, a sound report has its product's totals" (
  document: Document,
  breaks: List<PageBreak>,
) {
  printout = paginated(Document { ..document, flaws: [] }.rows(), breaks)
  chosen = if document.states_convention { none } else { some(document.style.convention) }
  expect listed(read_report(printout.text, chosen).totals()) == document.sketch.product().totals()
}

// These are all that Unicode has.
table LineBreak       | written: Str {
  line_feed           | "\n"
  carriage_return     | "\r"
  both                | "\r\n"
  vertical_tab        | "\u{b}"
  form_feed           | "\u{c}"
  next_line           | "\u{85}"
  line_separator      | "\u{2028}"
  paragraph_separator | "\u{2029}"
}

// A row is never taken for more of the row before it, nor the rest of a description for a row.
test "whatever breaks its lines, a report has its product's totals or is refused" (
  sketch: Sketch,
  style: Style,
  at: u8,
  mark: LineBreak,
  is_in_description: Bool,
) {
  product = sketch.product()
  var rows = printed(product.lines(style), style).lines().map(row => "{row}\n")
  ends_row = mark is :line_feed | :carriage_return | :both | :form_feed
  row = at % rows.size
  rest = if is_in_description and not ends_row {
    "  Hex{mark.written}M6 20 mm\n"
  } else {
    mark.written
  }

  rows[row] = rows[row].trim_end() + rest

  list = read_report(rows.join(""), style.convention) catch problem {
    expect not ends_row and problem.kind is :bad_line and problem.lines == [row + 1]
    return
  }

  expect listed(list.totals()) == product.totals()
}

test "a part that looks like a page line is kept, however it's marked and rewritten" (
  page_line: PageLine,
  to: Style,
) {
  plain = page_line.printed().replace("\t", " ").replace("\u{a0}", " ")
  words = plain.words().list()

  // An assembly can't have a quantity of 0, or both contents and "see above".
  if words[1].split('/').has("0") or page_line.remark is :reference { return }

  number = words[0]
  rest = words[1..].join(" ")
  report = each(
    "\"{number}\" {rest}\n.CLIP 3",
    ".{number} {rest}\n..CLIP 3",
    "0 {number} {rest}\n1 CLIP 3",
  )
  list = read_report(report, :per_parent)
  expect list.top_level().map(item => item.number) == ["{number}"]

  read_back = read_report(list.write(options_for(to)), none)
  expect read_back.top_level() == list.top_level() and summary(read_back) == summary(list)
}
