// Makes up products, prints them as a supplier would, and compares what the library reads with the
// product itself.

import ../core/plain { parse_plain }
import ../parts { Convention, PartsList, WriteOptions, read_report }
import ./helpers { findings, listed, options_for }
import ./judge { Fault, judge }
import ./number { whole }
import ./product { Flaws, Line, Product, Sketch, Style, Use, printed, with_flaws }

fn listed_uses(uses: [Use]) -> Text { uses.map(use => "{use.quantity} P{use.part}").join(", ") }

fn expect_to_be(list: PartsList, product: Product) {
  expect listed(list.top_level()) == listed_uses(product.top_level)
  expect listed(list.totals()) == product.totals()
  for part in list.parts() {
    index = part.number[1..].to_int() else panic("a part is P and a digit")
    expect listed(part.components) == listed_uses(product.contents[index])
  }
}

// Expects the plain reader's answer, or a problem that it finds too, with just the same lines.
fn expect_verdict(lines: [Line], style: Style, chosen: Convention?) {
  verdict = judge(lines, chosen)
  list = read_report(printed(lines, style), chosen) catch problem {
    expect verdict.allows(Fault { kind: problem.kind, lines: problem.lines })
    return
  }

  :accepted(product, convention) = verdict else panic("it was accepted, but is {verdict}")
  expect list.convention() == convention
  expect list.parts().map(part => part.number) == product.contents.keys().map(part => "P{part}")
  expect_to_be(list, product)
  expect list.write(options_for(style)).cut('\n').1 == printed(product.lines(style), style)
}

test "a report is read as the product that it came from" (sketch: Sketch, style: Style) {
  product = sketch.product()
  lines = product.lines(style)
  report = printed(lines, style)
  expect_to_be(read_report(report, style.convention), product)
  expect_verdict(lines, style, none)
}

test "any style is rewritten as any other" (sketch: Sketch, from: Style, to: Style) {
  product = sketch.product()
  list = read_report(printed(product.lines(from), from), from.convention)
  report = list.write(options_for(to))
  expect report.cut('\n').1 == printed(product.lines(to), to)
  expect_to_be(read_report(report, none), product)
}

test "a mistyped quantity is judged as the model does" (sketch: Sketch, style: Style, at: u8) {
  var lines = sketch.product().lines(style)
  edit line = lines[at % lines.size]
  line.quantity = line.quantity.plus(whole(1))
  expect_verdict(lines, style, none)
}

test "putting the product inside any of its parts is caught" (
  sketch: Sketch,
  style: Style,
  at: u8,
) {
  var lines = sketch.product().lines(style)
  inside_product = lines[1..].find_where(line => line.level == 0) else (lines.size - 1)
  host = at % (1 + inside_product)

  // The host becomes an assembly, so a quantity of 0 would be a second problem.
  host_part = lines[host].part
  for edit line in lines {
    if line.part == host_part and line.quantity == whole(0) { line.quantity = whole(1) }
  }

  lines[host].says_see_above = false
  lines.insert(host + 1, Line {
    level: lines[host].level + 1,
    part: 0,
    quantity: whole(1),
    says_see_above: true,
  })

  expect_verdict(lines, style, none)
  _ = read_report(printed(lines, style), none) catch problem {
    expect problem.kind is :contains_itself
    expect [1, host + 1, host + 2].all(line => problem.lines.has(line))
    return
  }

  panic("it was accepted")
}

test "an untidy report has the totals of the product that it came from" (
  sketch: Sketch,
  from: Style,
  to: Style,
  seed: Int,
) {
  product = sketch.product()
  lines = product.untidy_lines(from.convention, seed)
  expect listed(read_report(printed(lines, from), from.convention).totals()) == product.totals()
  expect_verdict(lines, to, from.convention)
  expect_verdict(lines, to, none)
}

test "a flawed report gets the plain reader's answer, or its problem and lines" (
  sketch: Sketch,
  style: Style,
  seed: Int,
  flaws: Flaws,
  chosen: Convention?,
) {
  lines = sketch.product().untidy_lines(style.convention, seed)
  expect_verdict(with_flaws(lines, flaws), style, chosen)
}

// Tries every way to add up to `more` lines, each with a quantity of 1 or 2 or a "see above". Parts
// are numbered as they appear, since other numbers would give the same reports.
fn expect_verdicts_after(edit lines: List<Line>, more: Int) {
  expect_verdict(lines, Style { convention: :total, form: :abbreviated, levels: :dots }, none)
  if more <= 0 { return }

  deepest = lines[lines.size - 1].level + 1
  new_part = Set.of(lines.map(line => line.part)).size
  for level in 0..=deepest {
    for part in 0..=new_part {
      for (quantity, says_see_above) in [(whole(1), false), (whole(2), false), (whole(3), true)] {
        lines.push(Line { level, part, quantity, says_see_above })
        expect_verdicts_after(edit lines, more - 1)
        _ = lines.pop()
      }
    }
  }
}

test "every small report gets the plain reader's verdict" {
  set_time_limit(120s)
  (quantity, says_see_above) = each((whole(1), false), (whole(2), false), (whole(3), true))
  var lines: List<Line> = [Line { level: 0, part: 0, quantity, says_see_above }]
  expect_verdicts_after(edit lines, 3)
}

// The pieces that mean something to the reader, for lines that try its corners.
const pieces: List<Text> = [
  " ", "\t", ".", "\"", "0", "1", "2", "10", "1/3", "0.5", "A", "B", "é", "#", "-", "m", "cm",
  "see", "above", "see above", "Part", "Qty", "Quantities: total", "\r", "\n",
]

type Count = Int where 0 <= it <= 3
type Piece = Int where 0 <= it < 25
type Pieces = List<Piece> where it.size <= 4

data OddRow {
  is_inside: Bool,
  is_quoted: Bool,
  number: Pieces,
  quantity: Count,
  description: Pieces,
}

type OddRows = List<OddRow> where it.size <= 3

test "whatever can be read can be rewritten, and keeps its parts" (rows: OddRows, to: Style) {
  var report = "0 TOP 3\n"
  for row in rows {
    text = row.number.map(piece => pieces[piece]).join("")
    number = if row.is_quoted { "\"{text.replace("\"", "\"\"")}\"" } else { text }
    description = row.description.map(piece => pieces[piece]).join(" ")
    report.add("{if row.is_inside { 1 } else { 0 }} {number}  {row.quantity}  {description}\n")
  }

  list = read_report(report, :total) catch _ { return }
  rewritten = list.write(options_for(to))
  read_back = read_report(rewritten, none)
  expect read_back.write(options_for(to)) == rewritten

  // If a part has several rows, the one that gave its description may not be written, or not first.
  rows_of = parse_plain(report).rows.group_by(row => row.entry.number)
  repeated = rows_of.filter((_, its_rows) => its_rows.size > 1).keys()
  expect summary(read_back, undescribed: repeated) == summary(list, undescribed: repeated)

  shorter = list.write(WriteOptions { ..options_for(to), omits_zeros: true })
  expect read_report(shorter, none).totals().filter(item => item.amount.text != "0")
    == list.totals().filter(item => item.amount.text != "0")
}

fn summary(list: PartsList, undescribed: [Text] = []) -> List<(Text, Text, Text)> {
  list.parts()
    .map(part => {
      description: Text = if undescribed.has(part.number) { "" } else { part.description }
      (part.number, description, listed(part.components))
    })
    .sorted()
}

// A report as it would be on one long page.
data Document {
  sketch: Sketch,
  style: Style,
  seed: Int,
  flaws: Flaws,
  states_convention: Bool,
  wraps_see_above: Bool,
  has_margin: Bool,
}

fn Document.rows(self) -> List<Text> {
  lines = with_flaws(@sketch.product().untidy_lines(@style.convention, @seed), @flaws)
  var text = printed(lines, @style)
  if @wraps_see_above { text = text.replace("  see above", "\nsee above") }
  if @states_convention {
    text = "Quantities: {if @style.convention is :total { "total" } else { "per parent" }}\n{text}"
  }

  text.lines().map(row => if @has_margin { "  {row}" } else { "{row}" })
}

type PageForm = page | page_with_slash | sheet

table Digits | written: Str {
  one        | "1"
  two        | "2"
  zero       | "0"
  padded     | "007"
  beyond_int | "99999999999999999999"
}

table Gap  | written: Str {
  space    | " "
  spaces   | "   "
  tab      | "\t"
  no_break | "\u{a0}"
}

table Remark  | written: Str {
  nothing     | ""
  page_count  | "of 3"
  supplier    | "Acme Cycles, Köln"
  reference   | "see above"
  like_a_part | ".P1 2"
}

// The bits of `capitals` say which letters are in upper case.
data PageLine {
  form: PageForm,
  n: Digits,
  m: Digits,
  capitals: u8,
  indent: Gap?,
  gap: Gap,
  remark: Remark,
}

fn PageLine.printed(self) -> Text {
  words = match @form {
    :page => "page {@n.written}"
    :page_with_slash => "page {@n.written}/{@m.written}"
    :sheet => "sheet {@n.written} of {@m.written}"
  }

  letters = List.filled_by(words.size, at => {
    letter = words[at..at + 1]
    if (@capitals >> (at % 8)) & 1 == 1 { letter.upper_ascii() } else { "{letter}" }
  })

  line = "{letters.join("")} {@remark.written}".trim_end().replace(" ", @gap.written)
  "{@indent?.written else ""}{line}"
}

// A page may have a page line, may begin with a form feed, and may end with one in place of its
// last line end.
type PageMark = line(PageLine) | form_feed(Gap?) | last_line

data PageBreak { place: u8, mark: PageMark }

// `is_row` says whether the line is one of the document's rows.
data PrintedLine { text: Text, is_row: Bool, ending: Text = "\n" }

// `line_of_row` has the number of the line that an editor shows each row on.
data Printout { text: Text = "", line_of_row: List<Int> = [] }

fn paginated(rows: [Text], breaks: [PageBreak]) -> Printout {
  var lines = rows.map(text => PrintedLine { text, is_row: true })
  for page_break in breaks {
    match page_break.mark {
      :line(page_line) => {
        at = page_break.place % (lines.size + 1)
        lines.insert(at, PrintedLine { text: page_line.printed(), is_row: false })
      }
      :form_feed(gap) => {
        lines[page_break.place % lines.size].text.insert(0, "{gap?.written else ""}\u{c}")
      }
      :last_line => lines[page_break.place % lines.size].ending = "\u{c}"
    }
  }

  var printout = Printout {}, number = 1
  for line in lines {
    if line.is_row { printout.line_of_row.push(number) }
    printout.text.add(line.text + line.ending)
    if line.ending == "\n" { number += 1 }
  }

  printout
}

test "wherever the pages break, the answer is the same" (
  document: Document,
  breaks: List<PageBreak>,
  chosen: Convention?,
) {
  rows = document.rows()
  printout = paginated(rows, breaks)
  expect findings(() => read_report(printout.text, chosen), line => line)
    == findings(() => read_report(rows.join("\n"), chosen), line => printout.line_of_row[line - 1])
}

test "wherever the pages break, a sound report has its product's totals" (
  document: Document,
  breaks: List<PageBreak>,
) {
  printout = paginated(Document { ..document, flaws: [] }.rows(), breaks)
  chosen = if document.states_convention { none } else { some(document.style.convention) }
  expect listed(read_report(printout.text, chosen).totals()) == document.sketch.product().totals()
}

// These are all that Unicode has.
table LineBreak       | written: Str {
  line_feed           | "\n"
  carriage_return     | "\r"
  both                | "\r\n"
  vertical_tab        | "\u{b}"
  form_feed           | "\u{c}"
  next_line           | "\u{85}"
  line_separator      | "\u{2028}"
  paragraph_separator | "\u{2029}"
}

// A row is never taken for more of the row before it, nor the rest of a description for a row.
test "whatever breaks its lines, a report has its product's totals or is refused" (
  sketch: Sketch,
  style: Style,
  at: u8,
  mark: LineBreak,
  is_in_description: Bool,
) {
  product = sketch.product()
  var rows = printed(product.lines(style), style).lines().map(row => "{row}\n")
  ends_row = mark is :line_feed | :carriage_return | :both | :form_feed
  row = at % rows.size
  rest = if is_in_description and not ends_row {
    "  Hex{mark.written}M6 20 mm\n"
  } else {
    mark.written
  }

  rows[row] = rows[row].trim_end() + rest

  list = read_report(rows.join(""), style.convention) catch problem {
    expect not ends_row and problem.kind is :bad_line and problem.lines == [row + 1]
    return
  }

  expect listed(list.totals()) == product.totals()
}

test "a part that looks like a page line is kept, however it's marked and rewritten" (
  page_line: PageLine,
  to: Style,
) {
  plain = page_line.printed().replace("\t", " ").replace("\u{a0}", " ")
  words = plain.words().list()

  // An assembly can't have a quantity of 0, or both contents and "see above".
  if words[1].split('/').has("0") or page_line.remark is :reference { return }

  number = words[0]
  rest = words[1..].join(" ")
  report = each(
    "\"{number}\" {rest}\n.CLIP 3",
    ".{number} {rest}\n..CLIP 3",
    "0 {number} {rest}\n1 CLIP 3",
  )
  list = read_report(report, :per_parent)
  expect list.top_level().map(item => item.number) == ["{number}"]

  read_back = read_report(list.write(options_for(to)), none)
  expect read_back.top_level() == list.top_level() and summary(read_back) == summary(list)
}
