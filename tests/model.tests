// Makes up products, prints them as a supplier would, and compares what the library reads with the
// product itself.

import ../core/plain { parse_plain }
import ../parts { Convention, PartsList, WriteOptions, read_report }
import ./helpers { listed, options_for, summary }
import ./judge { Fault, judge }
import ./number { whole }
import ./product { Flaws, Line, Product, Sketch, Style, Use, printed, with_flaws }

fn listed_uses(uses: [Use]) -> Text { uses.map(use => "{use.quantity} P{use.part}").join(", ") }

fn expect_to_be(list: PartsList, product: Product) {
  expect listed(list.top_level()) == listed_uses(product.top_level)
  expect listed(list.totals()) == product.totals()
  for part in list.parts() {
    index = part.number[1..].to_int() else panic("a part is P and a digit")
    expect listed(part.components) == listed_uses(product.contents[index])
  }
}

// Expects the plain reader's answer, or a problem that it finds too, with just the same lines.
fn expect_verdict(lines: [Line], style: Style, chosen: Convention?) {
  verdict = judge(lines, chosen)
  list = read_report(printed(lines, style), chosen) catch problem {
    expect verdict.allows(Fault { kind: problem.kind, lines: problem.lines })
    return
  }

  :accepted(product, convention) = verdict else panic("it was accepted, but is {verdict}")
  expect list.convention() == convention
  expect list.parts().map(part => part.number) == product.contents.keys().map(part => "P{part}")
  expect_to_be(list, product)
  expect list.write(options_for(style)).cut('\n').1 == printed(product.lines(style), style)
}

test "a report is read as the product that it came from" (sketch: Sketch, style: Style) {
  product = sketch.product()
  lines = product.lines(style)
  report = printed(lines, style)
  expect_to_be(read_report(report, style.convention), product)
  expect_verdict(lines, style, none)
}

test "any style is rewritten as any other" (sketch: Sketch, from: Style, to: Style) {
  product = sketch.product()
  list = read_report(printed(product.lines(from), from), from.convention)
  report = list.write(options_for(to))
  expect report.cut('\n').1 == printed(product.lines(to), to)
  expect_to_be(read_report(report, none), product)
}

test "a mistyped quantity is judged as the model does" (sketch: Sketch, style: Style, at: u8) {
  var lines = sketch.product().lines(style)
  edit line = lines[at % lines.size]
  line.quantity = line.quantity.plus(whole(1))
  expect_verdict(lines, style, none)
}

test "putting the product inside any of its parts is caught" (
  sketch: Sketch,
  style: Style,
  at: u8,
) {
  var lines = sketch.product().lines(style)
  inside_product = lines[1..].find_where(line => line.level == 0) else (lines.size - 1)
  host = at % (1 + inside_product)

  // The host becomes an assembly, so a quantity of 0 would be a second problem.
  host_part = lines[host].part
  for edit line in lines {
    if line.part == host_part and line.quantity == whole(0) { line.quantity = whole(1) }
  }

  lines[host].says_see_above = false
  lines.insert(host + 1, Line {
    level: lines[host].level + 1,
    part: 0,
    quantity: whole(1),
    says_see_above: true,
  })

  expect_verdict(lines, style, none)
  _ = read_report(printed(lines, style), none) catch problem {
    expect problem.kind is :contains_itself
    expect [1, host + 1, host + 2].all(line => problem.lines.has(line))
    return
  }

  panic("it was accepted")
}

test "an untidy report has the totals of the product that it came from" (
  sketch: Sketch,
  from: Style,
  to: Style,
  seed: Int,
) {
  product = sketch.product()
  lines = product.untidy_lines(from.convention, seed)
  expect listed(read_report(printed(lines, from), from.convention).totals()) == product.totals()
  expect_verdict(lines, to, from.convention)
  expect_verdict(lines, to, none)
}

test "a flawed report gets the plain reader's answer, or its problem and lines" (
  sketch: Sketch,
  style: Style,
  seed: Int,
  flaws: Flaws,
  chosen: Convention?,
) {
  lines = sketch.product().untidy_lines(style.convention, seed)
  expect_verdict(with_flaws(lines, flaws), style, chosen)
}

// Tries every way to add up to `more` lines, each with a quantity of 1 or 2 or a "see above". Parts
// are numbered as they appear, since other numbers would give the same reports.
fn expect_verdicts_after(edit lines: List<Line>, more: Int) {
  expect_verdict(lines, Style { convention: :total, form: :abbreviated, levels: :dots }, none)
  if more <= 0 { return }

  deepest = lines[lines.size - 1].level + 1
  new_part = Set.of(lines.map(line => line.part)).size
  for level in 0..=deepest {
    for part in 0..=new_part {
      for (quantity, says_see_above) in [(whole(1), false), (whole(2), false), (whole(3), true)] {
        lines.push(Line { level, part, quantity, says_see_above })
        expect_verdicts_after(edit lines, more - 1)
        _ = lines.pop()
      }
    }
  }
}

test "every small report gets the plain reader's verdict" {
  set_time_limit(120s)
  (quantity, says_see_above) = each((whole(1), false), (whole(2), false), (whole(3), true))
  var lines: List<Line> = [Line { level: 0, part: 0, quantity, says_see_above }]
  expect_verdicts_after(edit lines, 3)
}

// The pieces that mean something to the reader, for lines that try its corners.
const pieces: List<Text> = [
  " ", "\t", ".", "\"", "0", "1", "2", "10", "1/3", "0.5", "A", "B", "é", "#", "-", "m", "cm",
  "see", "above", "see above", "Part", "Qty", "Quantities: total", "\r", "\n",
]

type Count = Int where 0 <= it <= 3
type Piece = Int where 0 <= it < 25
type Pieces = List<Piece> where it.size <= 4

data OddRow {
  is_inside: Bool,
  is_quoted: Bool,
  number: Pieces,
  quantity: Count,
  description: Pieces,
}

type OddRows = List<OddRow> where it.size <= 3

test "whatever can be read can be rewritten, and keeps its parts" (rows: OddRows, to: Style) {
  var report = "0 TOP 3\n"
  for row in rows {
    text = row.number.map(piece => pieces[piece]).join("")
    number = if row.is_quoted { "\"{text.replace("\"", "\"\"")}\"" } else { text }
    description = row.description.map(piece => pieces[piece]).join(" ")
    report.add("{if row.is_inside { 1 } else { 0 }} {number}  {row.quantity}  {description}\n")
  }

  list = read_report(report, :total) catch _ { return }
  rewritten = list.write(options_for(to))
  read_back = read_report(rewritten, none)
  expect read_back.write(options_for(to)) == rewritten

  // If a part has several rows, the one that gave its description may not be written, or not first.
  rows_of = parse_plain(report).rows.group_by(row => row.entry.number)
  repeated = rows_of.filter((_, its_rows) => its_rows.size > 1).keys()
  expect summary(read_back, undescribed: repeated) == summary(list, undescribed: repeated)

  shorter = list.write(WriteOptions { ..options_for(to), omits_zeros: true })
  expect read_report(shorter, none).totals().filter(item => item.amount.text != "0")
    == list.totals().filter(item => item.amount.text != "0")
}
