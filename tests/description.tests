// Planners order from the words on a rewritten line, so those have to be the line's own.

import random
import ../parts { TableOptions, WriteOptions, read_report, read_table }
import ./helpers { abbreviated, expanded, options_for }
import ./judge { judge }
import ./number { whole }
import ./product { Line, Product, Sketch, Style, printed, without_zeros }

test "a part's lines in two assemblies keep their own descriptions" {
  list = read_report(
    "A 1\n.TUBE 2 x 500 mm\n.H 2 kg\n.K 1\n..TUBE 3 x 800 mm\n..H 5 tonnes",
    :per_parent,
  )
  expect list.parts()[1].number == "TUBE" and list.parts()[1].description == "x 500 mm"
  expect list.write(abbreviated) == """
    Quantities: per parent
    A  1
    .TUBE  2  x 500 mm
    .H  2  kg
    .K  1
    ..TUBE  3  x 800 mm
    ..H  5  tonnes

    """
}

test "a row of 0 lends its words to no other, and only an assembly's line borrows any" {
  report = """
    BIKE 1
    .BELL 0 Deleted
    .WHEEL 2 Road wheel
    ..SPOKE 36 Steel
    .KIT 1
    ..BELL 0 Old
    ..BELL 2 Brass
    ..SPOKE 6
    ..WHEEL 1 see above
    """
  needed = """
    .WHEEL  2  Road wheel
    ..SPOKE  36  Steel
    .KIT  1
    ..BELL  2  Brass
    ..SPOKE  6
    ..WHEEL  1  Road wheel
    ...SPOKE  36  Steel

    """
  list = read_report(report, :per_parent)
  expect list.write(WriteOptions { ..expanded, omits_zeros: true })
    == "Quantities: per parent\nBIKE  1\n{needed}"
  expect list.write(expanded) == "Quantities: per parent\nBIKE  1\n.BELL  0  Deleted\n{needed}"
}

test "a row of 0 describes the part, but only describes a line whose rows are all 0" {
  report = "A 1\n.H 0 m Old\n.H 2 Hose\n.H 3 Red hose\n.K 1\n..H 0\n..H 0 Spare"
  list = read_report(report, :per_parent)
  expect list.write(abbreviated)
    == "Quantities: per parent\nA  1\n.H  5  Hose\n.K  1\n..H  0  Spare\n"
  expect list.parts()[1].number == "H" and list.parts()[1].description == "m Old"
}

test "lines whose unit cells are only punctuation aren't read back as two units" {
  (cell, part) = (each("()", ";", "[ ]"), each("H", "G"))
  rows = "0,A,1,,\n1,H,2,{cell},m\n1,K,1,,\n2,{part},50,{cell},cm"
  list = read_table("Level,Part,Qty,Unit,Description\n{rows}", TableOptions {}, :per_parent)
  last = if part == "H" { "\"{cell} cm\"" } else { "{cell} cm" }
  expect list.write(abbreviated)
    == "Quantities: per parent\nA  1\n.H  2  {cell} m\n.K  1\n..{part}  50  {last}\n"
}

test "of such lines, only those that differ from the first one's unit are in quotes" {
  rows = "0,A,1,,\n1,H,2,(),m\n1,K,1,,\n2,H,50,(),cm\n1,L,1,,\n2,H,3,(),metres"
  list = read_table("Level,Part,Qty,Unit,Description\n{rows}", TableOptions {}, :per_parent)
  expect list.write(abbreviated) == """
    Quantities: per parent
    A  1
    .H  2  () m
    .K  1
    ..H  50  "() cm"
    .L  1
    ..H  3  () metres

    """
}

// Gives some basic parts' rows a row of 0 beside them, and most rows words that no other has.
fn with_words(lines: [Line], product: Product, seed: Int) -> List<Line> {
  var rows = List<Line>(), rng = random.new(seed)
  for line in lines {
    rows.push(line)
    if product.contents[line.part].is_empty() and rng.chance(0.3) {
      rows.insert(rows.size - rng.below(2), Line { ..line, quantity: whole(0) })
    }
  }

  for at, edit row in rows {
    row.description = match rng.below(4) {
      0 => "kg row{at}"
      1 => "row{at}"
      else => ""
    }
  }

  rows
}

// The part that a line is directly inside.
fn assembly_of(lines: [Line], at: Int) -> Int? {
  lines[..at].last_where(above => above.level < lines[at].level)?.part
}

fn first_words(rows: [Line]) -> Text? {
  row = rows.first_where(each_row => each_row.description.starts_with("kg"))
    else rows.first_where(each_row => each_row.description != "")
  row?.description
}

// A line's words come from the rows that put its part in its assembly, leaving out rows of 0 unless
// all are 0. If those have none, only an assembly's line takes any from the part's other rows.
fn words_for(part: Int, assembly: Int?, rows: [Line], product: Product) -> Text {
  var own = List<Line>()
  for at, row in rows {
    if row.part == part and assembly_of(rows, at) == assembly { own.push(row) }
  }

  if own.any(row => row.quantity != whole(0)) { own.retain(row => row.quantity != whole(0)) }
  if first_words(own) is some(words) { return words }
  if product.contents[part].is_empty() { return "" }
  first_words(rows.filter(row => row.part == part)) else ""
}

test "every line is written with the words of its own rows, in any of its assembly's listings" (
  sketch: Sketch,
  from: Style,
  to: Style,
  seed: Int,
) {
  drawn = sketch.product()
  rows = with_words(drawn.untidy_lines(from.convention, seed), drawn, seed)
  :accepted(product, _) = judge(rows, from.convention) else panic("the rows are sound")

  var lines = product.lines(to)
  for at in 0..lines.size {
    if lines[at].says_see_above { continue }
    lines[at].description = words_for(lines[at].part, assembly_of(lines, at), rows, product)
  }

  list = read_report(printed(rows, from), from.convention)
  expect list.write(options_for(to)).cut('\n').1 == printed(lines, to)
  expect list.write(WriteOptions { ..options_for(to), omits_zeros: true }).cut('\n').1
    == printed(without_zeros(lines), to)

  for part in list.parts() {
    own = rows.filter(row => "P{row.part}" == part.number)
    expect part.description == (first_words(own) else "")
  }
}
