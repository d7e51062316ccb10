// Suppliers keep lines that have a quantity of 0, and a planner may have them left out.

import ../parts { PartsList, Problem, TableOptions, WriteOptions, read_report, read_table }
import ./helpers { abbreviated, each_style, listed, options_for }
import ./product { Sketch, Style, printed, without_zeros }

const no_zeros = WriteOptions { ..abbreviated, omits_zeros: true }

fn list_of(report: Str) -> PartsList { read_report(report, :per_parent) }

test "zeros are left out only if that's asked for, and the list keeps them" {
  list = list_of(
    "BIKE 1\n.FRAME 1 Steel frame\n.BELL 0 Not fitted\n.WHEEL 2\n..SPOKE 36\n..REFLECTOR 0.00"
  )
  expect list.write(no_zeros)
    == "Quantities: per parent\nBIKE  1\n.FRAME  1  Steel frame\n.WHEEL  2\n..SPOKE  36\n"
  expect listed(list.totals()) == "0 BELL, 1 FRAME, 0 REFLECTOR, 72 SPOKE"
  expect list.parts()[0].components.map(item => item.number) == ["FRAME", "BELL", "WHEEL"]
  expect list.write(abbreviated) == """
    Quantities: per parent
    BIKE  1
    .FRAME  1  Steel frame
    .BELL  0  Not fitted
    .WHEEL  2
    ..SPOKE  36
    ..REFLECTOR  0

    """
}

test "a part that's 0 in one assembly is written where another needs some" {
  list = list_of("BIKE 1\n.WHEEL 2\n..CAP 0\n..SPOKE 36\n.KIT 1\n..WHEEL 1 see above\n..CAP 3")
  expect list.write(no_zeros) == """
    Quantities: per parent
    BIKE  1
    .WHEEL  2
    ..SPOKE  36
    .KIT  1
    ..WHEEL  1  see above
    ..CAP  3

    """

  expanded = WriteOptions { ..no_zeros, form: :expanded, convention: :total, levels: :numbers }
  expect list.write(expanded) == """
    Quantities: total
    0  BIKE  1
    1  WHEEL  2
    2  SPOKE  72
    1  KIT  1
    2  WHEEL  1
    3  SPOKE  36
    2  CAP  3

    """
}

test "a line that's left out gives its description to the part, and to no other line" {
  list = list_of("X 0 m Hose\nA 1\n.X 2")
  expect list.write(no_zeros) == "Quantities: per parent\nA  1\n.X  2\n"
  expect list.parts()[0].description == "m Hose"
}

test "a part's lines are added up first, and max_bytes counts only what's written" {
  list = list_of("A 1\n.B 0\n.C 0.001\n.B 2\n.D 0")
  expect list.write(WriteOptions { ..no_zeros, max_bytes: 44 })
    == "Quantities: per parent\nA  1\n.B  2\n.C  0.001\n"

  (options, max_bytes) = each((no_zeros, 43), (abbreviated, 44))
  expect list.write(WriteOptions { ..options, max_bytes }) fails Problem { kind: :too_large, .. }
}

test "a table's zeros are left out, at the top level too" {
  report = "Level,Part,Qty,UOM\n0,DRAWING,0,\n0,PUMP,1,EA\n1,HOSE,0,M\n1,SEAL,2,EA"
  expect read_table(report, TableOptions {}, :per_parent).write(no_zeros)
    == "Quantities: per parent\nPUMP  1  EA\n.SEAL  2  EA\n"
}

test "an assembly that has only zeros keeps them, so that it isn't ordered as a basic part" {
  list = list_of("A 1\n.X 0\n.KIT 2\n..X 0\n..Y 0\n.B 1\n..KIT 1 see above\n..Y 0\n..Z 3")
  expect list.write(no_zeros) == """
    Quantities: per parent
    A  1
    .KIT  2
    ..X  0
    ..Y  0
    .B  1
    ..KIT  1  see above
    ..Z  3

    """

  report = list.write(WriteOptions { ..each_style(), omits_zeros: true })
  expect listed(read_report(report, none).totals()) == "0 X, 0 Y, 3 Z"
}

test "a list that has only zeros keeps them, so that it reads back" {
  expect list_of("X 0\nY 0").write(no_zeros) == "Quantities: per parent\nX  0\nY  0\n"
  expect list_of("X 0\nA 1\n.Y 0").write(no_zeros) == "Quantities: per parent\nA  1\n.Y  0\n"
}

fn above_zero(totals: Str) -> List<Str> {
  totals.split_text(", ").filter(total => not total.starts_with("0 "))
}

test "a report without zeros is the whole one with those lines struck out, and needs as much" (
  sketch: Sketch,
  masks: [u8; 7],
  from: Style,
  to: Style,
) {
  product = sketch.product().with_zeros(masks)
  list = read_report(printed(product.lines(from), from), from.convention)
  expect list.write(options_for(to)).cut('\n').1 == printed(product.lines(to), to)

  options = WriteOptions { ..options_for(to), omits_zeros: true }
  report = list.write(options)
  expect report.cut('\n').1 == printed(without_zeros(product.lines(to)), to)
  expect list.write(WriteOptions { ..options, max_bytes: report.size }) == report

  expect above_zero(listed(read_report(report, none).totals())) == above_zero(product.totals())
}
