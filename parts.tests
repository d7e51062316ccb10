import ./tests/helpers { abbreviated, each_style, in_totals, listed }

const bicycle = """
  Level  Part    Qty   Description
  0      BIKE    1     Touring bicycle
  1      WHEEL   2     Road wheel
  2      SPOKE   36
  2      TAPE    1.9   m Rim tape
  1      SPARES  1
  2      WHEEL   1
  3      SPOKE   36
  3      TAPE    1.9
  2      "M5 NUT" 4
  1      TRAILER 1
  2      WHEEL   2     see above
  """

test "a report is read into shared assemblies and totals" {
  list = read_report(bicycle, none)
  expect list.convention() == :per_parent
  expect listed(list.top_level()) == "1 BIKE"
  expect listed(list.totals()) == "4 M5 NUT, 180 SPOKE, 9.5 TAPE"

  parts = list.parts()
  expect parts.map(part => part.number)
    == ["BIKE", "WHEEL", "SPOKE", "TAPE", "SPARES", "M5 NUT", "TRAILER"]
  expect parts[1].description == "Road wheel" and parts[1].line == 3
  expect listed(parts[1].components) == "36 SPOKE, 1.9 TAPE"
}

fn amount(quantity: Str) -> Amount { read_report("X {quantity}", none).totals()[0].amount }

test "an amount has a fraction only if that's exact" {
  expect amount("1.50").fraction == Fraction { numerator: 3, denominator: 2 }
  expect amount("9223372036854775807").fraction?.numerator == Int.max_value()

  text = each("9223372036854775808", "0.0000000000000000001")
  expect amount(text) == Amount { text, fraction: none }
}

test "a report that states its convention needs no choice, and can't be overruled" {
  report = "# Rev B\nQUANTITIES:  Total\nWHEEL 2\n.SPOKE 36"
  expect listed(read_report(report, each(none, some(Convention.total))).totals()) == "36 SPOKE"
  expect read_report(report, :per_parent) fails Problem { kind: :wrong_convention, lines: [2], .. }
}

test "a stated convention is still tested against the repeats" {
  expect read_report("Quantities: total\nW 2\n.X 6\nW 3\n.X 6", none) fails Problem {
    kind: :wrong_convention,
    lines: [2, 3, 4, 5],
    ..,
  }
}

test "a convention can only be stated once, before the parts" {
  report = each("A 1\nQuantities: total\nB 1", "Quantities: per parent\nQuantities: total\nB 1")
  expect read_report(report, none) fails Problem { kind: :bad_line, lines: [2], .. }
}

test "an abbreviated report lists each assembly once" {
  expect read_report(bicycle, none).write(abbreviated) == """
    Quantities: per parent
    BIKE  1  Touring bicycle
    .WHEEL  2  Road wheel
    ..SPOKE  36
    ..TAPE  1.9  m Rim tape
    .SPARES  1
    ..WHEEL  1  see above
    .."M5 NUT"  4
    .TRAILER  1
    ..WHEEL  2  see above

    """
}

test "an expanded report lists an assembly at every use" {
  list = read_report("A 2\n.W 3\n..X 0.5\n.B 5\n..W 1 see above", :per_parent)
  expect list.write(WriteOptions { ..in_totals, levels: :numbers })
    == "Quantities: total\n0  A  2\n1  W  6\n2  X  3\n1  B  10\n2  W  10\n3  X  5\n"
}

test "a part number that could be misread is quoted" {
  number = each(`"0"`, `"10"`, `".5IN"`, `"#"`, `"see above"`, `"""A"""`, `" A "`, `"-"`)
  report = "Quantities: total\n{number}  1\n"
  expect read_report(report, none).write(in_totals) == report
}

test "a report may be exactly max_bytes long, and no longer" {
  list = read_report("X 1", none)
  exact = WriteOptions { ..in_totals, max_bytes: 23 }
  expect list.write(exact) == "Quantities: total\nX  1\n"
  expect list.write(WriteOptions { ..exact, max_bytes: 22 }) fails Problem { kind: :too_large, .. }
}

test "the check on a rewritten report rejects other totals, and text that needs a choice" {
  list = read_report("W 2\n.X 6", :per_parent)
  expect list.has_same_totals_as("X 12")
  expect not list.has_same_totals_as(each("X 6", "Y 12", "X 12\nY 1", "W 2\n.X 6", ""))
}

test "that check lets a total of 0 be missing if zeros are left out, and nothing else" {
  list = read_report("W 1\n.X 6\n.Y 0", none)
  expect not list.has_same_totals_as("X 6")
  expect list.has_same_totals_as(each("X 6", "X 6\nY 0"), omits_zeros: true)

  wrong = each("X 5", "X 0", "Y 0", "X 6\nY 1", "X 6\nW 1", "")
  expect not list.has_same_totals_as(wrong, omits_zeros: true)
}

test "\"see above\" counts, whatever punctuation touches it" {
  remark = each("Road wheel(see above)", "Road wheel,see above", "\{see above}", "“see above”")
  expect listed(read_report("W 1\n.X 2\nK 1\n.W 1 {remark}", none).totals()) == "4 X"
  expect read_report("K 1\n.W 1 {remark}", none) fails Problem { kind: :undefined, lines: [2], .. }
}

test "a quantity that has a space in it is refused" {
  line = each(
    ".SPOKE 1 500",
    ".SPOKE 1\u{a0}500",
    ".SPOKE 1\u{202f}500",
    ".SPOKE\t1 500",
    ".TAPE 1 1/2 m",
  )
  expect read_report("A 1\n{line}", none) fails Problem { kind: :bad_line, lines: [2], .. }
}

test "a part number that ends in a number needs its quotes" {
  line = each(".DIN 933\t4", ".DIN 933 4 Hex bolt")
  expect read_report("A 1\n{line}", none) fails Problem { kind: :bad_line, lines: [2], .. }
  expect listed(read_report("A 1\n.\"DIN 933\"\t4", none).totals()) == "4 DIN 933"
}

test "a description that begins with a number needs wide gaps, and survives rewriting" {
  expect read_report("0 A 1\n1 BOLT 4 12 mm", none) fails Problem {
    kind: :bad_line,
    lines: [2],
    ..,
  }

  expect listed(read_report("0 A 1\n1 BOLT 4 12mm", none).totals()) == "4 BOLT"

  list = read_report("0 A 1\n1 BOLT{each("  ", "\t")}4{each("  ", "\t")}12 mm", none)
  expect listed(list.totals()) == "4 BOLT" and list.parts()[1].description == "12 mm"

  report = list.write(each_style())
  read_back = read_report(report, none)
  expect listed(read_back.totals()) == "4 BOLT" and read_back.parts()[1].description == "12 mm"
}

fn wires(one: Str, other: Str) -> PartsList {
  read_report("A 1\n.WIRE 2 {one}\n.K 1\n..WIRE 3 {other}", none)
}

test "a unit that's spelled out isn't added to another unit" {
  expect read_report("A 1\n.WIRE 2 metres\n.K 1\n..WIRE 50 cm", none) fails Problem {
    kind: :conflict,
    lines: [2, 4],
    ..,
  }

  (one, other) = each(("lbs", "kg"), ("Inches, red", "(feet)"), ("km", "m"))
  expect wires(one, other) fails Problem { kind: :conflict, lines: [2, 4], .. }
}

test "spellings of one unit add up" {
  (one, other) = each(("Meters", "m"), ("pounds", "lbs"), ("pieces", "ea"))
  expect listed(wires(one, other).totals()) == "5 WIRE"
}

test "a description that only looks like a unit is taken for one, unless pcs comes first" {
  description = each("M3 x 10", "Foot, rubber")
  expect read_report("A 1\n.S 4 {description}\n.K 1\n..S 2 pcs", none) fails Problem {
    kind: :conflict,
    lines: [2, 4],
    ..,
  }

  expect listed(read_report("A 1\n.S 4 pcs {description}\n.K 1\n..S 2 pcs", none).totals()) == "6 S"
}
