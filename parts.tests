const bicycle = """
  Level  Part    Qty   Description
  0      BIKE    1     Touring bicycle
  1      WHEEL   2     Road wheel
  2      SPOKE   36
  2      TAPE    1.9   m Rim tape
  1      SPARES  1
  2      WHEEL   1
  3      SPOKE   36
  3      TAPE    1.9
  2      "M5 NUT" 4
  1      TRAILER 1
  2      WHEEL   2     see above
  """

fn listed(items: [Item]) -> Text {
  items.map(each_item => "{each_item.amount.text} {each_item.number}").join(", ")
}

test "a report is read into shared assemblies and totals" {
  list = read_report(bicycle, none)
  expect list.convention() == :per_parent
  expect listed(list.top_level()) == "1 BIKE"
  expect listed(list.totals()) == "4 M5 NUT, 180 SPOKE, 9.5 TAPE"

  parts = list.parts()
  expect parts.map(part => part.number)
    == ["BIKE", "WHEEL", "SPOKE", "TAPE", "SPARES", "M5 NUT", "TRAILER"]
  expect parts[1].description == "Road wheel" and parts[1].line == 3
  expect listed(parts[1].components) == "36 SPOKE, 1.9 TAPE"
}

fn amount(quantity: Str) -> Amount { read_report("X {quantity}", none).totals()[0].amount }

test "an amount has a fraction only if that's exact" {
  expect amount("1.50").fraction == Fraction { numerator: 3, denominator: 2 }
  expect amount("9223372036854775807").fraction?.numerator == Int.max_value()

  text = each("9223372036854775808", "0.0000000000000000001")
  expect amount(text) == Amount { text, fraction: none }
}

test "a report that states its convention needs no choice, and can't be overruled" {
  report = "# Rev B\nQUANTITIES:  Total\nWHEEL 2\n.SPOKE 36"
  expect listed(read_report(report, each(none, some(Convention.total))).totals()) == "36 SPOKE"
  expect read_report(report, :per_parent) fails Problem { kind: :wrong_convention, lines: [2], .. }
}

test "a stated convention is still tested against the repeats" {
  expect read_report("Quantities: total\nW 2\n.X 6\nW 3\n.X 6", none) fails Problem {
    kind: :wrong_convention,
    lines: [2, 3, 4, 5],
    ..,
  }
}

test "a convention can only be stated once, before the parts" {
  report = each("A 1\nQuantities: total\nB 1", "Quantities: per parent\nQuantities: total\nB 1")
  expect read_report(report, none) fails Problem { kind: :bad_line, lines: [2], .. }
}
