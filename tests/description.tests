// Planners order from the words on a rewritten line, so those have to be the line's own.

import ../parts { WriteOptions, read_report }

const abbreviated = WriteOptions {
  form: :abbreviated,
  convention: :per_parent,
  levels: :dots,
  max_bytes: 1_000_000,
}

const expanded = WriteOptions { ..abbreviated, form: :expanded }

test "a part's lines in two assemblies keep their own descriptions" {
  list = read_report(
    "A 1\n.TUBE 2 x 500 mm\n.H 2 kg\n.K 1\n..TUBE 3 x 800 mm\n..H 5 tonnes",
    :per_parent,
  )
  expect list.parts()[1].number == "TUBE" and list.parts()[1].description == "x 500 mm"
  expect list.write(abbreviated) == """
    Quantities: per parent
    A  1
    .TUBE  2  x 500 mm
    .H  2  kg
    .K  1
    ..TUBE  3  x 800 mm
    ..H  5  tonnes

    """
}

test "a row of 0 lends its words to no other, and only an assembly's line borrows any" {
  report = """
    BIKE 1
    .BELL 0 Deleted
    .WHEEL 2 Road wheel
    ..SPOKE 36 Steel
    .KIT 1
    ..BELL 0 Old
    ..BELL 2 Brass
    ..SPOKE 6
    ..WHEEL 1 see above
    """
  needed = """
    .WHEEL  2  Road wheel
    ..SPOKE  36  Steel
    .KIT  1
    ..BELL  2  Brass
    ..SPOKE  6
    ..WHEEL  1  Road wheel
    ...SPOKE  36  Steel

    """
  list = read_report(report, :per_parent)
  expect list.write(WriteOptions { ..expanded, omits_zeros: true })
    == "Quantities: per parent\nBIKE  1\n{needed}"
  expect list.write(expanded) == "Quantities: per parent\nBIKE  1\n.BELL  0  Deleted\n{needed}"
}
