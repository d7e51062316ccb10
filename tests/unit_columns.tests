// A column of units has to be read, or else refused, so that metres aren't added to centimetres.
// Tables come first, then plain reports, and then a test of both.

import ../parts { ColumnNames, Problem, TableOptions, read_report, read_table }
import ./helpers { listed, nesting, table_outcome }

test "a unit column is found under any of its usual names" {
  name = each("Unit of Measure", "Units", "u/m", "UM")
  expect table_outcome("Level,Part,Qty,{name}\n0,A,1,EA\n1,H,2,m\n1,K,1,EA\n2,H,50,cm")
    == "conflict [3, 5]"
}

test "the caller has to say which of two columns has the units" {
  report = "Level,Part,Qty,UOM,Units\n0,H,2,m,ea\n0,H,50,cm,ea"
  expect table_outcome(report, chosen: :per_parent) == "bad_line [1]"

  (unit, expected) = each(("Units", "52 H"), ("UOM", "conflict [2, 3]"))
  expect table_outcome(report, TableOptions { names: ColumnNames { unit } }, :per_parent)
    == expected
}

fn screws(one: Str, other: Str) -> Text {
  "Level,Part,Qty,Description,UOM\n0,A,1,,\n1,S,4,M3 x 10,{one}\n1,K,1,,\n2,S,2,Screw,{other}"
}

test "a unit cell is the row's unit, whatever its description says" {
  (one, other) = each(
    ("ea", "PCS"),
    ("BOX", "box"),
    ("STÜCK", "Stück"),
    ("box  of 10", "Box of\u{a0}10"),
    ("pcs.", "(each)."),
    ("M²", "[m2.]"),
    ("BOX", ""),
    ("", "m³"),
  )
  expect table_outcome(screws(one, other)) == "6 S"
}

test "quantities in two different units are never added" {
  (one, other) = each(
    ("M", "CM"),
    ("BOX", "ea"),
    ("BOX", "ROLL"),
    ("box of 10", "box of 100"),
    ("m", "m roll"),
    ("kg (dry)", "kg (wet)"),
    ("", "BOX"),
    ("\"\n\"", "ea"),
  )
  last = if one.has('\n') { 6 } else { 5 }
  expect table_outcome(screws(one, other)) == "conflict [3, {last}]"
}

test "a row that says \"see above\" has its unit too" {
  expect table_outcome("Level,Part,Qty,Unit,Description\n0,S,1,BOX,\n0,S,1,ROLL,see above")
    == "conflict [2, 3]"
}

test "a plain report is refused if its units would be missed" {
  report = screws("ea", "PCS").replace(",", "\t")
  expect read_report(report, none) fails Problem { kind: :bad_line, lines: [1], .. }
}

test "a heading whose units would be missed is refused" {
  heading = each("Part Qty Description Unit", "Part Qty Description UNIT of measure")
  expect read_report(
    "{heading}\nA 1\n.H 2 Hose m\n.K 1\n..H 50 Hose cm",
    :per_parent,
  ) fails Problem { kind: :bad_line, lines: [1], .. }
}

test "Units, U/M and UM are headings of units too" {
  name = each("U/M", "Units", "UM")
  expect read_report(
    "Part Qty Description {name}\nA 1\n.H 2 Hose m\n.K 1\n..H 50 Hose cm",
    :per_parent,
  ) fails Problem { kind: :bad_line, lines: [1], .. }

  report = "Part Qty {name} Description\nA 1\n.H 2 m Hose"
  expect listed(read_report(report, :per_parent).totals()) == "2 H"
}

test "a unit price isn't taken for a column of units" {
  heading = each("Part Qty Unit Description Unit Price", "Part Qty Description unit cost")
  expect listed(read_report("{heading}\nA 1\n.H 2 m Hose 4.50", :per_parent).totals()) == "2 H"
}

test "a heading may have UOM straight after the quantity, and nowhere else" {
  sound = each("Level Part Qty UOM Description", "Part No. Quantity uom.")
  expect nesting("{sound}\n0 A 1\n{sound}\n1 B 2") == "A, B in A"

  heading = each(
    "Level\tPart\tQty\tDescription\tUOM",
    "Part No. Qty Description uom. Cost",
    "Level Part Qty UOM Description UOM",
    "Level Part Qty Stock Qty UOM",
    "Level Part UOM Qty",
    "UOM Level Part Qty",
  )
  expect nesting("{heading}\n0 A 1").starts_with("bad_line: line 1: put UOM straight after")
  expect nesting("0 A 1\n{heading}\n1 B 2").starts_with("bad_line: line 2: put UOM straight after")
}

test "UOM is an ordinary word on a line that isn't a heading" {
  expect nesting("UOM 1\nPart 2 Qty per UOM\n# Part Qty Description UOM") == "UOM, Part"
}

test "a heading may have Unit straight after the quantity, or before Price or Cost" {
  sound = each(
    "Level Part Qty Unit Description",
    "Part No. Quantity UNIT. of measure",
    "Part Qty Unit Price Description",
    "Part Qty UOM Description Unit. COST. Unit Price",
  )
  expect nesting("{sound}\n0 A 1\n{sound}\n1 B 2") == "A, B in A"
}

test "a heading may have Unit nowhere else" {
  heading = each(
    "Level\tPart\tQty\tDescription\tUnit",
    "Part No. Qty Description unit. Weight",
    "Part Qty Unit Description Unit",
    "Part Qty UOM Unit",
    "Part Qty Description Price Unit",
    "Part Qty Description Unit Unit Price",
    "Part Qty Unit Price Unit",
    "Level Part Unit Qty",
    "Unit Level Part Qty",
  )
  expect nesting("{heading}\n0 A 1").starts_with("bad_line: line 1: put Unit straight after")
  expect nesting("0 A 1\n{heading}\n1 B 2").starts_with("bad_line: line 2: put Unit straight after")
}

test "Units, U/M and UM follow the rule for UOM" {
  name = each("Units", "U/M", "UM")
  heading = each("Part Qty Description {name} Price", "{name.lower_ascii()}. Part Qty")
  expect nesting("{heading}\nA 1").starts_with("bad_line: line 1: put {name} straight after")
  expect nesting("{name} 1\nPart 2 Qty per {name}") == "{name}, Part"
}

test "Price or Cost doesn't excuse UOM, or a column that comes before the quantity" {
  heading = each("Part Qty Description UOM Price", "Part Unit Cost Qty", "Unit Price Part Qty")
  expect nesting("{heading}\n0 A 1").starts_with("bad_line: line 1: ")
}

test "Unit is an ordinary word on a line that isn't a heading" {
  expect nesting("Unit 1 Part Qty\nPart 2 Qty per unit\n# Part Qty Description Unit")
    == "Unit, Part"
}

// A table with these columns, in which H is 2 m in one assembly and 50 of `unit` in another.
fn hoses(columns: [Text], unit: Str, separator: Str) -> Text {
  var lines: List<Text> = [columns.join(separator)]
  for (level, part, quantity, measure) in [
    ("0", "A", "1", "ea"),
    ("1", "H", "2", "m"),
    ("1", "K", "1", "ea"),
    ("2", "H", "50", unit),
  ] {
    cells = columns.map(column => match column {
      "Level" => "{level}"
      "Part" => "{part}"
      "Qty" => "{quantity}"
      "Description" => "Hose"
      "Price" => "$4"
      else => "{measure}"
    })

    lines.push(cells.join(separator))
  }

  lines.join("\n")
}

test "whatever a unit column's usual name and place, its units are read or it's refused" {
  name = each("Unit", "UOM", "Unit of Measure", "Units", "U/M", "UM")
  spelled = "{each("{name}", name.lower_ascii(), name.upper_ascii())}{each("", ".")}"
  var columns: List<Text> = ["Level", "Part", "Qty", "Description", "Price"]
  at = each(0..=5)
  columns.insert(at, spelled)

  expect read_table(hoses(columns, "m", ","), TableOptions {}, none).totals()[0].amount.text == "52"
  expect read_table(hoses(columns, "cm", ","), TableOptions {}, none) fails Problem {
    kind: :conflict,
    lines: [3, 5],
    ..,
  }

  // In a plain heading, Unit and then Price is one column, of money.
  if name == "Unit" and at == 4 { return }

  if at == 3 {
    expect read_report(hoses(columns, "m", "  "), none).totals()[0].amount.text == "52"
    expect read_report(hoses(columns, "cm", "  "), none) fails Problem { kind: :conflict, .. }
  } else {
    expect read_report(hoses(columns, "cm", "  "), none) fails Problem {
      kind: :bad_line,
      lines: [1],
      ..,
    }
  }
}
