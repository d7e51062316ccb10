import ./lines { lines_of }

// The heading's line and separator, then the columns of the level, part, quantity, description and
// unit, or else why it was refused.
fn found_with(report: [u8], names: ColumnNames) -> Text {
  lines = lines_of(report)
  heading = TableHeading.find(lines, names) catch problem {
    return "{problem.kind.name}: {problem}"
  }

  Columns { level, is_outline, part, quantity, description, unit } = take heading.columns
  optional = [description, unit].map(column => column.map(at => "{at}") else "-").join(" ")
  "line {lines[heading.start].number}, {heading.separator.name}, "
    + "{if is_outline { "outline" } else { "level" }} {level} {part} {quantity} {optional}"
}

fn found(report: Str) -> Text { found_with(report, ColumnNames {}) }

test found {
  "Level,Part,Qty"                                    => "line 1, comma, level 0 1 2 - -"
  "UOM;QUANTITY.;Cost, net;part no;lvl;Description"   => "line 1, semicolon, level 4 3 1 5 0"
  "Component\tItem No\tUnit\tUnit Price\t\tQty"       => "line 1, tab, outline 1 0 5 - 2"
  "Item,Item No.,Level,Part Number,Qty"               => "line 1, comma, level 2 3 4 - -"
  "Acme\nPart,Qty\n\u{c}Level,Part,Qty\nLvl;Part;Qty" => "line 3, comma, level 0 1 2 - -"
  "\"Unit\nprice\",Level,\"Part\nNumber\",Qty"        => "line 1, comma, level 1 2 3 - -"
}

test "a title's stray quote doesn't hide the heading if nothing closes it at the end of a cell" {
  title = each(`"Acme`, `"Acme" Cycles`, `Acme,"`, `a","b`)
  rest = each("", "\n0,A,1,26\" rim", ",\"Unit\nprice\"")
  expect found("{title}\nLevel,Part,Qty{rest}") == "line 2, comma, level 0 1 2 - -"
}

test "an inch mark that closes a title's open quote makes the heading part of that title" {
  below = "Level,Part,Qty\n0,A,1,26\""
  expect found("{each(`"Acme`, `Acme,"`, `a","b`)}\n{below}").starts_with("no_heading")

  // This title is badly quoted, but leaves no quote open.
  expect found("\"Acme\" Cycles\n{below}") == "line 2, comma, level 0 1 2 - -"
}

test "two columns for one purpose, bad quotes or bad text make a bad line" {
  expect found("Level,Part,Qty,Quantity")
    == "bad_line: line 1: Qty and Quantity could each be the quantity column"

  extra = each("Lvl", "Component", "Description,description", "Unit,UOM", `"Notes`, `"A" B`)
  expect found("Acme\nLevel,Part,Qty,{extra}\nLevel,Part,Qty").starts_with("bad_line: line 2:")
  expect found("Item,Part,Qty,Item No.").starts_with("bad_line: line 1:")
  expect found_with(concat(["\"Acme\nK", [0xf6], "ln\nLevel,Part,Qty"]), ColumnNames {})
    == "bad_line: line 2: the text isn't UTF-8"
}

test "a table with no heading is refused, with the names that were looked for" {
  report = each(
    "",
    "Level Part Qty",
    "Part,Qty,Qty",
    "Level,Parts,Qty",
    "Level,Part;Qty",
    "Lvl,Part,Qty..",
  )
  expect found(report)
    == "no_heading: the table has no heading with columns for "
      + "the level (Level, Lvl) or outline (Item, Item No.) "
      + "and the part (Part, Part No., Part Number, Component) and the quantity (Qty, Quantity)"

  expect found_with("Lvl,Part,Qty", ColumnNames { level: "Stufe", part: "Nr.", unit: "ME" })
    == "no_heading: the table has no heading with columns for "
      + "the level (Stufe) and the part (Nr.) and the quantity (Qty, Quantity) and the unit (ME)"
}

test "a supplier's own name replaces the usual ones, and has to be in the heading" {
  usual = "Level,Part,Qty,Description,Unit"
  (names, columns) = each(
    (ColumnNames { level: "Größe" }, "5 1 2 3 4"),
    (ColumnNames { outline: "Größe" }, "0 1 2 3 4"),
    (ColumnNames { part: "größe." }, "0 5 2 3 4"),
    (ColumnNames { quantity: " Größe " }, "0 1 5 3 4"),
    (ColumnNames { description: "Größe" }, "0 1 2 5 4"),
    (ColumnNames { unit: "Größe" }, "0 1 2 3 5"),
  )
  expect found_with("{usual},GRÖSSE", names) == "line 1, comma, level {columns}"
  expect found_with("{usual},Item", names).starts_with("no_heading")
}

test "a name that the caller gives loses its usual purpose" {
  expect found_with("Item No.,Item,Qty", ColumnNames { part: "Item" })
    == "line 1, comma, outline 0 1 2 - -"
  expect found_with("Item,Qty", ColumnNames { part: "Item" }).starts_with("no_heading")
  expect found_with("Level,Part,Qty", ColumnNames { outline: "Level" })
    == "line 1, comma, outline 0 1 2 - -"
}
