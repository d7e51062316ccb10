// Suppliers' tables, from end to end.

import ../parts { ColumnNames, PartsList, Problem, TableOptions, read_report, read_table }
import ./helpers { abbreviated, each_style, listed, table_outcome }

fn list_of(report: Str) -> PartsList { read_table(report, TableOptions {}, none) }

fn read_back(list: PartsList) -> PartsList { read_report(list.write(each_style()), none) }

const bicycle = """
  Acme Cycles,,,,,
  Item,Level,Part No.,Description,Qty,UOM
  ,0,BIKE,Touring bicycle,1,EA
  10,1,WHEEL,"Wheel, 26"" road",2,EA
  10,2,SPOKE,Spoke,72,EA
  20,1,KIT,,1,
  """

test "a table is read into assemblies, and rewritten as a plain report" {
  list = list_of("{bicycle}\n10,2,WHEEL,,1,\n10,3,SPOKE,,36,pcs")
  expect list.convention() == :total and listed(list.totals()) == "108 SPOKE"
  expect list.write(abbreviated) == """
    Quantities: per parent
    BIKE  1  EA Touring bicycle
    .WHEEL  2  EA Wheel, 26" road
    ..SPOKE  36  EA Spoke
    .KIT  1
    ..WHEEL  1  see above

    """
  expect table_outcome("{bicycle}\n10,2,WHEEL,See above,1,") == "must_choose [4, 5]"
}

test "a part number is its whole cell, wherever the pages break" {
  heading = "Part\tQty\tLevel\tDescription"
  var rows: List<Text> = [
    heading,
    "A\t1\t0\t",
    "DIN 933\t4\t1\t12 mm bolt",
    "Page 2\t2\t1\t3/4\" label",
  ]
  rows.insert(each(1..=4), each("", "Page 2 of 3\n\t\t\t\n{heading}"))

  list = list_of(rows.join("\n"))
  expect listed(list.totals()) == "4 DIN 933, 2 Page 2"
  expect listed(read_back(list).totals()) == "4 DIN 933, 2 Page 2"
}

test "a table may have its own names and decimal commas" {
  start = "Stufe;Menge;Sachnummer\n0;1;A\n"
  names = ColumnNames { level: "Stufe", quantity: "Menge", part: "Sachnummer" }
  german = TableOptions { has_decimal_commas: true, names }
  expect table_outcome("{start}1;0,5;GLUE", german) == "0.5 GLUE"
  expect table_outcome("{start}1;0,5;GLUE", TableOptions { names }) == "bad_line [3]"
  expect table_outcome("{start}1;1.500;GLUE", german) == "bad_line [3]"
  expect table_outcome("{start}1;0,5;GLUE", TableOptions { has_decimal_commas: true })
    == "no_heading []"

  expect table_outcome("{start}1;1,500;X\n1;1/3;Y\n1;,5;Z", german) == "1.5 X, 1/3 Y, 0.5 Z"
  expect table_outcome("{start}1;{each("1,500,000", "1.500,5", ",", "1,5/2")};GLUE", german)
    == "bad_line [3]"
}

test "a row that isn't a part and a quantity is a bad line" {
  row = each(
    "1,B,Bolt,12,4",
    "1,B,Bolt,",
    "1,B,Bolt,1 500",
    "1,,Bolt,4",
    "1,.B,Bolt,4",
    `1,B,"Bolt,4`,
    `1,B,"Hex" bolt,4`,
    "1,B,4",
    "1,B,Bolt,4,",
    "1,B,Bolt,4  m",
    "1,B,Bolt,-4",
    `1,B,Bolt,"1,500"`,
    `1," ",Bolt,4`,
    "1,\u{feff},Bolt,4",
    "1,\u{200b} \u{2060},Bolt,4",
    "1,\"B\nC\",Bolt,4",
    "1,\"B\u{c}\",Bolt,4",
    "1,B\u{2028}C,Bolt,4",
    ",,See above,",
    "Page 2,,Acme,",
    "Quantities: total,,,",
    "Level,Part,Description",
    "# A comment",
  )
  expect table_outcome("Level,Part,Description,Qty\n0,A,,1\n{row}") == "bad_line [3]"
}

test "\"see above\" in a part cell is a bad line, and not a new part" {
  cell = each("WHEEL (see above)", "WHEEL - See Above", "see above")
  report = "Level,Part,Qty\n0,BIKE,1\n1,WHEEL,2\n2,SPOKE,36\n1,KIT,1\n2,{cell},1"
  expect table_outcome(report, chosen: :per_parent) == "bad_line [6]"
  expect list_of(report) fails Problem {
    message: `line 6: "see above" belongs in the description, and not in the part number`,
    ..,
  }
}

test "the caller may say which of two columns is the quantity" {
  report = "Level,Part,Qty,Quantity\n0,A,1,1\n1,B,2,3"
  expect table_outcome(report) == "bad_line [1]"
  expect table_outcome(report, TableOptions { names: ColumnNames { quantity: "Quantity" } })
    == "3 B"

  names = ColumnNames { quantity: "Quantity", unit: "ME" }
  expect table_outcome(report, TableOptions { names }) == "no_heading []"
}

test "a row may take several lines, and is named by its first" {
  start = "Level,Part,Description,Qty\n0,A,\"Main\nframe\",1\n1,B,,1\n"
  expect table_outcome("{start}2,A,,1") == "contains_itself [2, 4, 5]"
  expect table_outcome("{start}2,C,,3") == "3 C"
  expect list_of("{start}2,C,,3").parts()[0].description == "Main frame"
  expect table_outcome(concat(["{start}2,C,\"Caf\n", [0xe9], "\",3"])) == "bad_line [5]"
}

// The outcome with these levels for A, B and C.
fn with_levels(levels: Str) -> Text {
  [a, b, c] = levels.split_text("|") else panic("there are three levels")
  table_outcome("Level,Part,Qty\n{a},A,1\n{b},B,1\n{c},C,3")
}

test with_levels {
  "0|1|2"                    => "3 C"
  "01|02|002"                => "1 B, 3 C"
  "0|.1|. . 2"               => "3 C"
  "0|1|3"                    => "bad_level [3, 4]"
  "1|2|0"                    => "bad_level [2, 4]"
  "0|1|.2"                   => "bad_level [4]"
  "0|1|.."                   => "bad_level [4]"
  "0|1|"                     => "bad_level [4]"
  "0|1|1.1"                  => "bad_level [4]"
  "0|1|2 2"                  => "bad_level [4]"
  "0|1|+2"                   => "bad_level [4]"
  "0|1|99999999999999999999" => "bad_level [4]"
}

test "an outline may stand in for levels" {
  report = "ITEM NO.,PART NUMBER,QTY.\n1,FRAME,1\n2,WHEEL,2\n2.1,SPOKE,36\n3,SPOKE,6"
  expect table_outcome(report) == "must_choose [3, 4]"
  expect table_outcome(report, chosen: :per_parent) == "1 FRAME, 78 SPOKE"
  expect table_outcome("Quantities: total,,\n{report}") == "1 FRAME, 42 SPOKE"

  number = each("1.1", "2.0", "2.1.1", "0", "", "2.", ".1", "2..1", "2.a", "2. 1", "2.-1", "+3")
  expect table_outcome(report.replace("2.1", number)) == "bad_level [4]"
}

test "outline numbers may be padded, huge, repeated or out of order" {
  huge = "99999999999999999999"
  report = "Item,Part,Qty\n{huge},A,1\n0{huge}.20,B,1\n{huge}.020.1,X,2\n{huge}.20,X,3\n7,X,4"
  expect table_outcome(report) == "9 X"
}

// `2.1` goes inside `2`, which has to be the nearest row above with fewer numbers. Returns the
// position of the last row's parent, -1 for the top level, or none if that row breaks the rule.
fn parent_of_last(items: [Text]) -> Int? {
  last = items[items.size - 1]
  if not last.has('.') { return -1 }

  nearest = try items.find_last_where(item => item.count(".") < last.count("."))
  if items[nearest] == last.cut_last('.').0 { nearest } else { none }
}

// Tries every way to add up to `more` rows to a sound outline.
fn expect_nesting_after(items: [Text], more: Int) {
  for item in ["1", "2", "11", "1.1", "1.2", "2.1", "11.1", "1.1.1", "1.2.1", "2.1.1", "1.1.1.1"] {
    longer = items + ["{item}"]
    rows = List.filled_by(longer.size, at => "{longer[at]},P{at},1")
    report = "Item,Part,Qty\n{rows.join("\n")}"
    parent = parent_of_last(longer) else {
      expect table_outcome(report) == "bad_level [{longer.size + 1}]"
      continue
    }

    list = list_of(report)
    siblings = if parent == -1 { list.top_level() } else { list.parts()[parent].components }
    expect siblings.last()?.number == "P{items.size}"
    if more > 1 { expect_nesting_after(longer, more - 1) }
  }
}

test "a row goes inside the nearest row above with fewer numbers, or is refused" {
  expect_nesting_after([], 5)
}

// The outcome with these titles, for rows that fit both conventions.
fn with_titles(titles: Str) -> Text { table_outcome("{titles}\nLevel,Part,Qty\n0,W,2\n1,X,6") }

test with_titles {
  "Quantities: total"                         => "6 X"
  "Acme,,\n,\" QUANTITIES:  per parent\","    => "12 X"
  "\"Acme\nQuantities: total"                 => "6 X"
  "Quantities: total\nQuantities: total"      => "6 X"
  "Quantities: total\nQuantities: per parent" => "bad_line [2]"
  "Quantities: total,Rev B"                   => "must_choose [3, 4]"
  "Quantities: total;;"                       => "must_choose [3, 4]"
  "\"Formerly\nQuantities: total\n\",,"       => "must_choose [5, 6]"
  "0,W,3"                                     => "must_choose [3, 4]"
}

test "a table's stated convention can't be overruled" {
  report = "Acme\nQuantities: total\nLevel,Part,Qty\n0,W,2\n1,X,6"
  expect table_outcome(report, chosen: :per_parent) == "wrong_convention [2]"
}

test "a table with no rows is empty" {
  expect table_outcome("Level,Part,Qty\n,,\n,Page 1,\nLEVEL, part ,Qty.\n") == "empty []"
}

test "every kind of space in a part number is the same, as in a plain report" {
  list = list_of("Level,Part,Qty\n0,DIN 933,1\n0,DIN\u{a0}933,2\n0,\" DIN\t933 \",4")
  expect listed(read_back(list).totals()) == "7 DIN 933"
}

test "a part's description is that of its first row with a unit" {
  report = "Level,Part,Qty,Description,Unit\n0,S,1,Screw,\n0,S,1, Hex \t screw ,Box\n0,S,1,Bolt,BOX"
  expect list_of(report).parts()[0].description == "Box Hex screw"
}

test "\"see above\" doesn't count in a unit cell, even once it's rewritten" {
  (unit, description) = each(("see above", "all"), ("see", "above all"), ("(See", "above)"))
  list = list_of(
    "Level,Part,Qty,Unit,Description\n0,A,1,{unit},{description}\n1,B,2,{unit},{description}"
  )
  expect list.parts().all(part => part.description == "{unit} {description}")
  expect listed(read_back(list).totals()) == "2 B"
}
