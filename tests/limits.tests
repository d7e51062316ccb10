// These reports give a wrong order with no warning, and the owner has accepted that. README.md
// warns of each, so it has to change if one of them does.

import ./helpers { plain_outcome, table_outcome }

test "a table's rows above the first heading that's recognized are lost" {
  report = "Level,Part,Qty/Assy\n0,A,1\n1,B,4\nLevel,Part,Qty\n0,C,1\n1,D,2"
  expect table_outcome(report, chosen: :per_parent) == "2 D"
}

test "an inch mark that closes a title's stray quote hides the first page" {
  report = "\"Acme\nLevel,Part,Qty,Size\n0,A,1,\n1,B,4,26\"\nLevel,Part,Qty,Size\n1,C,2,"
  expect table_outcome(report, chosen: :per_parent) == "2 C"
}

test "a blank quantity takes the next column's number" {
  expect plain_outcome("Part  Qty  Unit Price\nA  1\n.GLUE       4.50", :per_parent) == "4.5 GLUE"
}

test "a level such as 002 is a part number if dots come before it" {
  expect plain_outcome(".001  4711  1\n..002  4712  4", :per_parent) == "22198232 002"
}

test "an assembly that's defined on its own at the top level is ordered too" {
  report = "BIKE 1\n.WHEEL 2 see above\nWHEEL 1\n.SPOKE 36"
  expect plain_outcome(report, :per_parent) == "108 SPOKE"
}

test "a plain heading's units are missed in brackets, with a colon, or before a column of prices" {
  name = each("(Unit)", "Unit:", "Unit\tPrice")
  report = "Part Qty Description {name}\nA 1\n.H 2 Hose m\n.K 1\n..H 50 Hose cm"
  expect plain_outcome(report, :per_parent) == "52 H"
}
