// Only one problem is reported at a time. These reports have several, and say which it is.

import ./helpers { plain_outcome, table_outcome }

test "two units are reported after a missing definition, and ahead of 0 of an assembly" {
  (report, problem) = each(
    ("W 1 Red\nW 0 m\nW 2 metres\nW 3 cm", "conflict [2, 4]"),
    ("A 1\n.X 1 m see above\n.X 1 cm see above", "undefined [2, 3]"),
    ("A 0 m\n.X 1\nA 1 cm see above", "conflict [1, 3]"),
  )
  expect plain_outcome(report, :per_parent) == problem
}

test "a plain row's level mark and indent are reported ahead of its quantity, and a jump after" {
  (report, problem) = each(
    ("0 A 1\n..1 B x", "bad_level [2]"),
    ("A 1\n  B x", "bad_level [2]"),
    ("A 1\n..B x", "bad_line [2]"),
  )
  expect plain_outcome(report, :per_parent) == problem
}

test "a row number is reported after a missing quantity, and ahead of a second number" {
  (report, problem) = each(
    ("Part Qty\n1 A 1 500", "bad_level [2]"),
    ("Part Qty\n1 A", "bad_line [2]"),
    ("Level Part Qty\n# Part Qty\n1 A 1", "bad_level [3]"),
  )
  expect plain_outcome(report, :per_parent) == problem
}

test "a table's bad row is reported ahead of its row numbers" {
  report = "Item,BOM Level,Part,Qty\n1,0,A,1\n2,1,B,x"
  expect table_outcome(report, chosen: :per_parent) == "bad_line [3]"
}

test "bad text after a form feed is reported first in a plain report, and in its turn in a table" {
  plain = concat(["A 1\n..B 1\u{c}.C 1 ", [0xe9]])
  expect plain_outcome(plain, :per_parent) == "bad_line [2]"

  sheet = concat(["Level,Part,Qty\n0,A,1\n2,B,1\u{c}1,C", [0xe9], ",1"])
  expect table_outcome(sheet, chosen: :per_parent) == "bad_level [2, 3]"
}
