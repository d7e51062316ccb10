import ../tests/helpers { nesting }

test "every way of showing levels gives the same nesting" {
  report = each(
    "100 1\n.200 2\n..300 3\n.400 4",
    "100 1\n. 200 2\n. . 300 3\n. 400 4\n",
    ".100 1\n..200 2\n...300 3\n..400 4",
    "0 100 1\n1 200 2\n2 300 3\n1 400 4",
    "01 100 1\n  02 200 2\n    03 300 3\n  02 400 4",
    "0 100 1\n.1 200 2\n..2 300 3\n.1 400 4",
    "\u{feff}0\t100\t1\r\n1\t200\t2\r\n\u{c}2\u{a0}300\t3\r1\t400\t4\r\n",
    "# Rev B\nLevel Part No. Qty Description\n----- ---\n0 100 1\n\n1 200 2\n2 300 3\n1 400 4",
  )
  expect nesting(report) == "100, 200 in 100, 300 in 200, 400 in 100"
}

test nesting {
  "A 1\n.B 1\n..C 1\nD 1\n.E 1"   => "A, B in A, C in B, D, E in D"
  `"10" 1`                        => "10"
  "A 1\n.B 1\n..see above"        => "A, B (see above) in A"
  "0 A 1\n1 B 1\n2 See above"     => "A, B (see above) in A"
  "0 A 1\n1 B 1\n    (see above)" => "A, B (see above) in A"
}

test "the form feed that starts a page isn't indentation" {
  expect nesting(each("A 1\n.B 1\n\u{c}C 1", "\u{c}A 1\n.B 1\nC 1")) == "A, B in A, C"
  expect nesting("A 1\n\u{c}  B 1").starts_with("bad_level: line 2: show levels by dots")
}

test "a level that's unclear is refused, with its lines" {
  (report, lines) = each(
    ("A 1\n\n..B 1", "lines 1, 3: the level jumps from 0 to 2"),
    ("1 A 1\r\n2 B 1\r\n0 C 1", "lines 1, 3: level 0 is outside"),
    ("0 A 1\n..1 B 1", "line 2: the dots say level 2, but the number says 1"),
    ("0 A 1\n.B 1", "line 2: expected a level number"),
    ("1 A 1\n1.1 B 1", "line 2: expected a level number"),
    ("0 A 1\n99999999999999999999 B 1", "line 2: expected a level number"),
    ("1.0 4711 1\n1.1 4712 2", "line 1: 1.0 could be a level"),
    ("001 4711 1\n002 4712 2", "line 1: 001 could be a level"),
    ("A 1\n.1 4711 2", "line 2: the report's levels are dots"),
    ("A 1\n  B 2", "line 2: show levels by dots or numbers"),
    ("see above", `line 1: "see above" has to be`),
    ("A 1\n.B 1\n.see above", `line 3: "see above" has to be`),
  )
  expect nesting(report).starts_with("bad_level: {lines}")
}

test "nothing that could be a part is skipped" {
  expect nesting("A 1\n#10-SCREW 4").starts_with("bad_line: line 2")
  expect nesting("Part Description Qty\nA 6 4").starts_with("bad_line: line 1")
  expect nesting(concat(["A 1\n.B 1 ", [0xe9]])) == "bad_line: line 2: the text isn't UTF-8"
}

test "a heading that puts the level or the part number after the quantity is refused" {
  report = each(
    "Part Qty Level\nBIKE 1 0\nWHEEL 2 1\nSPOKE 36 2",
    "Level Item No. Qty Part No.\n0 1 1 BIKE\n1 2 2 WHEEL\n2 3 36 SPOKE",
  )
  expect nesting(report).starts_with("bad_line: line 1")
}

test "a heading may go on to name other columns" {
  heading = each(
    "Level Part Qty Part Description",
    "Level Item Qty Item Description",
    "Lvl Part No. Qty Description Stock Level",
  )
  expect nesting("{heading}\n0 A 1\n1 B 2") == "A, B in A"
}

test "a report with no parts is refused" {
  expect nesting(each("", "\n\n", "# Nothing yet")) == "empty: the report lists no parts"
}

test "two numbers in a row are named as they're written, with each way to put the line right" {
  expect nesting("A 1\n.TAPE\t01\u{a0}2/4 m")
    == "bad_line: line 2: 01 and 2/4 could each be the quantity. "
      + "If they're one number, write it as one word. "
      + "If 01 belongs to the part number, put all of that in double quotes. "
      + "If 2/4 begins the description, put a tab or two spaces on each side of 01"
}

test "\"see above\" doesn't hide a second number" {
  ending = each(" see above", "(see above)", ",see above")
  expect nesting("W 1 500{ending}").starts_with("bad_line: line 1: 1 and 500")
  expect nesting("W  1  500{ending}") == "W (see above)"
}

test "two numbers in a row don't matter on a line that's skipped, or has another problem" {
  expect nesting("A 1\n{each("Page 1 2", "Sheet 1 of 2 3", "# 1 500", "Part Qty 1 2")}") == "A"

  (report, problem) = each(
    ("A 1\n..B 1 500", "bad_level: lines 1, 2: the level jumps"),
    ("1 A 1\n0 B 1 500", "bad_level: lines 1, 2: level 0 is outside"),
    ("A 1\n  B 1 500", "bad_level: line 2: show levels by dots"),
    ("1.1 4712 2", "bad_level: line 1: 1.1 could be a level"),
    ("A 1,5 500", "bad_line: line 1: expected a quantity after A"),
  )
  expect nesting(report).starts_with(problem)
}

test "a tab is one space in a margin" {
  expect nesting("\tA 1\n B\t4\t12 mm") == "A, B"
  expect nesting("\tA 1\n  B 1").starts_with("bad_level: line 2: show levels by dots")
}
