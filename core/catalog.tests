import ./plain { parse_plain }

fn catalog_of(report: Str) -> Catalog { Catalog(parse_plain(report)) }

fn refusal(report: Str) -> Text {
  _ = catalog_of(report) catch problem { return "{problem.kind.name}: {problem}" }
  "accepted"
}

test "a part that's used in several places is one part" {
  catalog = catalog_of("A 1\n.B 2\n..X 3\n.C 1\n..B 1 see above\n..X 1")
  expect catalog.parts.map(part => part.number) == ["A", "B", "X", "C"]
  expect catalog.bottom_up == [2, 1, 3, 0]
}

test "rows for the same part in one assembly are added up" {
  usage = catalog_of("A 1\n.X 2\n.Y 1\n.X 0.5").listings[0].contents[1]
  expect "{usage.quantity}" == "2.5" and usage.lines == [2, 4]
}

test "an assembly that contains itself is refused, with the lines that lead back to it" {
  (report, message) = each(
    ("A 1\n.A 1", "lines 1, 2: A contains itself: A > A"),
    ("A 1\n.X 1\n.B 1\n..A 1 see above", "lines 1, 3, 4: A contains itself: A > B > A"),
    ("T 1\n.A 1\n..B 1\n...A 1\n....B 1", "lines 2, 3, 4: A contains itself: A > B > A"),
    ("A 1\n.B 1 see above\nB 1\n.A 1 see above", "lines 1, 2, 3, 4: A contains itself: A > B > A"),
    ("A 1\n.X 1\nA 1\n.A 1 see above", "lines 3, 4: A contains itself: A > A"),
  )
  expect refusal(report) == "contains_itself: {message}"
}

test "\"see above\" needs a definition somewhere, and can't have contents" {
  expect refusal("A 1\n.B 1 see above\n.B 2 see above")
    == `undefined: lines 2, 3: B says "see above", but no line says what's in it`
  expect refusal("B 1\n.X 1\nB 1 see above\n.Y 1")
    == `conflict: lines 3, 4: B says "see above", but has contents of its own`
  expect refusal("B 1 see above\nB 1\n.X 1") == "accepted"
}

test "only a basic part may have a quantity of 0" {
  expect refusal("A 1\n.DRAWING 0") == "accepted"
  expect refusal("A 1\n.X 1\nA 0 see above")
    == "zero_assembly: line 3: A is an assembly, so its quantity can't be 0"
}

test "a part can't be measured in two units" {
  expect refusal("WIRE 1\nWIRE 2 M red\nWIRE 1 Red\nWIRE 50 cm red")
    == "conflict: lines 2, 4: WIRE is measured both in m and in cm"
  expect refusal("BOLT 1 EA\nBOLT 2 pcs.") == "accepted"
}

test "a unit is still a unit with a comma after it, or in brackets" {
  (one, other) = each(("m, red", "cm, red"), ("(m) red", "(cm) red"), ("m²", "m"))
  expect refusal("WIRE 2 {one}\nWIRE 50 {other}").starts_with("conflict: lines 1, 2:")
}

test "a part keeps its first description, unless a later one gives its unit" {
  expect catalog_of("W 1\nW 1 Front\nW 1 Rear").parts[0].description == "Front"
  expect catalog_of("W 1 Wire\nW 1 m Red\nW 1 m Blue").parts[0].description == "m Red"
}

test "a square metre isn't a metre when \"see above\" touches it" {
  expect refusal("FOIL 2 m\nFOIL 50 m²(see above)")
    == "conflict: lines 1, 2: FOIL is measured both in m and in m2"
  expect refusal("FOIL 2 m²\nFOIL 50 m²(see above)") == "accepted"
}
