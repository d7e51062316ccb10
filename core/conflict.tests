import ./plain { parse_plain }

// The conventions that fit, or else why neither does.
fn fit(report: Str) -> Text {
  catalog = Catalog(parse_plain(report))
  per_parent = find_conflicts(catalog, :per_parent)
  total = find_conflicts(catalog, :total)
  match (per_parent.is_empty(), total.is_empty()) {
    (true, true) => "both"
    (true, false) => "per parent"
    (false, true) => "total"
    (false, false) => fits_neither(catalog, per_parent, total).message
  }
}

test fit {
  "W 2\n.X 6"                => "both"
  "W 2\n.X 6\nW 3 see above" => "both"
  "W 2\n.X 6\nW 2\n.X 6"     => "both"
  "W 2\n.X 6\nW 3\n.X 6"     => "per parent"
  "W 2\n.X 6\nW 3\n.X 9"     => "total"
  "W 3\n.X 1\nW 6\n.X 2"     => "total"
}

test "the order of the rows, and how they're split or spelled, makes no conflict" {
  expect fit("W 1\n.X 4\n.Y 0.5\nW 1\n.Y 1/2\n.X 1\n.X 3.0") == "both"
}

test "two definitions that differ are reported with their lines" {
  (report, lines, first, repeat) = each(
    ("W 2\n.X 6\nW 3\n.X 7", "1, 2, 3, 4", "2 W with 6 X", "3 W with 7 X"),
    ("W 2\n.X 6\nW 2\n.X 6\n.Y 1", "1, 3, 5", "2 W with no Y", "2 W with 1 Y"),
    ("W 2\n.X 6\nW 2", "1, 2, 3", "2 W with 6 X", "2 W with no X"),
    ("W 2\n\nW 0\n.X 6", "1, 3, 4", "2 W with no X", "0 W with 6 X"),
    ("W 3\n.X 1\nW 1\n.X 0.3333", "1, 2, 3, 4", "3 W with 1 X", "1 W with 0.3333 X"),
  )
  expect fit(report)
    == "lines {lines}: conflicting definitions: line 1 lists {first}, but line 3 lists {repeat}"
}

test "a real conflict is reported, and not a repeat that only shows the convention" {
  report = "W 2\n.X 6\nW 3\n.X 9\nV 1\n.X 1\nV 1\n.X 2"
  expect fit(report).starts_with("lines 5, 6, 7, 8: conflicting definitions")
}

test "a report that mixes the conventions is told what rules out each" {
  expect fit("W 2\n.X 6\nW 3\n.X 9\nW 4\n.X 6")
    == "lines 1, 2, 3, 4, 5, 6: the quantities can't be per parent "
      + "(line 1 lists 2 W with 6 X, but line 3 lists 3 W with 9 X), and can't be totals "
      + "(line 1 lists 2 W with 6 X, but line 5 lists 4 W with 6 X)"
  expect fit("W 2\n.X 6\n.Y 2\nW 3\n.X 9\n.Y 2")
    .starts_with("lines 1, 2, 3, 4, 5, 6: the quantities")
}
