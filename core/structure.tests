import ./plain { parse_plain }

fn totals(report: Str, convention: Convention) -> Text {
  structure = Structure(Catalog(parse_plain(report)), convention)
  structure.totals().map(need => "{need.quantity} {need.number}").join(", ")
}

test totals {
  "A 1\n.W 2\n..Y 6\n.X 1", :per_parent                  => "1 X, 12 Y"
  "A 1\n.W 2\n..Y 6\n.X 1", :total                       => "1 X, 6 Y"
  "A 10\n.W 20\n..X 60", :total                          => "60 X"
  "A 1\n.W 2\n..X 6\n.B 5\n..W 3 see above", :per_parent => "102 X"
  "A 1\n.W 2\n..X 6\n.B 5\n..W 3 see above", :total      => "15 X"
  "W 3\n.X 1\nW 1 see above", :total                     => "4/3 X"
  "X 0.1\nA 1\n.X 0.2\n.Y 0", :per_parent                => "0.3 X, 0 Y"
}

test "an assembly that's used 2^200 times is counted exactly, and at once" {
  var report = "P0 1\n.X 1\n"
  for n in 1..=200 {
    report.add("P{n} 1\n.L{n} 1\n..P{n - 1} 1 see above\n.R{n} 1\n..P{n - 1} 1 see above\n")
  }

  // Each of P0 to P200 is also at the top level, so that's 2^201 - 1.
  expect totals(report, :per_parent)
    == "3213876088517980551083924184682325205044405987565585670602751 X"
}
