import ./plain { parse_plain }

fn reading(report: Str, chosen: Convention?) -> Reading {
  interpret(Catalog(parse_plain(report)), chosen)
}

// The convention and the first basic part's total, or else the kind of problem.
fn outcome(report: Str, chosen: Convention?) -> Text {
  found = reading(report, chosen) catch problem { return "{problem.kind.name}" }
  label = if found.convention is some(convention) { convention.label() } else { "either" }
  "{label}: {found.structure.totals()[0].quantity}"
}

test outcome {
  "W 2\n.X 6\nW 3\n.X 6", none        => "per parent: 30"
  "W 2\n.X 6\nW 3\n.X 9", none        => "total: 15"
  "A 1\n.W 1\n..X 6", none            => "either: 6"
  "W 2\n.X 0", none                   => "either: 0"
  "W 2\n.X 6", none                   => "must_choose"
  "W 2\n.X 3", none                   => "must_choose"
  "W 1\n.X 6\nW 2 see above", none    => "either: 18"
  "W 2\n.X 6", :per_parent            => "per parent: 12"
  "W 2\n.X 6", :total                 => "total: 6"
  "W 2\n.X 6\nW 3\n.X 6", :total      => "wrong_convention"
  "W 2\n.X 6\nW 3\n.X 9", :per_parent => "wrong_convention"
  "W 2\n.X 6\nW 3\n.X 7", none        => "conflict"
  "W 2\n.X 6\nW 3\n.X 7", :total      => "conflict"
}

test "the caller chooses even if only the assemblies differ, and the totals are the same" {
  report = "A 2\n.X 1\nB 0.5\n.X 2"
  expect reading(report, :per_parent).structure.totals()
    == reading(report, :total).structure.totals()
  expect outcome(report, none) == "must_choose"
}

test "the question shows where the choice matters" {
  expect reading("A 1\n.Y 1\n.W 2\n..X 6", none) fails Problem {
    message: "lines 3, 4: choose a convention: one W has 6 X if the quantities are per parent, or 3 if they're totals",
    ..,
  }
}

test "a wrong choice is told the lines that rule it out" {
  expect reading("W 2\n.X 6\nW 3\n.X 6", :total) fails Problem { lines: [1, 2, 3, 4], .. }
}
