// Why a report couldn't be read or written.

pub type ProblemKind =
  // A line can't be read, or could be misread. It may be a row with a bad part number, quantity,
  // quote or count of cells, a heading whose columns are unclear, a misplaced or contradictory
  // `Quantities:` line, or text that isn't UTF-8 or has a rare line end in it.
  | bad_line
  // It isn't clear what a line goes inside.
  | bad_level
  // The report lists no parts.
  | empty
  // A part says "see above", but no other line defines it.
  | undefined
  // An assembly is inside itself, directly or not.
  | contains_itself
  // Two lines define the same part differently or give it different units, or a line that says
  // "see above" has contents too.
  | conflict
  // An assembly has a quantity of 0.
  | zero_assembly
  // Both conventions fit, and give different answers. Read the report again, with a choice.
  | must_choose
  // The report rules out the convention that was chosen.
  | wrong_convention
  // The report to write would be longer than the caller allowed.
  | too_large
  // No line of a table names the columns that it needs.
  | no_heading

// `lines` are the report's lines that are involved, counted from 1 and in ascending order.
// `message` is for a planner to read.
pub data Problem { kind: ProblemKind, lines: List<Int>, message: Text }

pub fn Problem.new(kind: ProblemKind, lines: [Int], explanation: Str) -> Problem {
  claim result.kind == kind and every line: Int { result.lines.has(line) == lines.has(line) }
  claim every at in 1..result.lines.size { result.lines[at - 1] < result.lines[at] }

  var ascending = lines.sorted()
  ascending.dedup()
  listed = ascending.map(line => "{line}").join(", ")
  message = match ascending.size {
    0 => "{explanation}"
    1 => "line {listed}: {explanation}"
    else => "lines {listed}: {explanation}"
  }

  Problem { kind, lines: ascending, message }
}

pub Problem is Shown {
  fn text(self) -> Text { @message }
}
