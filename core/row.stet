// A report as it's written: its rows, and which goes inside which. The plain reader and the table
// reader both give this, and the proofs start from it.

import ./convention { Convention }
import ./entry { Entry }
import ./problem { Problem }

// `parent` is the position of the row that this one goes inside.
pub data Row { line: Int, entry: Entry, parent: Size? = none }

// The line by which a report states its convention.
pub data Declaration { convention: Convention, line: Int }

pub data ParsedReport { declaration: Declaration?, rows: List<Row> }

// The rows that have been read so far, from a plain report or a table, and the level of each.
pub type Draft { rows: List<Row> = [], levels: List<Size> = [] }

pub fn Draft.new() -> Draft { Draft {} }

pub fn Draft.is_empty(self) -> Bool { @rows.is_empty() }

pub fn Draft.check_level(self, level: Size, line: Int) fails Problem {
  previous = @levels.last() else return
  if level < @levels[0] {
    explanation = "level {level} is outside the report's first level, which is {@levels[0]}"
    fail Problem(:bad_level, [@rows[0].line, line], explanation)
  }

  if level > previous + 1 {
    explanation = "the level jumps from {previous} to {level}"
    fail Problem(:bad_level, [@rows[@rows.size - 1].line, line], explanation)
  }
}

pub fn Draft.add(edit self, take entry: Entry, level: Size, line: Int) {
  @rows.push(Row { line, entry })
  @levels.push(level)
}

// Handles a line that says only "see above", in place of an assembly's contents. `level` is
// none if the line doesn't show one.
pub fn Draft.mark_see_above(edit self, level: Size?, line: Int) fails Problem {
  if not (@levels.last() is some(previous) and (level is none or level == previous + 1)) {
    fail Problem(:bad_level, [line], `"see above" has to be directly inside an assembly`)
  }

  @rows[@rows.size - 1].entry.says_see_above = true
}

pub fn Draft.finish(take self, declaration: Declaration?) -> ParsedReport fails Problem {
  if @rows.is_empty() { fail Problem(:empty, [], "the report lists no parts") }

  var rows = take @rows
  for at, parent in parents_of(@levels) { rows[at].parent = parent }
  ParsedReport { declaration, rows }
}

// Returns the position of each row's parent.
fn parents_of(levels: [Size]) -> List<Size?> {
  claim result.size == levels.size
  claim every at, parent in result { is_parent(levels, at, parent) }

  var parents = List<Size?>()
  for at, level in levels {
    // No row between a row and its parent has a lower level, so the search can skip them.
    var candidate = Size.of(at - 1)
    while candidate is some(above) and levels[above] >= level { candidate = parents[above] }

    parents.push(candidate)
  }

  parents
}

// A row goes inside the nearest row above it that has a lower level, if there is one.
spec fn is_parent(levels: [Size], row: Int, parent: Size?) -> Bool {
  above = parent else -1
  above < row < levels.size
    and (parent is none or levels[above] < levels[row])
    and every between in above + 1..row { levels[between] >= levels[row] }
}
