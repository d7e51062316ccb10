// What the tests share. These call the library, so the plain model in judge.tests, number.tests and
// product.tests doesn't use them.

import ../core/plain { parse_plain }
import ../parts {
  Convention, Form, Item, LevelStyle, PartsList, Problem, TableOptions, WriteOptions, read_report,
  read_table,
}
import ./product { Style }

// Spells items as `2 RIM, 72 SPOKE`.
pub fn listed(items: [Item]) -> Text {
  items.map(item => "{item.amount.text} {item.number}").join(", ")
}

// A plain report's totals, or else the problem's kind and lines.
pub fn plain_outcome(report: [u8], chosen: Convention? = none) -> Text {
  outcome(() => read_report(report, chosen))
}

// The same for a table.
pub fn table_outcome(
  report: [u8],
  options: TableOptions = TableOptions {},
  chosen: Convention? = none,
) -> Text {
  outcome(() => read_table(report, options, chosen))
}

fn outcome(read: fn() -> PartsList fails Problem) -> Text {
  list = read() catch problem { return "{problem.kind.name} {problem.lines}" }
  listed(list.totals())
}

// All that a caller learns from a report, with each line number changed by `renumber`.
pub fn findings(read: fn() -> PartsList fails Problem, renumber: fn(Int) -> Int) -> Text {
  list = read() catch problem {
    return "{problem.kind.name} in lines {Set.of(problem.lines.map(renumber)).keys()}"
  }

  convention = list.convention()?.name else "either"
  parts = list.parts()
    .map(part => (part.number, part.description, renumber(part.line), listed(part.components)))
  "{convention} [{listed(list.top_level())}] [{listed(list.totals())}] {parts}"
}

// Each part's number, description and components. Those in `undescribed` have no description.
pub fn summary(list: PartsList, undescribed: [Text] = []) -> List<(Text, Text, Text)> {
  list.parts()
    .map(part => {
      description: Text = if undescribed.has(part.number) { "" } else { part.description }
      (part.number, description, listed(part.components))
    })
    .sorted()
}

// Each of a plain report's parts with the one that it's inside, or else why the report was refused.
pub fn nesting(report: [u8]) -> Text {
  parsed = parse_plain(report) catch problem { return "{problem.kind.name}: {problem}" }
  parsed.rows
    .map(row => {
      place = if row.parent is some(at) { " in {parsed.rows[at].entry.number}" } else { "" }
      reference = if row.entry.says_see_above { " (see above)" } else { "" }
      "{row.entry.number}{reference}{place}"
    })
    .join(", ")
}

pub table Separator | written: Str {
  tab               | "\t"
  comma             | ","
  semicolon         | ";"
}

pub const abbreviated = WriteOptions {
  form: :abbreviated,
  convention: :per_parent,
  levels: :dots,
  max_bytes: 1_000_000,
}

pub const expanded = WriteOptions { ..abbreviated, form: :expanded }
pub const in_totals = WriteOptions { ..expanded, convention: :total }

pub fn options_for(style: Style) -> WriteOptions {
  WriteOptions {
    ..abbreviated,
    form: style.form,
    convention: style.convention,
    levels: style.levels,
  }
}

// Runs the test once for each way of writing a report.
pub fn each_style() -> WriteOptions {
  options_for(Style {
    form: each(Form.all),
    convention: each(Convention.all),
    levels: each(LevelStyle.all),
  })
}
