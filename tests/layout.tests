// Suppliers lay their reports out in ways that the library doesn't read. Those have to be refused,
// and never misread.

import ../parts { LevelStyle, PartsList, WriteOptions, read_report }
import ./helpers { in_totals, listed }

// The part numbers are digits, since those can pass for any other column.
data Row { level: Int, outline: Text, item: Int, part: Int, quantity: Int }

const rows: List<Row> = [
  Row { level: 0, outline: "1", item: 101, part: 4711, quantity: 1 },
  Row { level: 1, outline: "1.1", item: 102, part: 4712, quantity: 2 },
  Row { level: 2, outline: "1.1.1", item: 103, part: 4713, quantity: 36 },
  Row { level: 1, outline: "1.2", item: 104, part: 4714, quantity: 3 },
]

fn has_right_totals(list: PartsList) -> Bool { listed(list.totals()) == "72 4713, 3 4714" }

type Column = level | item | part | qty | description

fn Row.cell(self, column: Column) -> Text {
  match column {
    :level => "{@level}"
    :item => "{@item}"
    :part => "{@part}"
    :qty => "{@quantity}"
    :description => "Steel"
  }
}

test "whatever the order of its columns, a report with a heading is read right or refused" {
  all = Column.all
  columns = Set.of([each(all), each(all), each(all), each(all), each(all)]).keys()
  if not columns.has(:part) or not columns.has(:qty) { return }

  heading = columns.map(column => column.name).join(" ")
  gap = each(" ", "  ")
  var report = copy heading
  for row in rows {
    dots = if columns.has(:level) { "" } else { ".".repeat(row.level) }
    report.add("\n{dots}{columns.map(column => row.cell(column)).join(gap)}")
  }

  list = read_report(report, :per_parent) catch problem {
    // The heading is sound, but one space doesn't set a quantity apart from another number.
    if gap == " " and problem.lines == [2] {
      expect problem.kind is :bad_line
      expect heading.contains("qty item")
      return
    }

    expect problem.lines == [1]
    expect not report.starts_with("level part qty")
    expect not report.starts_with("part qty") or columns.has(:level)
    return
  }

  expect has_right_totals(list)
}

test "however its levels are numbered, a report is read right or refused" {
  (is_outline, first, width) = (each(false, true), each(0, 1), each(1..=4))
  (prefix, suffix) = (each("", "2."), each("", ".", ".0"))
  var report = ""
  for row in rows {
    number = if is_outline { row.outline } else { "{first + row.level}" }
    report.add("{prefix}{number.pad_start(width, '0')}{suffix} {row.part} {row.quantity}\n")
  }

  list = read_report(report, :per_parent) catch problem {
    expect problem.kind is :bad_level
    expect is_outline or width > 2 or prefix != "" or suffix != ""
    return
  }

  expect has_right_totals(list)
}

test "a part number that's like one of those levels can be quoted, and survives rewriting" {
  number = each("1.", "1.0", "2.1.1", "001", "10.20.30")
  list = read_report("\"{number}\"  2  12 mm bolt", none)
  levels = each(LevelStyle.all)
  report = list.write(WriteOptions { ..in_totals, levels, max_bytes: 99 })
  expect read_report(report, none).totals() == list.totals()
  expect list.totals()[0].number == number
}
