// Suppliers lay their reports out in ways that the library doesn't read. Those have to be refused,
// and never misread.

import ../parts { PartsList, read_report }

// The part numbers are digits, since those can pass for any other column.
data Row { level: Int, item: Int, part: Int, quantity: Int }

const rows: List<Row> = [
  Row { level: 0, item: 101, part: 4711, quantity: 1 },
  Row { level: 1, item: 102, part: 4712, quantity: 2 },
  Row { level: 2, item: 103, part: 4713, quantity: 36 },
  Row { level: 1, item: 104, part: 4714, quantity: 3 },
]

fn has_right_totals(list: PartsList) -> Bool {
  list.totals().map(item => "{item.amount.text} {item.number}") == ["72 4713", "3 4714"]
}

type Column = level | item | part | qty | description

fn Row.cell(self, column: Column) -> Text {
  match column {
    :level => "{@level}"
    :item => "{@item}"
    :part => "{@part}"
    :qty => "{@quantity}"
    :description => "Steel"
  }
}

test "whatever the order of its columns, a report with a heading is read right or refused" {
  all = Column.all
  columns = Set.of([each(all), each(all), each(all), each(all), each(all)]).keys()
  if not columns.has(:part) or not columns.has(:qty) { return }

  var report = columns.map(column => column.name).join(" ")
  for row in rows {
    dots = if columns.has(:level) { "" } else { ".".repeat(row.level) }
    report.add("\n{dots}{columns.map(column => row.cell(column)).join(" ")}")
  }

  list = read_report(report, :per_parent) catch problem {
    expect problem.lines == [1]
    expect not report.starts_with("level part qty")
    expect not report.starts_with("part qty") or columns.has(:level)
    return
  }

  expect has_right_totals(list)
}
