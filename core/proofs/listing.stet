// How one more row changes what has been gathered.

part of listing

spec fn is_added(before: Contents, after: Contents, part: PartId, row: Row) -> Bool {
  opaque
  (every other: PartId { other == part or after.get(other) == before.get(other) })
    and after.get(part) is some(usage)
    and match before.get(part) {
      some(was) => usage.quantity.value() == was.quantity.value().plus(row.entry.quantity.value())
        and usage.lines == was.lines + [row.line]
      none => usage.quantity.value() == Ratio.zero().plus(row.entry.quantity.value())
        and usage.lines == [row.line]
    }
}

// Whether the row at `at` is for `part`, whose number has been added to `known` if it's new.
spec fn is_numbered(rows: [Row], at: Int, known: [Text], numbers: [Text], part: PartId) -> Bool {
  require 0 <= at < rows.size

  number = rows[at].entry.number
  part < numbers.size
    and (every other, each in numbers { (each == number) == (other == part) })
    and (numbers == known
      or (numbers == known + [number] and every row in rows[..at] { row.entry.number != number }))
}

proof fn after_row(
  before: Contents,
  after: Contents,
  parent: Size?,
  rows: [Row],
  at: Int,
  known: [Text],
  numbers: [Text],
  part: PartId,
) {
  require 0 <= at < rows.size, is_numbered(rows, at, known, numbers, part)
  require is_contents(before, rows[..at], parent, known)
  require if rows[at].parent == parent {
    is_added(before, after, part, rows[at])
  } else {
    identical(before, after)
  }

  claim is_contents(after, rows[..at + 1], parent, numbers)

  prove every other: PartId {
    if other < numbers.size {
      is_usage(after.get(other), rows_inside(rows[..at + 1], parent, numbers[other]))
    }
  } by {
    earlier = rows_inside(rows[..at], parent, numbers[other])
    prove is_usage(before.get(other), earlier)
  }
}

proof fn nothing_inside_yet(rows: [Row], last: Size, numbers: [Text]) {
  require is_well_nested(rows), rows.size == last + 1
  claim every contents: Contents {
    if contents.is_empty() { is_contents(contents, rows, last, numbers) }
  }
}
