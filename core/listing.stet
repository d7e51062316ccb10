// Gathers a report's rows into listings, each of which says what's directly inside a part.

part proofs/listing

import ./problem { Problem }
import ./quantity { Quantity }
import ./ratio { Ratio }
import ./row { Row }

// A part is known by its position in `Catalog.parts`.
pub type PartId = Size

// All the rows that put one part directly inside a listing. `quantity` is their sum, as written.
pub data Usage { quantity: Quantity, lines: List<Int> }

pub type Contents = Map<PartId, Usage>

// A row that defines a part, which is any row that doesn't say "see above". A basic part's has no
// contents. `row` is its position among the report's rows.
pub data Listing {
  part: PartId,
  row: ProofOnly<Size>,
  line: Int,
  quantity: Quantity,
  contents: Contents = Map(),
}

pub spec fn Listing.is_line_about(self, part: PartId, line: Int) -> Bool {
  line == @line or (@contents.get(part) is some(usage) and usage.lines.has(line))
}

// Returns the listing's own line, and those that put `part` directly inside it.
pub fn Listing.lines_about(self, part: PartId) -> List<Int> {
  claim every line: Int { result.has(line) == @is_line_about(part, line) }

  var lines: List<Int> = [@line]
  if @contents.get(part) is some(usage) { lines.extend(usage.lines) }
  lines
}

// Returns the rows for one part number that are directly inside the row at `parent`.
pub spec fn rows_inside(rows: [Row], parent: Size?, number: Text) -> [Row] {
  rows.filter(row => row.parent == parent and row.entry.number == number)
}

pub spec fn sum_of(rows: [Row]) -> Ratio {
  last = rows.last() else return Ratio.zero()
  sum_of(rows[..rows.size - 1]).plus(last.entry.quantity.value())
}

pub spec fn is_usage(usage: Usage?, rows: [Row]) -> Bool {
  found = usage else return rows.size == 0
  rows.size > 0
    and found.quantity.value() == sum_of(rows)
    and found.lines == rows.map(row => row.line)
}

// Whether `contents` is what's directly inside the row at `parent`. `numbers` has each part's
// number.
pub spec fn is_contents(contents: Contents, rows: [Row], parent: Size?, numbers: [Text]) -> Bool {
  opaque
  (every part, _ in contents { part < numbers.size }) and every part: PartId {
    if part < numbers.size {
      is_usage(contents.get(part), rows_inside(rows, parent, numbers[part]))
    }
  }
}

pub spec fn is_listing(listing: Listing, rows: [Row], numbers: [Text]) -> Bool {
  rows.get(listing.row) is some(row)
    and not row.entry.says_see_above
    and listing.part < numbers.size
    and numbers[listing.part] == row.entry.number
    and listing.line == row.line
    and listing.quantity == row.entry.quantity
    and is_contents(listing.contents, rows, listing.row, numbers)
}

pub spec fn is_gathered(
  top_level: Contents,
  listings: [Listing],
  rows: [Row],
  numbers: [Text],
) -> Bool {
  opaque
  is_contents(top_level, rows, none, numbers)
    and (every listing in listings { is_listing(listing, rows, numbers) })
    and (every at, row in rows {
      row.entry.says_see_above or any listing in listings { listing.row == at }
    })
    and (every row in rows { numbers.has(row.entry.number) })
    and (every number in numbers {
      any row in rows { row.entry.number == number }
    })
    and is_well_nested(rows)
}

// Whether each row's parent is above it, and doesn't say "see above".
pub spec fn is_well_nested(rows: [Row]) -> Bool {
  every at, row in rows {
    if row.parent is some(parent) { parent < at and not rows[parent].entry.says_see_above }
  }
}

pub spec fn is_assembly(number: Text, rows: [Row]) -> Bool {
  any row in rows {
    row.parent is some(at) and rows.get(at) is some(parent) and parent.entry.number == number
  }
}

pub proof fn has_a_row_inside(listing: Listing, rows: [Row], numbers: [Text]) {
  require is_listing(listing, rows, numbers), not listing.contents.is_empty()
  claim is_assembly(numbers[listing.part], rows)
}

// A part's position in `rows_by_number` is its PartId.
pub data Gathered {
  rows_by_number: Map<Text, List<Size>> = Map(),
  listings: List<Listing> = [],
  listing_of_row: List<Size?> = [],
  top_level: Contents = Map(),
}

spec fn Gathered.indexes_numbers(self, rows: [Row]) -> Bool {
  (every number, positions in @rows_by_number {
    positions.size > 0
      and every at in positions { at < rows.size and rows[at].entry.number == number }
  })
    and every at, row in rows {
      @rows_by_number.get(row.entry.number) is some(positions)
        and any other in positions { other == at }
    }
}

spec fn Gathered.indexes_listings(self, rows: [Row]) -> Bool {
  @listing_of_row.size == rows.size
    and (every n, listing in @listings {
      listing.row < rows.size and @listing_of_row[listing.row] == n
    })
    and every at, row in rows {
      match @listing_of_row[at] {
        some(listing) => listing < @listings.size and @listings[listing].row == at
        none => row.entry.says_see_above
      }
    }
}

pub fn gather(rows: [Row]) -> Gathered fails Problem {
  claim if succeeds {
    is_gathered(result.top_level, result.listings, rows, result.rows_by_number.keys())
  }

  claim if succeeds {
    result.indexes_numbers(rows) and result.indexes_listings(rows)
  }

  claim if fails problem { problem.kind is :conflict and not is_well_nested(rows) }

  var found = Gathered {}
  for at, row in rows {
    invariant found.indexes_numbers(rows[..at])
    invariant found.indexes_listings(rows[..at])

    // The top level has just what the rows so far put there.
    invariant is_contents(found.top_level, rows[..at], none, found.rows_by_number.keys())

    // So has each listing.
    invariant every listing in found.listings {
      is_listing(listing, rows[..at], found.rows_by_number.keys())
    }

    spec before = found
    part = found.rows_by_number.position_or_insert(row.entry.number, [])
    found.rows_by_number.value_at(part).push(at)

    if row.parent is some(parent) {
      listing = found.listing_of_row[parent] else fail contents_under_see_above(rows[parent], row)
      add_usage(edit found.listings[listing].contents, part, row)
    } else {
      add_usage(edit found.top_level, part, row)
    }

    spec known = before.rows_by_number.keys()
    spec numbers = found.rows_by_number.keys()
    prove is_numbered(rows, at, known, numbers, part)
    proof after_row(before.top_level, found.top_level, none, rows, at, known, numbers, part)
    prove every n, listing in found.listings { is_listing(listing, rows[..at + 1], numbers) } by {
      after_row(
        before.listings[n].contents,
        listing.contents,
        listing.row,
        rows,
        at,
        known,
        numbers,
        part,
      )
    }

    proof nothing_inside_yet(rows[..at + 1], at, numbers)

    if row.entry.says_see_above {
      found.listing_of_row.push(none)
    } else {
      found.listing_of_row.push(found.listings.size)
      found.listings.push(Listing {
        part,
        row: proof_only(at),
        line: row.line,
        quantity: row.entry.quantity,
      })
    }
  }

  found
}

fn add_usage(edit contents: Contents, part: PartId, row: Row) {
  claim is_added(old contents, contents, part, row) by {
    ratio.zero_and_one(row.entry.quantity.value())
  }

  if edit contents.get(part) is some(usage) {
    usage.quantity = usage.quantity.plus(row.entry.quantity)
    usage.lines.push(row.line)
  } else {
    contents[part] = Usage { quantity: row.entry.quantity, lines: [row.line] }
  }
}

fn contents_under_see_above(assembly: Row, inside: Row) -> Problem {
  explanation = "{assembly.entry.number} says \"see above\", but has contents of its own"
  Problem(:conflict, [assembly.line, inside.line], explanation)
}
