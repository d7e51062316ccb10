// A report's rows, gathered by part number. Nothing here depends on what the quantities mean.

import graph { Cycle, Graph }
import ./cycle { contains_itself, shows_cycle }
import ./description { Descriptions, describe_lines, describe_part, keep_to_own_words }
import ./listing {
  Contents, Gathered, Listing, PartId, gather, has_a_row_inside, is_assembly, is_gathered,
  is_well_nested,
}
import ./order { has_each_once, no_room_for_repeats, place }
import ./problem { Problem }
import ./row { ParsedReport, Row }

// `definition` is the position of the part's first listing.
pub data CatalogPart { number: Text, description: Text, definition: Size }

pub type Catalog {
  pub readonly parts: List<CatalogPart>,
  pub readonly listings: List<Listing>,
  pub readonly top_level: Contents,
  pub readonly descriptions: Descriptions,
  // Every part, each after all that it contains.
  pub readonly bottom_up: List<u32>,
}
  where listings.all(listing => listing.part < parts.size),
    parts.all(part => part.definition < listings.size)
  claim @parts.all_distinct(part => part.number)
  claim every id, part in @parts { @listings[part.definition].part == id }
  claim every part in @parts { is_divisible(@listings[part.definition]) }
  claim has_each_once(@bottom_up, @parts.size)
  claim every listing in @listings {
    every inner, _ in listing.contents {
      place(@bottom_up, inner) < place(@bottom_up, listing.part)
    }
  }

// Whether a listing's totals can be divided by its quantity.
spec fn is_divisible(listing: Listing) -> Bool {
  listing.contents.is_empty() or not listing.quantity.is_zero()
}

// Whether the catalog has just what these rows say, with nothing lost or added.
pub spec fn Catalog.is_made_from(self, rows: [Row]) -> Bool {
  is_gathered(@top_level, @listings, rows, @parts.map(part => part.number))
    and keep_to_own_words(@descriptions, rows, @parts, @listings)
}

// Whether the rows have this problem, so that a sound report is never refused.
spec fn is_real(problem: Problem, rows: [Row]) -> Bool {
  match problem.kind {
    :contains_itself => gather(rows) returns found
      and any cycle: List<u32> { shows_cycle(problem.lines, cycle, found.listings) }
    :undefined => any row in rows { is_undefined(row.entry.number, rows) }
    :zero_assembly => any row in rows {
      row.entry.quantity.is_zero() and is_assembly(row.entry.number, rows)
    }
    :conflict => not is_well_nested(rows) or mixes_units(rows)
    else => false
  }
}

spec fn is_undefined(number: Text, rows: [Row]) -> Bool {
  every row in rows { row.entry.number != number or row.entry.says_see_above }
}

spec fn mixes_units(rows: [Row]) -> Bool {
  any row in rows {
    any other in rows {
      row.entry.number == other.entry.number and have_different_units(row, other)
    }
  }
}

spec fn have_different_units(row: Row, other: Row) -> Bool {
  row.entry.unit is some(unit) and other.entry.unit is some(other_unit) and unit != other_unit
}

pub fn Catalog.new(parsed: ParsedReport) -> Catalog fails Problem {
  claim if succeeds { result.is_made_from(parsed.rows) }
  claim if succeeds { not mixes_units(parsed.rows) }
  claim if fails problem { is_real(problem, parsed.rows) }

  // Only the first problem is reported, so the order of the refusals here decides which that is.
  Gathered { rows_by_number, listings, listing_of_row, top_level } = gather(parsed.rows)
  var parts = List<CatalogPart>()
  for number, positions in rows_by_number {
    definition = positions.filter_map(at => listing_of_row[at]).first()
      else fail undefined(number, positions.map(at => parsed.rows[at].line))
    refuse_mixed_units(parsed.rows, positions)
    if not listings[definition].contents.is_empty() {
      proof has_a_row_inside(listings[definition], parsed.rows, rows_by_number.keys())
      refuse_zeros(parsed.rows, positions)
    }

    description = describe_part(parsed.rows, positions)
    parts.push(CatalogPart { number, description, definition })
  }

  bottom_up = sort_bottom_up(parts.size, listings) catch found {
    fail contains_itself(found.nodes, parts, listings)
  }

  descriptions = describe_lines(parsed.rows, rows_by_number, parts, listings)
  Catalog { parts, listings, top_level, descriptions, bottom_up }
}

pub fn Catalog.definition(self, part: PartId) -> read Listing { @listings[@parts[part].definition] }

// Returns the words for a part's line in an assembly, or at the top level.
pub fn Catalog.description(self, assembly: PartId?, part: PartId) -> Text {
  lines = @descriptions.get(assembly) else return ""
  lines.get(part) else ""
}

fn undefined(number: Str, lines: [Int]) -> Problem {
  Problem(:undefined, lines, "{number} says \"see above\", but no line says what's in it")
}

// Units are never converted, so adding up these rows would add metres to centimetres. The problem
// names the first row that has a unit, and the first that has another.
fn refuse_mixed_units(rows: [Row], positions: [Size]) fails Problem {
  claim if fails problem { problem.kind is :conflict }
  claim fails == any one in positions {
    any other in positions {
      one < rows.size and other < rows.size and have_different_units(rows[one], rows[other])
    }
  }

  first_at = positions.first_where(at => rows[at].entry.unit is not none) else return
  first = rows[first_at]
  expected = first.entry.unit else panic("that row has a unit")
  for at in positions {
    if rows[at].entry.unit is some(unit) and unit != expected {
      explanation = "{first.entry.number} is measured both in {expected} and in {unit}"
      fail Problem(:conflict, [first.line, rows[at].line], explanation)
    }
  }
}

// The totals inside 0 of an assembly would all be 0, and wouldn't say what one of it holds.
fn refuse_zeros(rows: [Row], positions: [Size]) fails Problem {
  claim if fails problem { problem.kind is :zero_assembly }
  claim fails == any position in positions {
    rows.get(position) is some(row) and row.entry.quantity.is_zero()
  }

  at = positions.first_where(each_row => rows[each_row].entry.quantity.is_zero()) else return
  explanation = "{rows[at].entry.number} is an assembly, so its quantity can't be 0"
  fail Problem(:zero_assembly, [rows[at].line], explanation)
}

// Whether every part is in `order`, and comes after all that any listing puts inside it. No such
// order exists if an assembly contains itself.
spec fn is_bottom_up(order: [u32], part_count: Int, listings: [Listing]) -> Bool {
  (every part in 0..part_count {
    any at in 0..order.size { order[at] == part }
  })
    and every at in 0..order.size {
      every listing in listings {
        if listing.part == order[at] {
          every inner, _ in listing.contents {
            any earlier in 0..at { order[earlier] == inner }
          }
        }
      }
    }
}

fn sort_bottom_up(part_count: Size, listings: [Listing]) -> List<u32> fails Cycle {
  claim if succeeds { is_bottom_up(result, part_count, listings) }
  claim if succeeds { has_each_once(result, part_count) } by { no_room_for_repeats(result) }

  containment = Graph.from_edges(part_count, edges_of(listings))
    else panic("a report has fewer than 2^30 lines")
  containment.reverse_toposort()
}

// Returns an edge from each assembly to each part that's directly inside it.
fn edges_of(listings: [Listing]) -> List<(Int, Int)> {
  claim every listing in listings {
    every inner, _ in listing.contents { result.has((listing.part, inner)) }
  }

  listings.flat_map(
    listing => listing.contents.keys().map(inner => (Int(listing.part), Int(inner)))
  )
}
