// A report's rows, gathered by part number. Nothing here depends on what the quantities mean.

import graph { Cycle, Graph }
import ./cycle { contains_itself, shows_cycle }
import ./description { Descriptions, describe_lines, keep_to_own_words }
import ./listing {
  Contents, Gathered, Listing, PartId, gather, has_a_row_inside, is_assembly, is_gathered,
  is_well_nested,
}
import ./order { has_each_once, no_room_for_repeats, place }
import ./outline { Outline, Row }
import ./problem { Problem }
import ./units { Measure }

// `definition` is the position of the part's first listing.
pub data CatalogPart { number: Text, description: Text, definition: Size }

pub type Catalog {
  pub readonly parts: List<CatalogPart>,
  pub readonly listings: List<Listing>,
  pub readonly top_level: Contents,
  pub readonly descriptions: Descriptions,
  // Every part, each after all that it contains.
  pub readonly bottom_up: List<u32>,
}
  where listings.all(listing => listing.part < parts.size),
    parts.all(part => part.definition < listings.size)
  claim @parts.all_distinct(part => part.number)
  claim every id, part in @parts { @listings[part.definition].part == id }
  claim every part in @parts { is_divisible(@listings[part.definition]) }
  claim has_each_once(@bottom_up, @parts.size)
  claim every listing in @listings {
    every inner, _ in listing.contents {
      place(@bottom_up, inner) < place(@bottom_up, listing.part)
    }
  }

// Whether a listing's totals can be divided by its quantity.
spec fn is_divisible(listing: Listing) -> Bool {
  listing.contents.is_empty() or not listing.quantity.is_zero()
}

// Whether the catalog has just what these rows say, with nothing lost or added.
pub spec fn Catalog.is_made_from(self, rows: [Row]) -> Bool {
  is_gathered(@top_level, @listings, rows, @parts.map(part => part.number))
    and keep_to_own_words(@descriptions, rows, @parts, @listings)
}

// Whether the rows have this problem, so that a sound report is never refused.
spec fn is_real(problem: Problem, rows: [Row]) -> Bool {
  match problem.kind {
    :contains_itself => gather(rows) returns found
      and any cycle: List<u32> { shows_cycle(problem.lines, cycle, found.listings) }
    :undefined => any row in rows { is_undefined(row.entry.number, rows) }
    :zero_assembly => any row in rows {
      row.entry.quantity.is_zero() and is_assembly(row.entry.number, rows)
    }
    :conflict => not is_well_nested(rows) or mixes_units(rows)
    else => false
  }
}

spec fn is_undefined(number: Text, rows: [Row]) -> Bool {
  every row in rows { row.entry.number != number or row.entry.says_see_above }
}

spec fn mixes_units(rows: [Row]) -> Bool {
  any row in rows {
    any other in rows {
      row.entry.number == other.entry.number and have_different_units(row, other)
    }
  }
}

// Whether each of these rows that has a unit has this one.
spec fn keep_to_unit(rows: [Row], positions: [Size], common: Measure?) -> Bool {
  every at in positions {
    if rows.get(at) is some(row) and row.entry.unit() is some(unit) { common == unit }
  }
}

spec fn have_different_units(row: Row, other: Row) -> Bool {
  row.entry.unit() is some(unit) and other.entry.unit() is some(other_unit) and unit != other_unit
}

pub fn Catalog.new(outline: Outline) -> Catalog fails Problem {
  claim if succeeds { result.is_made_from(outline.rows) }
  claim if succeeds { not mixes_units(outline.rows) }
  claim if fails problem { is_real(problem, outline.rows) }

  Gathered { rows_by_number, listings, listing_of_row, top_level } = gather(outline.rows)
  var parts = List<CatalogPart>()
  for number, positions in rows_by_number {
    definition = positions.filter_map(at => listing_of_row[at]).first()
      else fail undefined(number, positions.map(at => outline.rows[at].line))
    description = outline.rows[choose_description(outline.rows, positions)].entry.description
    if not listings[definition].contents.is_empty() {
      proof has_a_row_inside(listings[definition], outline.rows, rows_by_number.keys())
      refuse_zeros(outline.rows, positions)
    }

    parts.push(CatalogPart { number, description, definition })
  }

  bottom_up = sort_bottom_up(parts.size, listings) catch found {
    fail contains_itself(found.nodes, parts, listings)
  }

  descriptions = describe_lines(outline.rows, rows_by_number, parts, listings)
  Catalog { parts, listings, top_level, descriptions, bottom_up }
}

pub fn Catalog.definition(self, part: PartId) -> read Listing { @listings[@parts[part].definition] }

// Returns the words for a part's line in an assembly, or at the top level.
pub fn Catalog.description(self, assembly: PartId?, part: PartId) -> Text {
  lines = @descriptions.get(assembly) else return ""
  lines.get(part) else ""
}

fn undefined(number: Str, lines: [Int]) -> Problem {
  Problem(:undefined, lines, "{number} says \"see above\", but no line says what's in it")
}

// Returns the position of the first of a part's rows that has a unit, or failing that the first
// that has a description.
fn choose_description(rows: [Row], positions: [Size]) -> Size fails Problem {
  claim if succeeds and rows.get(result) is some(best) {
    keep_to_unit(rows, positions, best.entry.unit())
  }

  claim if fails problem {
    problem.kind is :conflict and any one in positions {
      any other in positions {
        one < rows.size and other < rows.size and have_different_units(rows[one], rows[other])
      }
    }
  }

  var chosen = positions[0]
  for done, at in positions[1..] {
    invariant positions.has(chosen)
    invariant if rows.get(chosen) is some(best) {
      keep_to_unit(rows, positions[..done + 1], best.entry.unit())
    }

    row = rows[at]
    if row.entry.description.is_empty() and row.entry.unit_cell is none { continue }

    match (rows[chosen].entry.unit(), row.entry.unit()) {
      (some(first), some(unit)) => if first != unit {
        explanation = "{row.entry.number} is measured both in {first} and in {unit}"
        fail Problem(:conflict, [rows[chosen].line, row.line], explanation)
      }
      (none, some(_)) => chosen = at
      (some(_), none) => {}
      (none, none) => if rows[chosen].entry.description.is_empty() { chosen = at }
    }
  }

  chosen
}

// The totals inside 0 of an assembly would all be 0, and wouldn't say what one of it holds.
fn refuse_zeros(rows: [Row], positions: [Size]) fails Problem {
  claim if fails problem { problem.kind is :zero_assembly }
  claim fails == any position in positions {
    rows.get(position) is some(row) and row.entry.quantity.is_zero()
  }

  at = positions.first_where(each_row => rows[each_row].entry.quantity.is_zero()) else return
  explanation = "{rows[at].entry.number} is an assembly, so its quantity can't be 0"
  fail Problem(:zero_assembly, [rows[at].line], explanation)
}

// Whether every part is in `order`, and comes after all that any listing puts inside it. No such
// order exists if an assembly contains itself.
spec fn is_bottom_up(order: [u32], part_count: Int, listings: [Listing]) -> Bool {
  (every part in 0..part_count {
    any at in 0..order.size { order[at] == part }
  })
    and every at in 0..order.size {
      every listing in listings {
        if listing.part == order[at] {
          every inner, _ in listing.contents {
            any earlier in 0..at { order[earlier] == inner }
          }
        }
      }
    }
}

fn sort_bottom_up(part_count: Size, listings: [Listing]) -> List<u32> fails Cycle {
  claim if succeeds { is_bottom_up(result, part_count, listings) }
  claim if succeeds { has_each_once(result, part_count) } by { no_room_for_repeats(result) }

  containment = Graph.from_edges(part_count, edges_of(listings))
    else panic("a report has fewer than 2^30 lines")
  containment.reverse_toposort()
}

// Returns an edge from each assembly to each part that's directly inside it.
fn edges_of(listings: [Listing]) -> List<(Int, Int)> {
  claim every listing in listings {
    every inner, _ in listing.contents { result.has((listing.part, inner)) }
  }

  listings.flat_map(
    listing => listing.contents.keys().map(inner => (Int(listing.part), Int(inner)))
  )
}
