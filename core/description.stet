// Chooses a description for each part, and for each line that's written, from the rows that have
// it. Both take the first of the rows that say the most.

import ./catalog { CatalogPart }
import ./entry { Entry }
import ./listing { Listing, PartId }
import ./row { Row }
import ./spelling { in_quotes, keep_to_one_unit }
import ./units { Unit }

// How much a row says. A unit outranks a description, and a description outranks nothing.
type Detail = (Bool, Bool)

fn detail_of(entry: Entry) -> Detail { (entry.unit is not none, not entry.description.is_empty()) }

// Returns the description that the list gives the part whose rows are at these positions.
pub fn describe_part(rows: [Row], positions: [Size]) -> Text {
  best = positions.max_by(at => detail_of(rows[at].entry)) else panic("every part has a row")
  rows[best].entry.description
}

// The description of each part's line in each assembly, or at the top level for none. One map for
// all the lines would make a long report much slower to read.
pub type Descriptions = Map<PartId?, Map<PartId, Text>>

// Whether the row puts this part directly inside this assembly, or at the top level for none.
// `numbers` has each part's number.
spec fn puts(row: Row, part: PartId, assembly: PartId?, rows: [Row], numbers: [Text]) -> Bool {
  numbers.get(part) == row.entry.number and match (row.parent, assembly) {
    (some(at), some(id)) => rows.get(at) is some(parent) and numbers.get(id) == parent.entry.number
    (none, none) => true
    else => false
  }
}

// Whether a line has no words, or those of a row that puts its part in its assembly.
pub spec fn are_own_words(
  words: Text,
  part: PartId,
  assembly: PartId?,
  rows: [Row],
  numbers: [Text],
) -> Bool {
  opaque
  words.is_empty() or any row in rows {
    puts(row, part, assembly, rows, numbers)
      and (words == row.entry.description or words == in_quotes(row.entry.description))
  }
}

// Whether each basic part's line has its own words.
pub spec fn keep_to_own_words(
  descriptions: Descriptions,
  rows: [Row],
  parts: [CatalogPart],
  listings: [Listing],
) -> Bool {
  opaque
  every assembly, lines in descriptions {
    every id, words in lines {
      if parts.get(id) is some(part) and listings.get(part.definition) is some(definition) {
        not definition.contents.is_empty()
          or are_own_words(words, id, assembly, rows, parts.map(each_part => each_part.number))
      }
    }
  }
}

// `rows_by_number` has the positions of each part's rows, in the order of `parts`.
pub fn describe_lines(
  rows: [Row],
  rows_by_number: Map<Text, List<Size>>,
  parts: [CatalogPart],
  listings: [Listing],
) -> Descriptions {
  proved require rows_by_number.keys() == parts.map(part => part.number)
  claim keep_to_own_words(result, rows, parts, listings)

  var descriptions = Map<PartId?, Map<PartId, Text>>()
  var first_units = List<Unit?>.filled(parts.size, none)
  for assembly, best in best_rows(rows, rows_by_number) {
    invariant keep_to_own_words(descriptions, rows, parts, listings)

    var lines = Map<PartId, Text>()
    for id, ranked in best {
      (part, own) = (parts[id], rows[ranked.row].entry.description)
      borrows = own.is_empty() and not listings[part.definition].contents.is_empty()
      words = if borrows { part.description[..] } else { own[..] }
      if not words.is_empty() { lines[id] = keep_to_one_unit(edit first_units[id], words) }
    }

    descriptions[assembly] = lines
  }

  descriptions
}

// A line's rows of 0 are passed over unless it has no others, since one may say "Deleted".
type Rank = (Bool, Detail)

fn rank_of(entry: Entry) -> Rank { (not entry.quantity.is_zero(), detail_of(entry)) }

data RankedRow { row: Size, rank: Rank }

// Of the rows that put a part in an assembly, returns the first with the highest rank.
fn best_rows(
  rows: [Row],
  rows_by_number: Map<Text, List<Size>>,
) -> Map<PartId?, Map<PartId, RankedRow>> {
  claim every assembly, by_part in result {
    every id, ranked in by_part {
      rows.get(ranked.row) is some(row) and puts(row, id, assembly, rows, rows_by_number.keys())
    }
  }

  part_of_row = rows.map(row => {
    rows_by_number.position(row.entry.number) else panic("each row's part has been gathered")
  })

  var best = Map<PartId?, Map<PartId, RankedRow>>()
  for at, row in rows {
    assembly = row.parent.map(parent => part_of_row[parent])
    ranked = RankedRow { row: at, rank: rank_of(row.entry) }
    edit chosen = best.get_or_insert(assembly, Map()).get_or_insert(part_of_row[at], ranked)
    if ranked.rank > chosen.rank { chosen = ranked }
  }

  best
}
