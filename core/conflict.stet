// Tests a convention against the assemblies that a report lists more than once.

import ./catalog { Catalog }
import ./convention { Convention }
import ./listing { Listing, PartId }
import ./problem { Problem }
import ./quantity { are_in_proportion, is_proportion }

// The listing at position `repeat` disagrees with its assembly's definition about `part`.
pub data Conflict { repeat: Size, part: PartId }

// A convention fits if every listing of a part agrees with that part's definition.
pub spec fn fits(catalog: Catalog, convention: Convention) -> Bool {
  every listing in catalog.listings { agree(catalog.definition(listing.part), listing, convention) }
}

pub fn find_conflicts(catalog: Catalog, convention: Convention) -> List<Conflict> {
  claim result.is_empty() == fits(catalog, convention)

  var conflicts = List<Conflict>()
  for repeat, listing in catalog.listings {
    if find_difference(catalog.definition(listing.part), listing, convention) is some(part) {
      conflicts.push(Conflict { repeat, part })
    }
  }

  conflicts
}

// Two listings agree if one of each holds the same amounts of the same parts, in any order.
spec fn agree(first: Listing, repeat: Listing, convention: Convention) -> Bool {
  (every part, _ in repeat.contents { first.contents.has(part) })
    and every part, usage in first.contents {
      repeat.contents.get(part) is some(other) and match convention {
        :per_parent => usage.quantity == other.quantity
        :total => is_proportion(usage.quantity, first.quantity, other.quantity, repeat.quantity)
      }
    }
}

fn find_difference(first: Listing, repeat: Listing, convention: Convention) -> PartId? {
  claim (result is none) == agree(first, repeat, convention)

  for part, _ in repeat.contents {
    if not first.contents.has(part) { return part }
  }

  for part, usage in first.contents {
    other = repeat.contents.get(part) else return part
    is_same = match convention {
      :per_parent => usage.quantity == other.quantity
      :total => are_in_proportion(usage.quantity, first.quantity, other.quantity, repeat.quantity)
    }

    if not is_same { return part }
  }

  none
}

// Returns the two listings' lines, and those in them that have the part that they disagree about.
pub fn Conflict.lines(self, catalog: Catalog) -> List<Int> {
  repeat = catalog.listings[@repeat]
  catalog.definition(repeat.part).lines_about(@part) + repeat.lines_about(@part)
}

// Returns a sentence that quotes the quantities as the report has them.
pub fn Conflict.explain(self, catalog: Catalog) -> Text {
  repeat = catalog.listings[@repeat]
  first = catalog.definition(repeat.part)
  "{quote(catalog, first, @part)}, but {quote(catalog, repeat, @part)}"
}

fn quote(catalog: Catalog, listing: Listing, part: PartId) -> Text {
  amount = if listing.contents.get(part) is some(usage) { "{usage.quantity}" } else { "no" }
  assembly = "{listing.quantity} {catalog.parts[listing.part].number}"
  "line {listing.line} lists {assembly} with {amount} {catalog.parts[part].number}"
}

// Explains why neither convention fits, given each one's conflicts. A listing that's wrong under
// both is the likeliest mistake, and the others may only show which convention was meant.
pub fn fits_neither(catalog: Catalog, per_parent: [Conflict], total: [Conflict]) -> Problem {
  require not per_parent.is_empty(), not total.is_empty()
  claim result.kind is :conflict

  wrong_as_totals = Map.of(total, conflict => (conflict.repeat, conflict))
  if per_parent.first_where(conflict => wrong_as_totals.has(conflict.repeat)) is some(conflict) {
    other = wrong_as_totals[conflict.repeat]
    if other == conflict {
      explanation = "conflicting definitions: {conflict.explain(catalog)}"
      return Problem(:conflict, conflict.lines(catalog), explanation)
    }

    return rule_out_both(catalog, conflict, other)
  }

  rule_out_both(catalog, per_parent[0], total[0])
}

fn rule_out_both(catalog: Catalog, per_parent: Conflict, total: Conflict) -> Problem {
  Problem(
    :conflict,
    per_parent.lines(catalog) + total.lines(catalog),
    "the quantities can't be per parent ({per_parent.explain(catalog)}), "
      + "and can't be totals ({total.explain(catalog)})",
  )
}
