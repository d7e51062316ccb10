// Tests a convention against the assemblies that a report lists more than once.

import ./catalog { Catalog }
import ./convention { Convention }
import ./listing { Listing, PartId }
import ./problem { Problem }
import ./quantity { are_in_proportion, is_proportion }

// The listing at position `repeat` disagrees with its assembly's definition about `part`.
pub data Conflict { repeat: Size, part: PartId }

spec fn Conflict.rules_out(self, catalog: Catalog, convention: Convention) -> Bool {
  catalog.listings.get(@repeat) is some(repeat)
    and differ_about(@part, catalog.definition(repeat.part), repeat, convention)
}

spec fn Conflict.involves(self, catalog: Catalog, line: Int) -> Bool {
  catalog.listings.get(@repeat) is some(repeat)
    and (catalog.definition(repeat.part).is_line_about(@part, line)
      or repeat.is_line_about(@part, line))
}

// Whether these are just the lines of a conflict that rules out the convention.
pub spec fn lines_rule_out(lines: [Int], catalog: Catalog, convention: Convention) -> Bool {
  any conflict: Conflict {
    conflict.rules_out(catalog, convention)
      and every line: Int { lines.has(line) == conflict.involves(catalog, line) }
  }
}

// The same, for a conflict under each convention. Those may be the same conflict.
pub spec fn lines_rule_out_both(lines: [Int], catalog: Catalog) -> Bool {
  any one: Conflict {
    any other: Conflict {
      one.rules_out(catalog, :per_parent)
        and other.rules_out(catalog, :total)
        and are_lines_of(lines, catalog, one, other)
    }
  }
}

spec fn are_lines_of(lines: [Int], catalog: Catalog, one: Conflict, other: Conflict) -> Bool {
  opaque
  every line: Int {
    lines.has(line) == (one.involves(catalog, line) or other.involves(catalog, line))
  }
}

// A convention fits if every listing of a part agrees with that part's definition.
pub spec fn fits(catalog: Catalog, convention: Convention) -> Bool {
  every listing in catalog.listings { agree(catalog.definition(listing.part), listing, convention) }
}

pub fn find_conflicts(catalog: Catalog, convention: Convention) -> List<Conflict> {
  claim result.is_empty() == fits(catalog, convention)
  claim every conflict in result { conflict.rules_out(catalog, convention) }

  var conflicts = List<Conflict>()
  for repeat, listing in catalog.listings {
    if find_difference(catalog.definition(listing.part), listing, convention) is some(part) {
      conflicts.push(Conflict { repeat, part })
    }
  }

  conflicts
}

// Two listings agree if one of each holds the same amounts of the same parts, in any order.
spec fn agree(first: Listing, repeat: Listing, convention: Convention) -> Bool {
  (every part, _ in repeat.contents { first.contents.has(part) })
    and every part, usage in first.contents {
      repeat.contents.get(part) is some(other) and match convention {
        :per_parent => usage.quantity == other.quantity
        :total => is_proportion(usage.quantity, first.quantity, other.quantity, repeat.quantity)
      }
    }
}

spec fn differ_about(
  part: PartId,
  first: Listing,
  repeat: Listing,
  convention: Convention,
) -> Bool {
  match (first.contents.get(part), repeat.contents.get(part)) {
    (some(usage), some(other)) => match convention {
      :per_parent => usage.quantity != other.quantity
      :total => not is_proportion(usage.quantity, first.quantity, other.quantity, repeat.quantity)
    }
    (none, none) => false
    else => true
  }
}

fn find_difference(first: Listing, repeat: Listing, convention: Convention) -> PartId? {
  claim (result is none) == agree(first, repeat, convention)
  claim if result is some(part) { differ_about(part, first, repeat, convention) }

  for part, _ in repeat.contents {
    if not first.contents.has(part) { return part }
  }

  for part, usage in first.contents {
    other = repeat.contents.get(part) else return part
    is_same = match convention {
      :per_parent => usage.quantity == other.quantity
      :total => are_in_proportion(usage.quantity, first.quantity, other.quantity, repeat.quantity)
    }

    if not is_same { return part }
  }

  none
}

// Returns the two listings' lines, and those in them that have the part that they disagree about.
pub fn Conflict.lines(self, catalog: Catalog) -> List<Int> {
  claim every line: Int { result.has(line) == @involves(catalog, line) }

  repeat = catalog.listings[@repeat]
  catalog.definition(repeat.part).lines_about(@part) + repeat.lines_about(@part)
}

// Returns a sentence that quotes the quantities as the report has them.
pub fn Conflict.explain(self, catalog: Catalog) -> Text {
  repeat = catalog.listings[@repeat]
  first = catalog.definition(repeat.part)
  "{quote(catalog, first, @part)}, but {quote(catalog, repeat, @part)}"
}

fn quote(catalog: Catalog, listing: Listing, part: PartId) -> Text {
  amount = if listing.contents.get(part) is some(usage) { "{usage.quantity}" } else { "no" }
  assembly = "{listing.quantity} {catalog.parts[listing.part].number}"
  "line {listing.line} lists {assembly} with {amount} {catalog.parts[part].number}"
}

// Explains why neither convention fits, given each one's conflicts. A listing that's wrong under
// both is the likeliest mistake, and the others may only show which convention was meant.
pub fn fits_neither(catalog: Catalog, per_parent: [Conflict], total: [Conflict]) -> Problem {
  require not per_parent.is_empty(), not total.is_empty()
  proved require every conflict in per_parent { conflict.rules_out(catalog, :per_parent) }
  proved require every conflict in total { conflict.rules_out(catalog, :total) }
  claim result.kind is :conflict
  claim lines_rule_out_both(result.lines, catalog)

  wrong_as_totals = Map.of(total, conflict => (conflict.repeat, conflict))
  if per_parent.first_where(conflict => wrong_as_totals.has(conflict.repeat)) is some(conflict) {
    other = wrong_as_totals[conflict.repeat]
    if other == conflict {
      explanation = "conflicting definitions: {conflict.explain(catalog)}"
      problem = Problem(:conflict, conflict.lines(catalog), explanation)
      prove are_lines_of(problem.lines, catalog, conflict, other)
      return problem
    }

    return rule_out_both(catalog, conflict, other)
  }

  rule_out_both(catalog, per_parent[0], total[0])
}

fn rule_out_both(catalog: Catalog, per_parent: Conflict, total: Conflict) -> Problem {
  claim result.kind is :conflict and are_lines_of(result.lines, catalog, per_parent, total)

  Problem(
    :conflict,
    per_parent.lines(catalog) + total.lines(catalog),
    "the quantities can't be per parent ({per_parent.explain(catalog)}), "
      + "and can't be totals ({total.explain(catalog)})",
  )
}
