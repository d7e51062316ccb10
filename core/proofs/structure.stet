// Why one pass over the parts gives their totals. Trading an assembly for its components doesn't
// change how much of any later part is owed, and by a part's turn nothing that holds it is left.

part of structure

// It gets smaller on the way down from an assembly to its components.
spec fn height(order: [u32], components: [Component]) -> Int {
  claim every component in components { place(order, component.part) < result }
  claim result == 0 or any component in components { place(order, component.part) + 1 == result }

  last = components.last() else return 0
  max(height(order, components[..components.size - 1]), place(order, last.part) + 1)
}

spec fn Structure.amount_in_one(self, assembly: Int, part: Int) -> Ratio {
  if assembly == part { Ratio.one() } else { @amount_in(@inside(assembly), part) }
}

// How much of `part` it takes to make `needed[id]` of each part `id`.
spec fn Structure.owed(self, needed: [Quantity], part: Int) -> Ratio {
  last = needed.last() else return Ratio.zero()
  id = needed.size - 1
  @owed(needed[..id], part).plus(last.value().times(@amount_in_one(id, part)))
}

// What holds of `needed` when the parts from `at` on in `bottom_up` have had their turn.
spec fn Structure.is_accounted_for(self, needed: [Quantity], at: Int) -> Bool {
  opaque
  needed.size == @parts.size and every part in 0..@parts.size {
    if place(@bottom_up, part) < at {
      @owed(needed, part) == @amount_in(@top_level, part)
    } else {
      needed[part].value() == Ratio.zero()
    }
  }
}

// What holds of the totals then.
spec fn Structure.has_totals_from(self, totals: [Need], at: Int) -> Bool {
  (every need in totals {
    any id in 0..@parts.size { place(@bottom_up, id) >= at and @is_total(need, id) }
  })
    and (every id, part in @parts {
      if part.components.is_empty() and place(@bottom_up, id) >= at {
        any need in totals { @is_total(need, id) }
      }
    })
    and totals.all_distinct(need => need.number)
}

// Whether `after` is `before` with `count` times these components added.
spec fn Structure.is_passed_down(
  self,
  before: [Quantity],
  after: [Quantity],
  components: [Component],
  count: Ratio,
) -> Bool {
  opaque
  after.size == before.size
    and (every id in 0..before.size {
      after[id] == before[id] or any component in components { component.part == id }
    })
    and every part in 0..@parts.size {
      @owed(after, part) == @owed(before, part).plus(count.times(@amount_in(components, part)))
    }
}

proof fn Structure.owed_after_adding(
  self,
  before: [Quantity],
  after: [Quantity],
  id: Int,
  extra: Ratio,
  part: Int,
) {
  require 0 <= id < before.size, after.size == before.size
  require after[id].value() == before[id].value().plus(extra)
  require every other in 0..before.size { other == id or after[other] == before[other] }
  decreases before.size
  claim @owed(after, part) == @owed(before, part).plus(extra.times(@amount_in_one(id, part)))

  last = before.size - 1
  rest = @owed(before[..last], part)
  in_one = @amount_in_one(last, part)
  term = before[last].value().times(in_one)
  added = extra.times(@amount_in_one(id, part))
  ratio.plus_associates(rest, term, added)
  if id == last {
    ratio.distributes(in_one, before[id].value(), extra)
    ratio.commutes(in_one, extra)
  } else {
    @owed_after_adding(before[..last], after[..last], id, extra, part)
    ratio.plus_associates(rest, added, term)
  }
}

proof fn Structure.nothing_passed_down(self, needed: [Quantity], count: Ratio) {
  claim @is_passed_down(needed, needed, [], count)

  ratio.zero_and_one(count)
  prove every part in 0..@parts.size {
    @owed(needed, part).plus(Ratio.zero()) == @owed(needed, part)
  }
}

proof fn Structure.one_more_passed_down(
  self,
  start: [Quantity],
  before: [Quantity],
  after: [Quantity],
  components: [Component],
  at: Int,
  count: Ratio,
) {
  require 0 <= at < components.size, components[at].part < before.size, after.size == before.size
  require @is_passed_down(start, before, components[..at], count)
  require every id in 0..before.size { id == components[at].part or after[id] == before[id] }
  require after[components[at].part].value()
    == before[components[at].part].value().plus(count.times(components[at].quantity.value()))
  claim @is_passed_down(start, after, components[..at + 1], count)

  (id, quantity) = (components[at].part, components[at].quantity.value())
  prove every part in 0..@parts.size {
    @owed(after, part)
      == @owed(start, part).plus(count.times(@amount_in(components[..at + 1], part)))
  } by {
    so_far = @amount_in(components[..at], part)
    added = quantity.times(@amount_in_one(id, part))
    @owed_after_adding(before, after, id, count.times(quantity), part)
    ratio.times_associates(count, quantity, @amount_in_one(id, part))
    ratio.distributes(count, so_far, added)
    ratio.plus_associates(@owed(start, part), count.times(so_far), count.times(added))
  }
}

proof fn Structure.absent_from_earlier(self, components: [Component], part: Int) {
  require every component in components {
    place(@bottom_up, component.part) < place(@bottom_up, part)
  }

  decreases (height(@bottom_up, components), components.size)
  claim @amount_in(components, part) == Ratio.zero()

  if components.last() is some(last) {
    @absent_from_earlier(components[..components.size - 1], part)
    @absent_from_earlier(@inside(last.part), part)
    ratio.zero_and_one(last.quantity.value())
    ratio.zero_and_one(Ratio.zero())
  }
}

// If nothing else that's needed holds a part, all that's owed of it is its own need.
proof fn Structure.owed_directly(self, needed: [Quantity], part: Int) {
  require every id, need in needed {
    id == part or need.value() == Ratio.zero() or @amount_in_one(id, part) == Ratio.zero()
  }

  decreases needed.size
  claim @owed(needed, part)
    == if 0 <= part < needed.size { needed[part].value() } else { Ratio.zero() }

  if needed.last() is some(last) {
    id = needed.size - 1
    @owed_directly(needed[..id], part)
    ratio.zero_and_one(last.value())
    ratio.zero_and_one(@amount_in_one(id, part))
    ratio.zero_and_one(@owed(needed[..id], part))
  }
}

// A part's turn clears its need, and passes that down to its components.
proof fn Structure.after_turn(
  self,
  before: [Quantity],
  cleared: [Quantity],
  after: [Quantity],
  at: Int,
) {
  require 0 <= at < @bottom_up.size, @is_accounted_for(before, at + 1), cleared.size == before.size
  require every id, need in cleared {
    if id == @bottom_up[at] { need.value() == Ratio.zero() } else { need == before[id] }
  }

  require @is_passed_down(cleared, after, @inside(@bottom_up[at]), before[@bottom_up[at]].value())
  claim before[@bottom_up[at]].value() == @amount_in(@top_level, @bottom_up[at])
  claim @is_accounted_for(after, at)

  id = Int(@bottom_up[at])
  prove place(@bottom_up, id) == at
  prove every other in 0..before.size {
    if place(@bottom_up, other) < at { @amount_in_one(other, id) == Ratio.zero() }
  } by {
    @absent_from_earlier(@inside(other), id)
  }

  @owed_directly(before, id)

  ratio.zero_and_one(before[id].value())
  prove every part in 0..@parts.size {
    if part != id { @owed(after, part) == @owed(before, part) }
  } by {
    @owed_after_adding(cleared, before, id, before[id].value(), part)
  }
}

// Components hold as much of a part in `shown` as they do here, with or without their zeros.
proof fn Structure.zeros_add_nothing(self, shown: Structure, components: [Component], part: Int) {
  require shown.is_without_zeros(self)
  decreases (height(@bottom_up, components), components.size)
  claim shown.amount_in(components, part) == @amount_in(components, part)
  claim shown.amount_in(above_zero(components), part) == @amount_in(components, part)

  if components.last() is some(last) {
    rest = components[..components.size - 1]
    @zeros_add_nothing(shown, rest, part)
    @zeros_add_nothing(shown, @inside(last.part), part)
    prove shown.amount_in_one(last.part, part) == @amount_in_one(last.part, part)
    if last.quantity.numerator.value() == 0 {
      ratio.equal_ratios(0, last.quantity.denominator.value(), 0, 1)
      prove last.quantity.value() == Ratio.zero()
      ratio.zero_and_one(@amount_in_one(last.part, part))
      ratio.zero_and_one(@amount_in(rest, part))
      prove above_zero(components) == above_zero(rest)
    }
  }
}
