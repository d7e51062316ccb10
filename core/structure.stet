// The shared assemblies, with every quantity per parent, whatever the report's convention was.

part proofs/structure

import ./catalog { Catalog }
import ./convention { Convention }
import ./listing { Contents, PartId }
import ./order { has_each_once, place }
import ./quantity { Quantity }
import ./ratio { Ratio }

// `description` is for the part's line in this assembly, and may differ from the part's own.
pub data Component { part: PartId, quantity: Quantity, description: Text }

// A basic part has no components. `line` is the one that defines the part.
pub data Part { number: Text, description: Text, line: Int, components: List<Component> }

pub type Structure {
  pub readonly parts: List<Part>,
  pub readonly top_level: List<Component>,
  // Every part, each after all that it contains.
  pub readonly bottom_up: List<u32>,
}
  claim @parts.all_distinct(part => part.number)
  claim has_each_once(@bottom_up, @parts.size)
  // No assembly contains itself.
  claim every id, part in @parts {
    every inner in part.components { place(@bottom_up, inner.part) < place(@bottom_up, id) }
  }

// Whether each part has the components that its definition gives under this convention.
pub spec fn Structure.is_built_from(self, catalog: Catalog, convention: Convention) -> Bool {
  opaque
  are_components(@top_level, catalog.top_level, Ratio.one())
    and @is_worded_by(catalog)
    and @parts.size == catalog.parts.size
    and every id, part in @parts {
      listing = catalog.listings[catalog.parts[id].definition]
      part.number == catalog.parts[id].number
        and are_components(part.components, listing.contents, convention.count(listing.quantity))
    }
}

// Whether each line has the words that the catalog has for it.
pub spec fn Structure.is_worded_by(self, catalog: Catalog) -> Bool {
  opaque
  are_worded(@top_level, catalog, none)
    and every id, part in @parts { are_worded(part.components, catalog, Size.of(id)) }
}

spec fn are_worded(components: [Component], catalog: Catalog, assembly: PartId?) -> Bool {
  every component in components {
    component.description == catalog.description(assembly, component.part)
  }
}

// Whether `contents` is `count` times these components.
pub spec fn are_components(components: [Component], contents: Contents, count: Ratio) -> Bool {
  components.all_distinct(component => component.part)
    and (every part, _ in contents {
      any component in components { component.part == part }
    })
    and every component in components {
      contents.get(component.part) is some(usage)
        and usage.quantity.value() == component.quantity.value().times(count)
    }
}

pub fn Structure.new(catalog: Catalog, convention: Convention) -> Structure {
  claim result.is_built_from(catalog, convention)

  parts = catalog.parts.map(part => {
    listing = catalog.listings[part.definition]
    components =
      components_of(catalog, listing.part, listing.contents, listing.quantity, convention)
    Part { number: part.number, description: part.description, line: listing.line, components }
  })

  // Nothing is above the top level, so its quantities mean the same under both conventions.
  top_level = components_of(catalog, none, catalog.top_level, Quantity.whole(1), convention)
  Structure { parts, top_level, bottom_up: catalog.bottom_up }
}

fn components_of(
  catalog: Catalog,
  assembly: PartId?,
  contents: Contents,
  parent: Quantity,
  convention: Convention,
) -> List<Component> {
  claim are_components(result, contents, convention.count(parent))
  claim are_worded(result, catalog, assembly)

  contents.map((part, usage) => {
    quantity = convention.in_one_parent(usage.quantity, parent)
    Component { part, quantity, description: catalog.description(assembly, part) }
  })
}

// Returns the same parts, without the components whose quantity is 0. An assembly or a top level
// that has only zeros keeps them, or it would read back as a basic part or as an empty report.
pub fn Structure.without_zeros(self) -> Structure {
  claim result.is_without_zeros(self)

  // Nothing becomes empty, and just as much of every part is needed.
  claim result.top_level.is_empty() == @top_level.is_empty()
  claim every id in 0..@parts.size { result.inside(id).is_empty() == @inside(id).is_empty() }
  claim every id in 0..@parts.size {
    result.amount_in(result.top_level, id) == @amount_in(@top_level, id)
  } by {
    @zeros_add_nothing(result, @top_level, id)
  }

  parts = @parts.map(part => Part { ..part, components: drop_zeros(part.components) })
  Structure { parts, top_level: drop_zeros(@top_level), bottom_up: @bottom_up }
}

fn drop_zeros(components: [Component]) -> List<Component> {
  claim are_without_zeros(result, components)

  needed = components.filter(component => not component.quantity.is_zero())
  if needed.is_empty() { components } else { needed }
}

pub spec fn Structure.is_without_zeros(self, whole: Structure) -> Bool {
  opaque
  are_without_zeros(@top_level, whole.top_level)
    and @parts.size == whole.parts.size
    and every id, part in whole.parts {
      @parts[id].number == part.number
        and @parts[id].description == part.description
        and are_without_zeros(@parts[id].components, part.components)
    }
}

spec fn are_without_zeros(kept: [Component], all: [Component]) -> Bool {
  if every component in all { component.quantity.numerator.value() == 0 } {
    kept == all
  } else {
    kept == above_zero(all)
  }
}

spec fn above_zero(components: [Component]) -> [Component] {
  components.filter(component => component.quantity.numerator.value() > 0)
}

pub data Need { number: Text, quantity: Quantity }

// How much of `part` there is in these components, at any depth. That's the sum, over every use of
// it, of the quantities multiplied on the way down.
pub spec fn Structure.amount_in(self, components: [Component], part: Int) -> Ratio {
  decreases (height(@bottom_up, components), components.size)

  last = components.last() else return Ratio.zero()
  in_one = if last.part == part { Ratio.one() } else { @amount_in(@inside(last.part), part) }
  @amount_in(components[..components.size - 1], part).plus(last.quantity.value().times(in_one))
}

pub spec fn Structure.inside(self, id: Int) -> [Component] {
  if 0 <= id < @parts.size { @parts[id].components } else { [] }
}

// Whether `needs` has each basic part once, with its total, and in order of part number.
pub spec fn Structure.has_totals(self, needs: [Need]) -> Bool {
  opaque
  (every need in needs {
    any id in 0..@parts.size { @is_total(need, id) }
  })
    and (every id, part in @parts {
      if part.components.is_empty() {
        any need in needs { @is_total(need, id) }
      }
    })
    and every at in 1..needs.size { needs[at - 1].number < needs[at].number }
}

spec fn Structure.is_total(self, need: Need, id: Int) -> Bool {
  0 <= id < @parts.size
    and @parts[id].components.is_empty()
    and need.number == @parts[id].number
    and need.quantity.value() == @amount_in(@top_level, id)
}

// Returns how much of each basic part the whole report needs, in order of part number. Each
// assembly is visited once, however many times it's used.
pub fn Structure.totals(self) -> List<Need> {
  claim @has_totals(result)

  var needed = List.filled(@parts.size, Quantity.whole(0)), totals = List<Need>()
  prove every part in 0..@parts.size { @owed(needed, part) == Ratio.zero() } by {
    @owed_directly(needed, part)
  }

  @add_needs(edit needed, @top_level, Quantity.whole(1))
  prove every part in 0..@parts.size { @owed(needed, part) == @amount_in(@top_level, part) } by {
    ratio.zero_and_one(@amount_in(@top_level, part))
  }

  // All that contain a part come before it, so its total is complete by its turn.
  for at, id in reverse @bottom_up {
    invariant @is_accounted_for(needed, at)
    invariant @has_totals_from(totals, at)

    spec before = needed
    part = @parts[id]

    // An assembly's total is let go, since down a long chain each is longer than the last.
    total = replace(edit needed[id], Quantity.whole(0))
    spec cleared = needed
    @add_needs(edit needed, part.components, total)
    proof @after_turn(before, cleared, needed, at)

    if part.components.is_empty() { totals.push(Need { number: part.number, quantity: total }) }
  }

  totals.sorted_by(need => need.number[..])
}

// Adds what goes directly into `count` of an assembly that has these components.
fn Structure.add_needs(
  self,
  edit needed: List<Quantity>,
  components: [Component],
  count: Quantity,
) {
  claim @is_passed_down(old needed, needed, components, count.value())

  proof @nothing_passed_down(needed, count.value())
  for at, component in components {
    spec before = needed
    needed[component.part] = needed[component.part].plus(count.times(component.quantity))
    proof @one_more_passed_down(old needed, before, needed, components, at, count.value())
  }
}
