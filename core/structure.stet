// The shared assemblies, with every quantity per parent, whatever the report's convention was.

import ./catalog { Catalog }
import ./convention { Convention }
import ./listing { Contents, PartId }
import ./order { has_each_once, place }
import ./quantity { Quantity }

pub data Component { part: PartId, quantity: Quantity }

// A basic part has no components. `line` is the one that defines the part.
pub data Part { number: Text, description: Text, line: Int, components: List<Component> }

pub type Structure {
  pub readonly parts: List<Part>,
  pub readonly top_level: List<Component>,
  // Every part, each after all that it contains.
  pub readonly bottom_up: List<u32>,
}
  claim @parts.all_distinct(part => part.number)
  claim has_each_once(@bottom_up, @parts.size)
  // No assembly contains itself.
  claim every id, part in @parts {
    every inner in part.components { place(@bottom_up, inner.part) < place(@bottom_up, id) }
  }

pub fn Structure.new(catalog: Catalog, convention: Convention) -> Structure {
  parts = catalog.parts.map(part => {
    listing = catalog.listings[part.definition]
    components = components_of(listing.contents, listing.quantity, convention)
    Part { number: part.number, description: part.description, line: listing.line, components }
  })

  // Nothing is above the top level, so its quantities mean the same under both conventions.
  top_level = components_of(catalog.top_level, Quantity.whole(1), convention)
  Structure { parts, top_level, bottom_up: catalog.bottom_up }
}

fn components_of(contents: Contents, parent: Quantity, convention: Convention) -> List<Component> {
  contents.map((part, usage) => {
    Component { part, quantity: convention.in_one_parent(usage.quantity, parent) }
  })
}

pub data Need { number: Text, quantity: Quantity }

// Returns how much of each basic part the whole report needs, in order of part number. Each
// assembly is visited once, however many times it's used.
pub fn Structure.totals(self) -> List<Need> {
  var needed = List.filled(@parts.size, Quantity.whole(0)), totals = List<Need>()
  for component in @top_level { needed[component.part] = component.quantity }

  // All that contain a part come before it, so its total is complete by its turn.
  for id in reverse @bottom_up {
    part = @parts[id]

    // An assembly's total is let go, since down a long chain each is longer than the last.
    total = replace(edit needed[id], Quantity.whole(0))
    for component in part.components {
      needed[component.part] = needed[component.part].plus(total.times(component.quantity))
    }

    if part.components.is_empty() { totals.push(Need { number: part.number, quantity: total }) }
  }

  totals.sorted_by(need => need.number[..])
}
