// What it means for the assemblies to be true to a report's rows, in terms of those two alone.

import ./catalog { Catalog }
import ./conflict { fits }
import ./convention { Convention }
import ./description { are_own_words }
import ./listing { Contents, PartId, is_contents, rows_inside, sum_of }
import ./quantity { scales_alike }
import ./ratio { Ratio }
import ./row { Row }
import ./structure { Component, Structure, are_components }

// Whether the structure has just the rows' parts, and every listing of a part, and not only the
// first, has just that part's components.
pub spec fn is_true_to(structure: Structure, rows: [Row], convention: Convention) -> Bool {
  opaque
  numbers = structure.parts.map(part => part.number)
  are_listed(structure.top_level, Ratio.one(), rows, none, numbers)
    and (every row in rows { numbers.has(row.entry.number) })
    and (every part in structure.parts {
      any row in rows {
        is_listing_of(row, part.number)
          and (part.components.is_empty() or not row.entry.quantity.is_zero())
      }
    })
    and every at, row in rows {
      every part in structure.parts {
        if is_listing_of(row, part.number) {
          are_listed(
            part.components,
            convention.count(row.entry.quantity),
            rows,
            Size.of(at),
            numbers,
          )
        }
      }
    }
}

spec fn is_listing_of(row: Row, number: Text) -> Bool {
  row.entry.number == number and not row.entry.says_see_above
}

// Whether the rows directly inside `parent` add up to `count` times each of these components, and
// have no other part.
spec fn are_listed(
  components: [Component],
  count: Ratio,
  rows: [Row],
  parent: Size?,
  numbers: [Text],
) -> Bool {
  opaque
  components.all_distinct(component => component.part)
    and (every component in components {
      numbers.get(component.part) is some(number)
        and rows_inside(rows, parent, number).size > 0
        and sum_of(rows_inside(rows, parent, number)) == component.quantity.value().times(count)
    })
    and every row in rows {
      if row.parent == parent {
        any component in components { numbers.get(component.part) == row.entry.number }
      }
    }
}

pub proof fn reading_is_true(
  rows: [Row],
  catalog: Catalog,
  structure: Structure,
  convention: Convention,
) {
  require catalog.is_made_from(rows),
    fits(catalog, convention),
    structure.is_built_from(catalog, convention)
  claim is_true_to(structure, rows, convention)

  numbers = structure.parts.map(part => part.number)
  prove numbers == catalog.parts.map(part => part.number)
  components_are_listed(structure.top_level, catalog.top_level, Ratio.one(), rows, none, numbers)
  prove every id, part in structure.parts {
    rows.get(catalog.listings[catalog.parts[id].definition].row) is some(row)
      and is_listing_of(row, part.number)
      and (part.components.is_empty() or not row.entry.quantity.is_zero())
  } by {
    definition = catalog.listings[catalog.parts[id].definition]
    prove if part.components.size > 0 { definition.contents.has(part.components[0].part) }
  }

  prove every repeat in catalog.listings {
    are_listed(
      structure.parts[repeat.part].components,
      convention.count(repeat.quantity),
      rows,
      repeat.row,
      numbers,
    )
  } by {
    first = catalog.listings[catalog.parts[repeat.part].definition]
    components = structure.parts[repeat.part].components
    count = convention.count(repeat.quantity)
    prove are_components(components, first.contents, convention.count(first.quantity))
    prove every component in components {
      repeat.contents.get(component.part) is some(usage)
        and usage.quantity.value() == component.quantity.value().times(count)
    } by {
      if convention is :total {
        scales_alike(
          component.quantity.value(),
          first.contents[component.part].quantity,
          first.quantity,
          repeat.contents[component.part].quantity,
          repeat.quantity,
        )
      }
    }

    components_are_listed(components, repeat.contents, count, rows, repeat.row, numbers)
  }
}

proof fn components_are_listed(
  components: [Component],
  contents: Contents,
  count: Ratio,
  rows: [Row],
  parent: Size?,
  numbers: [Text],
) {
  require are_components(components, contents, count), is_contents(contents, rows, parent, numbers)
  require numbers.size <= Size.max_items(), every row in rows { numbers.has(row.entry.number) }
  claim are_listed(components, count, rows, parent, numbers)
}

// Whether no basic part's line has words from anywhere but its rows in that line's assembly.
pub spec fn has_own_words(structure: Structure, rows: [Row]) -> Bool {
  opaque
  have_own_words(structure.top_level, none, structure, rows) and every id, part in structure.parts {
    have_own_words(part.components, Size.of(id), structure, rows)
  }
}

spec fn have_own_words(
  components: [Component],
  assembly: PartId?,
  structure: Structure,
  rows: [Row],
) -> Bool {
  numbers = structure.parts.map(part => part.number)
  every component in components {
    if structure.parts.get(component.part) is some(part) and part.components.is_empty() {
      are_own_words(component.description, component.part, assembly, rows, numbers)
    }
  }
}

pub proof fn words_are_own(
  rows: [Row],
  catalog: Catalog,
  structure: Structure,
  convention: Convention,
) {
  require catalog.is_made_from(rows), structure.is_built_from(catalog, convention)
  claim has_own_words(structure, rows)

  numbers = structure.parts.map(part => part.number)
  prove numbers == catalog.parts.map(part => part.number)
  prove every id, part in structure.parts {
    part.components.is_empty() == catalog.listings[catalog.parts[id].definition].contents.is_empty()
  } by {
    contents = catalog.listings[catalog.parts[id].definition].contents
    prove if part.components.size > 0 { contents.has(part.components[0].part) }
    prove if contents.size > 0 {
      any component in part.components { component.part == contents.key_at(0) }
    }
  }

  prove every id, part in structure.parts {
    every assembly: PartId? {
      if part.components.is_empty() {
        are_own_words(catalog.description(assembly, id), id, assembly, rows, numbers)
      }
    }
  }
}
