// Finds the lines by which an assembly contains itself.

import ./catalog { CatalogPart }
import ./listing { Listing, PartId }
import ./problem { Problem }

// Whether these lines put each part of `cycle` inside the one before it, all the way round, and
// each of them has a share in that.
pub spec fn shows_cycle(lines: [Int], cycle: [u32], listings: [Listing]) -> Bool {
  opaque
  cycle.size > 0
    and (every at, outer in cycle { shows_link(lines, outer, next_in(cycle, at), listings) })
    and every line in lines { is_on_cycle(line, cycle, listings) }
}

spec fn next_in(cycle: [u32], at: Int) -> PartId {
  require 0 <= at < cycle.size

  if at == cycle.size - 1 { cycle[0] } else { cycle[at + 1] }
}

// Whether these lines have a listing of `outer`, and a line that puts `inner` directly inside it.
spec fn shows_link(lines: [Int], outer: PartId, inner: PartId, listings: [Listing]) -> Bool {
  any listing in listings {
    listing.part == outer
      and lines.has(listing.line)
      and listing.contents.get(inner) is some(usage)
      and usage.lines.first() is some(line)
      and lines.has(line)
  }
}

spec fn is_on_cycle(line: Int, cycle: [u32], listings: [Listing]) -> Bool {
  opaque
  any at, outer in cycle { is_on_link(line, outer, next_in(cycle, at), listings) }
}

spec fn is_on_link(line: Int, outer: PartId, inner: PartId, listings: [Listing]) -> Bool {
  opaque
  any listing in listings {
    listing.part == outer and listing.contents.has(inner) and listing.is_line_about(inner, line)
  }
}

// Maps each part of a cycle to the next.
fn links_of(cycle: [u32]) -> Map<PartId, PartId> {
  claim every at, outer in cycle { result.get(outer) == next_in(cycle, at) }
  claim every outer, _ in result {
    any part in cycle { part == outer }
  }

  var links = Map<PartId, PartId>()
  for at, part in cycle {
    if links.has(part) { panic("a cycle has no part twice") }
    links[part] = cycle[(at + 1) % cycle.size]
  }

  links
}

fn lines_of(links: Map<PartId, PartId>, listings: [Listing]) -> List<Int> {
  claim every outer, inner in links { shows_link(result, outer, inner, listings) }
  claim every line in result {
    any outer, inner in links { is_on_link(line, outer, inner, listings) }
  }

  var missing_links = copy links, lines = List<Int>()
  for listing in listings {
    invariant every outer, next in missing_links { links.get(outer) == next }
    invariant every outer, next in links {
      missing_links.has(outer) or shows_link(lines, outer, next, listings)
    }

    inner = missing_links.get(listing.part) else continue
    usage = listing.contents.get(inner) else continue
    lines.extend([listing.line, usage.lines[0]])
    missing_links.swap_remove(listing.part)
  }

  // The graph library has no claim about the cycle that it finds.
  if not missing_links.is_empty() { panic("each link of a cycle is in some listing") }
  lines
}

// Each part of `cycle` contains the next, and the last contains the first.
pub fn contains_itself(cycle: [u32], parts: [CatalogPart], listings: [Listing]) -> Problem {
  claim result.kind is :contains_itself and shows_cycle(result.lines, cycle, listings)

  links = links_of(cycle)
  lines = lines_of(links, listings)

  prove every line: Int {
    if lines.has(line) { is_on_cycle(line, cycle, listings) }
  }

  first = parts[cycle[0]].number
  path = cycle.map(part => parts[part].number).join(" > ")
  Problem(:contains_itself, lines, "{first} contains itself: {path} > {first}")
}
