// A plain model of a product, and the reports that a supplier would print for it. It calls nothing
// of the library's.

import random { Rng }
import ../parts { Convention, Form, LevelStyle }
import ./number { Number, fraction, whole }

pub const part_count = 6

pub table Measure | above: u64                 | below: u64 {
  one             | 1                          | 1
  two             | 2                          | 1
  three           | 3                          | 1
  zero            | 0                          | 1
  half            | 1                          | 2
  decimal         | 19                         | 10
  thirds          | 2                          | 3
  sevenths        | 22                         | 7
  beyond_int      | 10_000_000_000_000_000_001 | 1
}

type Measures = [Measure?; part_count]

// `uses[a][b]` is how many of part b go into one of part a. Only b > a counts, so nothing contains
// itself. Part 0 is always at the top level.
pub data Sketch { top_level: Measures, uses: [Measures; part_count] }

pub data Use { part: Int, quantity: Number }

// `contents` has what goes into one of each part.
pub data Product { top_level: List<Use>, contents: Map<Int, List<Use>> }

pub fn Sketch.product(self) -> Product {
  var top_level = @top_level, contents = Map<Int, List<Use>>()
  top_level[0] = top_level[0] else :one
  for part in 0..part_count { contents[part] = @uses_among(@uses[part], part + 1) }
  Product { top_level: @uses_among(top_level, 0), contents }
}

fn Sketch.uses_among(self, measures: Measures, first: Int) -> List<Use> {
  var uses = List<Use>()
  for part in first..part_count {
    drawn = measures[part] else continue

    // Only a basic part may have a quantity of 0.
    is_assembly = @uses[part][part + 1..].any(inner => inner is not none)
    measure = if drawn is :zero and is_assembly { Measure.one } else { drawn }
    uses.push(Use { part, quantity: fraction(measure.above, measure.below) })
  }

  uses
}

// Bit n of `masks[part]` makes part n's quantity 0 in that part, if it's basic. The last mask is
// for the top level.
pub fn Product.with_zeros(self, masks: [u8]) -> Product {
  contents = Map.of(@contents.keys(), part => (part, @zeroed(@contents[part], masks[part])))
  Product { top_level: @zeroed(@top_level, masks[part_count]), contents }
}

fn Product.zeroed(self, uses: [Use], mask: u8) -> List<Use> {
  uses.map(use => {
    is_zero = @contents[use.part].is_empty() and (mask >> use.part) & 1 == 1
    Use { part: use.part, quantity: if is_zero { whole(0) } else { use.quantity } }
  })
}

// Adds up each basic part's lines in the expanded report of totals, and spells them as
// `2 P1, 6 P3`.
pub fn Product.totals(self) -> Text {
  var totals = Map<Int, Number>()
  for line in @lines(Style { convention: :total, form: :expanded, levels: :dots }) {
    if @contents[line.part].is_empty() {
      totals[line.part] = line.quantity.plus(totals.get(line.part) else whole(0))
    }
  }

  totals.keys().sorted().map(part => "{totals[part]} P{part}").join(", ")
}

pub data Line {
  level: Int,
  part: Int,
  quantity: Number,
  says_see_above: Bool = false,
  has_sign: Bool = false,
  description: Text = "",
}

pub data Style { convention: Convention, form: Form, levels: LevelStyle }

pub fn Product.lines(self, style: Style) -> List<Line> {
  var lines = List<Line>()
  for use in @top_level {
    @add_lines(edit lines, Line { level: 0, part: use.part, quantity: use.quantity }, style)
  }

  lines
}

fn Product.add_lines(self, edit lines: List<Line>, line: Line, style: Style) {
  is_repeat =
    lines.any(earlier => earlier.part == line.part) and not @contents[line.part].is_empty()
  if is_repeat and style.form is :abbreviated {
    return lines.push(Line { ..line, says_see_above: true })
  }

  lines.push(line)
  for use in @contents[line.part] {
    quantity = use.quantity.times(if style.convention is :total { line.quantity } else { whole(1) })
    @add_lines(edit lines, Line { level: line.level + 1, part: use.part, quantity }, style)
  }
}

// Strikes out each line of 0, unless that would leave nothing in its assembly or at the top level.
pub fn without_zeros(lines: [Line]) -> List<Line> {
  parents = List.filled_by(lines.size, at => {
    lines[..at].find_last_where(above => above.level < lines[at].level)
  })

  positions = List.filled_by(lines.size, at => Int(at))
  needed = positions.filter(at => lines[at].quantity != whole(0))
  positions
    .filter(at => needed.has(at) or not needed.any(other => parents[other] == parents[at]))
    .map(at => lines[at])
}

// Returns the lines of a sound but untidy report. Each listing has its own order, a part may take
// two lines in one assembly, and any repeat may say "see above", even ahead of its definition.
pub fn Product.untidy_lines(self, convention: Convention, seed: Int) -> List<Line> {
  var supplier = Supplier { product: self, convention, rng: random.new(seed) }
  supplier.lines(@top_level, 0, whole(1))
}

type Supplier { product: Product, convention: Convention, rng: Rng, listed: Set<Int> = Set() }

fn Supplier.lines(edit self, uses: [Use], level: Int, parent: Number) -> List<Line> {
  var blocks = List<List<Line>>()
  for use in uses {
    quantity = use.quantity.times(if @convention is :total { parent } else { whole(1) })
    shares: List<Number> = if @rng.chance(0.2) {
      [fraction(1, 3), fraction(2, 3)]
    } else {
      [whole(1)]
    }

    for share in shares {
      blocks.push(@block(Line { level, part: use.part, quantity: quantity.times(share) }))
    }
  }

  @rng.shuffle(edit blocks)
  blocks.flat_map(block => block)
}

fn Supplier.block(edit self, line: Line) -> List<Line> {
  if @listed.has(line.part) and @rng.chance(0.5) { return [Line { ..line, says_see_above: true }] }

  @listed.add(line.part)
  var lines = @lines(@product.contents[line.part], line.level + 1, line.quantity)
  lines.insert(0, line)
  lines
}

type PartIndex = Int where 0 <= it < part_count

// A mistake that a supplier might make on one line.
pub type Flaw =
  | other_quantity
  | zero
  | negative
  | other_part(PartIndex)
  | extra_part(PartIndex)
  | missing
  | deeper
  | too_deep
  | false_reference
  | lost_reference

pub type Flaws = List<(Flaw, u8)> where it.size <= 2

pub fn with_flaws(take lines: List<Line>, flaws: Flaws) -> List<Line> {
  for (flaw, place) in flaws {
    at = place % lines.size
    match flaw {
      :other_quantity => lines[at].quantity = lines[at].quantity.plus(whole(1))
      :zero => lines[at].quantity = whole(0)
      :negative => lines[at].has_sign = true
      :other_part(part) => lines[at].part = part
      :extra_part(part) => {
        level = lines[at].level + 1
        lines.insert(at + 1, Line { level, part, quantity: whole(1), says_see_above: true })
      }
      :missing => if lines.size > 1 { _ = lines.remove(at) }
      :deeper => lines[at].level += 1
      :too_deep => lines[at].level += 2
      :false_reference => lines[at].says_see_above = true
      :lost_reference => lines[at].says_see_above = false
    }
  }

  lines
}

pub fn printed(lines: [Line], style: Style) -> Text {
  lines
    .map(line => {
      level = if style.levels is :dots { ".".repeat(line.level) } else { "{line.level}  " }
      sign = if line.has_sign { "-" } else { "" }
      description = if line.description.is_empty() { "" } else { "  {line.description}" }
      remark = if line.says_see_above { "  see above" } else { "" }
      "{level}P{line.part}  {sign}{line.quantity}{description}{remark}\n"
    })
    .join("")
}
