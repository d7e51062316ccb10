// Reads indented parts reports into shared assemblies, and writes them back. C++ calls this through
// cpp/parts.hpp.

import big { Nat }
import ./core/catalog { Catalog }
import ./core/choice { Reading, combine_choices, interpret }
import ./core/columns
import ./core/convention as conventions
import ./core/fidelity { has_own_words, is_true_to, reading_is_true, words_are_own }
import ./core/level
import ./core/plain { parse_plain }
import ./core/problem as problems
import ./core/quantity { Quantity }
import ./core/row { ParsedReport }
import ./core/spreadsheet { parse_table }
import ./core/structure as structures
import ./core/writer

pub type ColumnNames = columns.ColumnNames
pub type Convention = conventions.Convention
pub type Form = writer.Form
pub type LevelStyle = level.LevelStyle
pub type Problem = problems.Problem
pub type ProblemKind = problems.ProblemKind
pub type TableOptions = spreadsheet.TableOptions
pub type WriteOptions = writer.WriteOptions

// In lowest terms, so a whole number has a denominator of 1.
pub data Fraction { numerator: Int, denominator: Int }

// An exact quantity. `text` is like 12, 0.25 or 1/3. `fraction` is none if it needs over 63 bits.
pub data Amount { text: Text, fraction: Fraction? }

// So much of the part that has this number.
pub data Item { number: Text, amount: Amount }

// `components` is what goes into one of this part, and is empty for a basic part. `line` is the
// report's line that defines the part.
pub data Part { number: Text, description: Text, line: Int, components: List<Item> }

// A report that has been read. Nothing changes it afterward.
pub type PartsList { reading: Reading }

// Reads a plain report in UTF-8. With `chosen` as none, it works out the convention if it can.
export fn read_report(report: [u8], chosen: Convention?) -> PartsList fails Problem {
  claim if succeeds {
    parse_plain(report) returns parsed and result.is_read_from(parsed, chosen)
  }

  claim if parse_plain(report) returns parsed {
    if PartsList(parsed, chosen) fails problem { fails problem } else { succeeds }
  }

  PartsList(parse_plain(report), chosen)
}

// Reads a table in UTF-8, whose cells are separated by tabs, commas or semicolons.
export fn read_table(report: [u8], options: TableOptions, chosen: Convention?) -> PartsList
    fails Problem {
  claim if succeeds {
    parse_table(report, options) returns parsed and result.is_read_from(parsed, chosen)
  }

  claim if parse_table(report, options) returns parsed {
    if PartsList(parsed, chosen) fails problem { fails problem } else { succeeds }
  }

  PartsList(parse_table(report, options), chosen)
}

spec fn PartsList.is_read_from(self, parsed: ParsedReport, chosen: Convention?) -> Bool {
  every used: Convention {
    if @reading.is_by(used) {
      is_true_to(@reading.structure, parsed.rows, used)
        and has_own_words(@reading.structure, parsed.rows)
        and (chosen is none or chosen == used)
        and (parsed.declaration is none or parsed.declaration?.convention == used)
    }
  }
}

fn PartsList.new(take parsed: ParsedReport, chosen: Convention?) -> PartsList fails Problem {
  claim if succeeds { result.is_read_from(parsed, chosen) }

  // Each problem reaches the caller, so no guess takes a question's place, and there are no others.
  claim if combine_choices(parsed.declaration, chosen) returns choice {
    if Catalog(parsed) returns gathered {
      if interpret(gathered, choice) fails problem { fails problem } else { succeeds }
    } else {
      Catalog(parsed) fails problem and fails problem
    }
  }

  convention = combine_choices(parsed.declaration, chosen)
  catalog = Catalog(parsed)

  // Keeping the rows to the end would take a quarter more memory.
  spec rows = parsed.rows
  _ = take parsed

  reading = interpret(catalog, convention)
  prove every used: Convention {
    if reading.is_by(used) {
      is_true_to(reading.structure, rows, used) and has_own_words(reading.structure, rows)
    }
  } by {
    reading_is_true(rows, catalog, reading.structure, used)
    words_are_own(rows, catalog, reading.structure, used)
  }

  PartsList { reading }
}

// Returns the convention that the report was read by, or none if it made no difference.
export fn PartsList.convention(self) -> Convention? {
  claim every used: Convention { @reading.is_by(used) == (result is none or result == used) }

  @reading.convention
}

// Returns what's at the report's top level, which is usually one finished product.
export fn PartsList.top_level(self) -> List<Item> {
  claim @are_items(result, @reading.structure.top_level)

  @items(@reading.structure.top_level)
}

// Returns every assembly and basic part once, in the order that the report first names them.
export fn PartsList.parts(self) -> List<Part> {
  claim result.size == @reading.structure.parts.size
  claim every id, part in @reading.structure.parts {
    result[id].number == part.number and @are_items(result[id].components, part.components)
  }

  @reading.structure.parts.map(part => {
    components = @items(part.components)
    Part { number: part.number, description: part.description, line: part.line, components }
  })
}

// Returns how much of each basic part the whole report needs, in order of part number.
export fn PartsList.totals(self) -> List<Item> {
  claim any needs: List<structures.Need> {
    @reading.structure.has_totals(needs)
      and result.size == needs.size
      and every at, need in needs { is_item(result[at], need.number, need.quantity) }
  }

  @reading.structure.totals().map(need => item(need.number, need.quantity))
}

// Returns the list as a report, whose first line states its convention.
export fn PartsList.write(self, options: WriteOptions) -> Text fails Problem {
  claim if succeeds {
    @has_same_totals_as(result, options.omits_zeros) and result.size <= options.max_bytes
  }

  claim if succeeds { writer.is_report_of(result, @reading.structure, options) }

  // Orders are placed from this report, so it's read back before anyone sees it.
  report = writer.write_report(@reading.structure, options)
  if not @has_same_totals_as(report, options.omits_zeros) {
    panic("a rewritten report has different totals")
  }

  report
}

// With `omits_zeros`, a part whose total is 0 is as good as one that isn't there.
fn PartsList.has_same_totals_as(self, report: Str, omits_zeros: Bool = false) -> Bool {
  claim if result {
    read_report(report, none) returns rewritten and any needs: List<structures.Need> {
      @reading.structure.has_totals(needs) and any found: List<structures.Need> {
        rewritten.reading.structure.has_totals(found)
          and if omits_zeros { above_zero(found) == above_zero(needs) } else { found == needs }
      }
    }
  }

  other = read_report(report, none) catch _ { return false }
  var after = other.reading.structure.totals(), before = @reading.structure.totals()
  if omits_zeros {
    after.retain(need => not need.quantity.is_zero())
    before.retain(need => not need.quantity.is_zero())
  }

  after == before
}

spec fn above_zero(needs: [structures.Need]) -> [structures.Need] {
  needs.filter(need => need.quantity.numerator.value() > 0)
}

spec fn PartsList.are_items(self, items: [Item], components: [structures.Component]) -> Bool {
  items.size == components.size and every at, component in components {
    @reading.structure.parts.get(component.part) is some(part)
      and is_item(items[at], part.number, component.quantity)
  }
}

fn PartsList.items(self, components: [structures.Component]) -> List<Item> {
  claim @are_items(result, components)

  parts = @reading.structure.parts
  components.map(component => item(parts[component.part].number, component.quantity))
}

spec fn is_item(found: Item, number: Str, quantity: Quantity) -> Bool {
  opaque
  (numerator, denominator) = (quantity.numerator.value(), quantity.denominator.value())
  found.number == number and match found.amount.fraction {
    some(fraction) => fraction.numerator == numerator and fraction.denominator == denominator
    none => max(numerator, denominator) >= 1 << 63
  }
}

fn item(number: Str, quantity: Quantity) -> Item {
  claim is_item(result, number, quantity)

  Item { number, amount: Amount { text: "{quantity}", fraction: fraction_of(quantity) } }
}

fn fraction_of(quantity: Quantity) -> Fraction? {
  claim if result is some(fraction) {
    fraction.numerator == quantity.numerator.value()
      and fraction.denominator == quantity.denominator.value()
  }

  Fraction {
    numerator: try to_int(quantity.numerator),
    denominator: try to_int(quantity.denominator),
  }
}

fn to_int(number: Nat) -> Int? { Int.of(try number.to_u64()) }
