// Units of measure. They're recognized only so that metres are never added to centimetres.

import unicode

// A hyphen or a full stop inside a word isn't among these, as `L-bracket` and `M2.5` aren't units.
const separators = ascii_set(` ,;:()[]{}<>`)

pub table Unit | symbol: Str | other_spellings: Str {
  piece        | "ea"        | "each pc pcs piece pieces"
  millimetre   | "mm"        | "millimetre millimetres millimeter millimeters"
  centimetre   | "cm"        | "centimetre centimetres centimeter centimeters"
  metre        | "m"         | "metre metres meter meters"
  kilometre    | "km"        | "kilometre kilometres kilometer kilometers"
  inch         | "in"        | "inch inches"
  foot         | "ft"        | "foot feet"
  yard         | "yd"        | "yds yard yards"
  square_metre | "m2"        | "m²"
  cubic_metre  | "m3"        | "m³"
  milligram    | "mg"        | "milligram milligrams"
  gram         | "g"         | "gram grams"
  kilogram     | "kg"        | "kgs kilogram kilograms"
  ounce        | "oz"        | "ounce ounces"
  pound        | "lb"        | "lbs pound pounds"
  millilitre   | "ml"        | "millilitre millilitres milliliter milliliters"
  litre        | "l"         | "litre litres liter liters"
  gallon       | "gal"       | "gallon gallons"
}

// Nearly every row is looked up, and comparing it with each spelling in turn would be slow.
const units_by_spelling: Map<Text, Unit> = index_spellings()

fn index_spellings() -> Map<Text, Unit> {
  var units = Map<Text, Unit>()
  for unit in Unit.all {
    units[unit.symbol] = unit
    for word in unit.other_spellings.words() { units[word] = unit }
  }

  units
}

// Returns the unit that a description begins with.
pub fn unit_of(description: Str) -> Unit? {
  if description.is_empty() { return none }

  text = description.trim_start_chars(separators)
  word = text[..text.find_in(separators) else text.size].trim_suffix(".").lower_ascii()
  units_by_spelling.get(word)
}

// What a row's quantity is measured in. Only a table's unit cell can name a unit that isn't listed,
// and its letter case is then folded.
pub type Measure = listed(Unit) | other(Text)

pub Measure is Shown {
  fn text(self) -> Text {
    match self {
      :listed(unit) => unit.symbol
      :other(name) => name
    }
  }
}

pub fn measure_in_description(description: Str) -> Measure? { :listed(try unit_of(description)) }

// `cell` has single spaces between its words. All of it counts, so `kg (dry)` isn't `kg (wet)`.
pub fn measure_in_cell(cell: Str) -> Measure? {
  if cell.is_empty() { return none }

  word = cell.trim_chars(separators).trim_suffix(".").trim_end_chars(separators).lower_ascii()
  if units_by_spelling.get(word) is some(unit) { return :listed(unit) }
  :other(unicode.fold_full(cell))
}
