// Units of measure. They're recognized only so that metres are never added to centimetres.

// A hyphen or a full stop inside a word isn't among these, as `L-bracket` and `M2.5` aren't units.
const separators = ascii_set(` ,;:()[]{}<>`)

// Returns the unit that a description begins with, in one spelling for each unit.
pub fn unit_of(description: Str) -> Text? {
  text = description.trim_start_chars(separators)
  word = text[..text.find_in(separators) else text.size].trim_suffix(".").lower_ascii()
  match word {
    "ea" | "each" | "pc" | "pcs" | "piece" | "pieces" => "ea"
    "mm" | "millimetre" | "millimetres" | "millimeter" | "millimeters" => "mm"
    "cm" | "centimetre" | "centimetres" | "centimeter" | "centimeters" => "cm"
    "m" | "metre" | "metres" | "meter" | "meters" => "m"
    "km" | "kilometre" | "kilometres" | "kilometer" | "kilometers" => "km"
    "in" | "inch" | "inches" => "in"
    "ft" | "foot" | "feet" => "ft"
    "yd" | "yds" | "yard" | "yards" => "yd"
    "m2" | "m²" => "m2"
    "m3" | "m³" => "m3"
    "mg" | "milligram" | "milligrams" => "mg"
    "g" | "gram" | "grams" => "g"
    "kg" | "kgs" | "kilogram" | "kilograms" => "kg"
    "oz" | "ounce" | "ounces" => "oz"
    "lb" | "lbs" | "pound" | "pounds" => "lb"
    "ml" | "millilitre" | "millilitres" | "milliliter" | "milliliters" => "ml"
    "l" | "litre" | "litres" | "liter" | "liters" => "l"
    "gal" | "gallon" | "gallons" => "gal"
    else => none
  }
}
