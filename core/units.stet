// Units of measure. They're recognized only so that metres are never added to centimetres.

// A hyphen or a full stop inside a word isn't among these, as `L-bracket` and `M2.5` aren't units.
const separators = ascii_set(` ,;:()[]{}<>`)

// Returns the unit that a description begins with, in one spelling for each unit.
pub fn unit_of(description: Str) -> Text? {
  text = description.trim_start_chars(separators)
  word = text[..text.find_in(separators) else text.size].trim_suffix(".").lower_ascii()
  match word {
    "ea" | "each" | "pc" | "pcs" => "ea"
    "m²" => "m2"
    "m³" => "m3"
    "mm" | "cm" | "m" | "in" | "ft" | "yd" | "m2" | "m3" => word
    "mg" | "g" | "kg" | "oz" | "lb" | "ml" | "l" | "gal" => word
    else => none
  }
}
