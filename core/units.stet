// Units of measure. They're recognized only so that metres are never added to centimetres.

// Returns the unit that a description begins with, in one spelling for each unit.
pub fn unit_of(description: Str) -> Text? {
  word = description.cut(' ').0.trim_suffix(".").lower_ascii()
  match word {
    "ea" | "each" | "pc" | "pcs" => "ea"
    "mm" | "cm" | "m" | "in" | "ft" | "yd" | "m2" | "m3" => word
    "mg" | "g" | "kg" | "oz" | "lb" | "ml" | "l" | "gal" => word
    else => none
  }
}
