// What a column can be for, and its usual names. Both kinds of heading take their names from here,
// and plain_heading.stet says how a plain report's differs from a table's.

pub table Purpose | usual_names: Str {
  level           | "Level, Lvl"
  outline         | "Item, Item No."
  part            | "Part, Part No., Part Number, Component"
  quantity        | "Qty, Quantity"
  description     | "Description"
  unit            | "Unit, UOM, Unit of Measure, Units, U/M, UM"
}

pub fn Purpose.names(self) -> List<Text> { @usual_names.split(',').map(name => "{name.trim()}") }
