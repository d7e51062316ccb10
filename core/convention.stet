// The two meanings that a report's quantities can have.

import ./quantity { Quantity }

pub type Convention =
  // How many go into one of the assembly above.
  | per_parent
  // How many the finished product needs at this place in it.
  | total

// Returns how many of a part go into one parent, given the quantities on their two lines.
pub fn Convention.in_one_parent(self, written: Quantity, parent: Quantity) -> Quantity {
  require not parent.is_zero()
  claim match self {
    :per_parent => result == written
    :total => result.times_is(parent, written)
  }

  match self {
    :per_parent => written
    :total => written.divided_by(parent)
  }
}

pub fn Convention.label(self) -> Str {
  match self {
    :per_parent => "per parent"
    :total => "total"
  }
}

// The line by which a report can state its convention.
pub fn Convention.declaration(self) -> Text { "Quantities: {@label()}" }

pub fn parse_declaration(text: Str) -> Convention? {
  spaced = text.words().list().join(" ")
  Convention.all.first_where(convention => spaced.equals_no_case_ascii(convention.declaration()))
}
