// The two meanings that a report's quantities can have.

import ./quantity { Quantity }
import ./ratio { Ratio }

pub type Convention =
  // How many go into one of the assembly above.
  | per_parent
  // How many the finished product needs at this place in it.
  | total

// How many of an assembly the lines inside it are for, given the quantity on its own line.
pub spec fn Convention.count(self, assembly: Quantity) -> Ratio {
  if self is :total { assembly.value() } else { Ratio.one() }
}

// Returns how many of a part go into one parent, given the quantities on their two lines.
pub fn Convention.in_one_parent(self, written: Quantity, parent: Quantity) -> Quantity {
  require not parent.is_zero()
  claim result.value().times(@count(parent)) == written.value() by {
    ratio.zero_and_one(result.value())
  }

  // Equal values aren't proved to be `==`, since being in lowest terms is only tested.
  claim if self is :per_parent { result == written }

  match self {
    :per_parent => written
    :total => written.divided_by(parent)
  }
}

// Returns the quantity for a part's line, given how many go into one parent, and the quantity on
// the parent's line.
pub fn Convention.on_line(self, in_one_parent: Quantity, parent: Quantity) -> Quantity {
  claim result.value() == in_one_parent.value().times(@count(parent)) by {
    ratio.zero_and_one(result.value())
  }

  // As in `in_one_parent`, this says more than that their values are equal.
  claim if self is :per_parent { result == in_one_parent }

  match self {
    :per_parent => in_one_parent
    :total => in_one_parent.times(parent)
  }
}

// A quantity that's written by a convention and read back by it has exactly the same value.
pub proof fn conversion_is_exact(convention: Convention, quantity: Quantity, parent: Quantity) {
  require not parent.is_zero()
  claim if convention.on_line(quantity, parent) returns written {
    if convention.in_one_parent(written, parent) returns read_back {
      read_back.value() == quantity.value()
    }
  }

  if convention is :total and convention.on_line(quantity, parent) returns written {
    if convention.in_one_parent(written, parent) returns read_back {
      ratio.cancels(parent.value(), read_back.value(), quantity.value())
    }
  }
}

pub fn Convention.label(self) -> Str {
  match self {
    :per_parent => "per parent"
    :total => "total"
  }
}

// The line by which a report can state its convention.
pub fn Convention.declaration(self) -> Text { "Quantities: {@label()}" }

pub fn parse_declaration(text: Str) -> Convention? {
  spaced = text.words().list().join(" ")
  Convention.all.first_where(convention => spaced.equals_no_case_ascii(convention.declaration()))
}
