// The two meanings that a report's quantities can have.

pub type Convention =
  // How many go into one of the assembly above.
  | per_parent
  // How many the finished product needs at this place in it.
  | total
