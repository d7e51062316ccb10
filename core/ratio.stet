// Fractions for claims to use. Each value has just one form, so `==` compares values, and a proof
// can use the laws at the end of this file without looking at numerators.

pub spec type Ratio { pub readonly above: Int, pub readonly below: Int }
  claim @above >= 0 and @below > 0 and lowest_terms(@above, @below) == (@above, @below)

// Returns `above / below`.
pub spec fn Ratio.new(above: Int, below: Int) -> Ratio {
  opaque

  require above >= 0, below > 0
  claim result.above * below == above * result.below

  terms = lowest_terms(above, below)
  proof same_lowest_terms(terms.0, terms.1, above, below)
  Ratio { above: terms.0, below: terms.1 }
}

pub spec fn Ratio.zero() -> Ratio { Ratio(0, 1) }
pub spec fn Ratio.one() -> Ratio { Ratio(1, 1) }

pub spec fn Ratio.plus(self, other: Ratio) -> Ratio {
  opaque
  Ratio(@above * other.below + other.above * @below, @below * other.below)
}

pub spec fn Ratio.times(self, other: Ratio) -> Ratio {
  opaque
  Ratio(@above * other.above, @below * other.below)
}

// This is Euclid's algorithm, with its steps undone on the way back.
spec fn lowest_terms(above: Int, below: Int) -> (Int, Int) {
  opaque

  require above >= 0, below > 0
  decreases above + below
  claim result.0 >= 0 and result.1 > 0 and result.0 * below == above * result.1

  if above == 0 { return (0, 1) }
  if above >= below {
    rest = lowest_terms(above - below, below)
    return (rest.0 + rest.1, rest.1)
  }

  rest = lowest_terms(above, below - above)
  (rest.0, rest.1 + rest.0)
}

proof fn same_lowest_terms(a: Int, b: Int, c: Int, d: Int) {
  require a >= 0, b > 0, c >= 0, d > 0, a * d == c * b
  decreases a + b
  claim lowest_terms(a, b) == lowest_terms(c, d)

  if a >= b {
    same_lowest_terms(a - b, b, c - d, d)
  } else if a > 0 {
    same_lowest_terms(a, b - a, c, d - c)
  }
}

pub proof fn equal_ratios(a: Int, b: Int, c: Int, d: Int) {
  require a >= 0, b > 0, c >= 0, d > 0
  claim (Ratio(a, b) == Ratio(c, d)) == (a * d == c * b)

  if a * d == c * b { same_lowest_terms(a, b, c, d) }
}

pub proof fn sum_of_ratios(a: Int, b: Int, c: Int, d: Int) {
  require a >= 0, b > 0, c >= 0, d > 0
  claim Ratio(a, b).plus(Ratio(c, d)) == Ratio(a * d + c * b, b * d)

  (x, y) = (Ratio(a, b), Ratio(c, d))
  equal_ratios(x.above * y.below + y.above * x.below, x.below * y.below, a * d + c * b, b * d)
}

pub proof fn product_of_ratios(a: Int, b: Int, c: Int, d: Int) {
  require a >= 0, b > 0, c >= 0, d > 0
  claim Ratio(a, b).times(Ratio(c, d)) == Ratio(a * c, b * d)

  (x, y) = (Ratio(a, b), Ratio(c, d))
  equal_ratios(x.above * y.above, x.below * y.below, a * c, b * d)
}

proof fn is_own_ratio(x: Ratio) { claim x == Ratio(x.above, x.below) }

pub proof fn zero_and_one(x: Ratio) {
  claim x.plus(Ratio.zero()) == x and Ratio.zero().plus(x) == x
  claim x.times(Ratio.one()) == x and Ratio.one().times(x) == x
  claim x.times(Ratio.zero()) == Ratio.zero() and Ratio.zero().times(x) == Ratio.zero()

  is_own_ratio(x)
  product_of_ratios(x.above, x.below, 1, 1)
  product_of_ratios(x.above, x.below, 0, 1)
  equal_ratios(0, x.below, 0, 1)
}

pub proof fn commutes(x: Ratio, y: Ratio) {
  claim x.plus(y) == y.plus(x) and x.times(y) == y.times(x)
}

pub proof fn plus_associates(x: Ratio, y: Ratio, z: Ratio) {
  claim x.plus(y).plus(z) == x.plus(y.plus(z))

  is_own_ratio(x)
  sum_of_ratios(x.above * y.below + y.above * x.below, x.below * y.below, z.above, z.below)
  sum_of_ratios(x.above, x.below, y.above * z.below + z.above * y.below, y.below * z.below)
}

pub proof fn times_associates(x: Ratio, y: Ratio, z: Ratio) {
  claim x.times(y).times(z) == x.times(y.times(z))

  is_own_ratio(x)
  product_of_ratios(x.above * y.above, x.below * y.below, z.above, z.below)
  product_of_ratios(x.above, x.below, y.above * z.above, y.below * z.below)
}

pub proof fn distributes(x: Ratio, y: Ratio, z: Ratio) {
  claim x.times(y.plus(z)) == x.times(y).plus(x.times(z))

  (above, below) = (y.above * z.below + z.above * y.below, y.below * z.below)
  is_own_ratio(x)
  product_of_ratios(x.above, x.below, above, below)
  sum_of_ratios(x.above * y.above, x.below * y.below, x.above * z.above, x.below * z.below)
  equal_ratios(
    x.above * above,
    x.below * below,
    x.above * above * x.below,
    x.below * below * x.below,
  )
}

pub proof fn cancels(factor: Ratio, x: Ratio, y: Ratio) {
  require factor.above > 0, factor.times(x) == factor.times(y)
  claim x == y

  inverse = Ratio(factor.below, factor.above)
  is_own_ratio(factor)
  product_of_ratios(factor.below, factor.above, factor.above, factor.below)
  equal_ratios(factor.below * factor.above, factor.above * factor.below, 1, 1)
  times_associates(inverse, factor, x)
  times_associates(inverse, factor, y)
  zero_and_one(x)
  zero_and_one(y)
}
