// Exact quantities. They're fractions of any size, because a total that's shared among three
// parents has no decimal form, and products down a deep structure outgrow an Int.

import big { Nat }
import system
import ./ratio { Ratio }

// It's kept in lowest terms, so `==` compares values.
pub type Quantity { pub readonly numerator: Nat, pub readonly denominator: Nat }
  claim @denominator.value() > 0

// The exact value, which is what each claim of exact arithmetic is about. The laws in ratio.stet
// say what such a claim means for numerators and denominators.
pub spec fn Quantity.value(self) -> Ratio {
  opaque
  Ratio(@numerator.value(), @denominator.value())
}

pub fn Quantity.whole(count: u64) -> Quantity {
  claim result.numerator.value() == count and result.denominator.value() == 1

  Quantity { numerator: Nat.from_u64(count), denominator: Nat.from_u64(1) }
}

pub fn Quantity.is_zero(self) -> Bool { @numerator.is_zero() }

pub fn Quantity.plus(self, other: Quantity) -> Quantity {
  claim result.value() == @value().plus(other.value()) by {
    ratio.sum_of_ratios(
      @numerator.value(),
      @denominator.value(),
      other.numerator.value(),
      other.denominator.value(),
    )
  }

  sum = @numerator.mul(other.denominator).add(other.numerator.mul(@denominator))
  in_lowest_terms(sum, @denominator.mul(other.denominator))
}

pub fn Quantity.times(self, other: Quantity) -> Quantity {
  claim result.value() == @value().times(other.value()) by { product_of_values(self, other) }

  in_lowest_terms(@numerator.mul(other.numerator), @denominator.mul(other.denominator))
}

pub fn Quantity.divided_by(self, divisor: Quantity) -> Quantity {
  require not divisor.is_zero()
  claim result.value().times(divisor.value()) == @value() by {
    above = @numerator.value() * divisor.denominator.value()
    below = @denominator.value() * divisor.numerator.value()
    ratio.product_of_ratios(above, below, divisor.numerator.value(), divisor.denominator.value())
    ratio.equal_ratios(
      above * divisor.numerator.value(),
      below * divisor.denominator.value(),
      @numerator.value(),
      @denominator.value(),
    )
  }

  in_lowest_terms(@numerator.mul(divisor.denominator), @denominator.mul(divisor.numerator))
}

// Whether `a / b` is `c / d`, in a form that doesn't divide. `scales_alike` ties it to the values.
pub spec fn is_proportion(a: Quantity, b: Quantity, c: Quantity, d: Quantity) -> Bool {
  (a.numerator.value() * d.numerator.value()) * (b.denominator.value() * c.denominator.value())
    == (b.numerator.value() * c.numerator.value()) * (a.denominator.value() * d.denominator.value())
}

// If `a / b` is `c / d`, the factor that takes `b` to `a` also takes `d` to `c`.
pub proof fn scales_alike(factor: Ratio, a: Quantity, b: Quantity, c: Quantity, d: Quantity) {
  require is_proportion(a, b, c, d), not b.is_zero(), factor.times(b.value()) == a.value()
  claim factor.times(d.value()) == c.value()

  prove a.value().times(d.value()) == b.value().times(c.value()) by {
    product_of_values(a, d)
    ratio.equal_ratios(
      a.numerator.value() * d.numerator.value(),
      a.denominator.value() * d.denominator.value(),
      b.numerator.value() * c.numerator.value(),
      b.denominator.value() * c.denominator.value(),
    )
  }

  ratio.times_associates(b.value(), factor, d.value())
  ratio.cancels(b.value(), factor.times(d.value()), c.value())
}

proof fn product_of_values(a: Quantity, b: Quantity) {
  claim a.value().times(b.value()) == Ratio(
    a.numerator.value() * b.numerator.value(),
    a.denominator.value() * b.denominator.value(),
  )

  ratio.product_of_ratios(
    a.numerator.value(),
    a.denominator.value(),
    b.numerator.value(),
    b.denominator.value(),
  )
}

pub fn are_in_proportion(a: Quantity, b: Quantity, c: Quantity, d: Quantity) -> Bool {
  claim result == is_proportion(a, b, c, d)

  left = a.numerator.mul(d.numerator).mul(b.denominator.mul(c.denominator))
  right = b.numerator.mul(c.numerator).mul(a.denominator.mul(d.denominator))
  left.compare(right) == 0
}

fn in_lowest_terms(take numerator: Nat, take denominator: Nat) -> Quantity {
  require not denominator.is_zero()
  claim result.value() == Ratio(numerator.value(), denominator.value()) by {
    ratio.equal_ratios(
      result.numerator.value(),
      result.denominator.value(),
      numerator.value(),
      denominator.value(),
    )
  }

  // Nearly every quantity is whole, and needs no search for a common factor.
  if denominator.to_u64() == 1 { return Quantity { numerator, denominator } }

  common = numerator.gcd(denominator)
  Quantity {
    numerator: without_factor(numerator, common) else panic("a gcd divides both numbers"),
    denominator: without_factor(denominator, common) else panic("a gcd divides both numbers"),
  }
}

// Returns `number / factor`, or none if that isn't whole.
fn without_factor(number: Nat, factor: Nat) -> Nat? {
  claim if result is some(rest) {
    factor.value() > 0 and rest.value() * factor.value() == number.value()
  }

  division = try number.div_rem(factor)
  if division.remainder.is_zero() { division.quotient } else { none }
}

// Reads a whole number, a decimal or a fraction, such as 12, 0.25, .5 or 1/3. A comma is refused,
// since 1,500 is fifteen hundred to one supplier and one and a half to another.
pub fn Quantity.parse(text: Str) -> Quantity? {
  (above, below) = text.cut('/')
  if below is some(digits) {
    denominator = try parse_digits(digits)
    if denominator.is_zero() { return none }
    return in_lowest_terms(try parse_digits(above), denominator)
  }

  (whole, after_point) = text.cut('.')
  decimals = after_point else ""
  in_lowest_terms(try parse_digits("{whole}{decimals}"), power_of_ten(decimals.size))
}

// There's no limit on digits, so that whatever is written can be read again.
fn parse_digits(digits: Str) -> Nat? { Nat.parse_decimal(digits, system.no_limit) }

fn power_of_ten(exponent: Size) -> Nat { Nat.from_u64(10).pow(exponent) }

// It's written as a decimal if that's exact, and otherwise as a fraction.
pub Quantity is Shown {
  fn text(self) -> Text {
    if @denominator.to_u64() == 1 { return @numerator.decimal() }

    // If the denominator divides any power of ten, it divides this one.
    places = @denominator.bit_length()
    scale =
      without_factor(power_of_ten(places), @denominator) else return "{@numerator}/{@denominator}"
    digits = @numerator.mul(scale).decimal().pad_start(places + 1, '0')
    point = digits.size - places
    "{digits[..point]}.{digits[point..].trim_end_chars("0")}"
  }
}
