// The model's own fractions, which share no code with the library's quantities.

import big { Nat }

pub data Number { above: Nat, below: Nat }

pub fn whole(count: u64) -> Number { fraction(count, 1) }

pub fn fraction(above: u64, below: u64) -> Number {
  reduced(Nat.from_u64(above), Nat.from_u64(below))
}

pub fn Number.plus(self, other: Number) -> Number {
  reduced(@above.mul(other.below).add(other.above.mul(@below)), @below.mul(other.below))
}

pub fn Number.times(self, other: Number) -> Number {
  reduced(@above.mul(other.above), @below.mul(other.below))
}

pub fn Number.over(self, other: Number) -> Number {
  reduced(@above.mul(other.below), @below.mul(other.above))
}

fn reduced(above: Nat, below: Nat) -> Number {
  common = above.gcd(below)
  Number { above: divided(above, common).0, below: divided(below, common).0 }
}

fn divided(number: Nat, divisor: Nat) -> (Nat, Nat) {
  division = number.div_rem(divisor) else panic("the model never divides by 0")
  (division.quotient, division.remainder)
}

// It's a decimal if long division comes to an end, and otherwise a fraction.
pub Number is Shown {
  fn text(self) -> Text {
    (units, remainder) = divided(@above, @below)
    var decimals = "", left = remainder
    while not left.is_zero() {
      if decimals.size > @below.bit_length() { return "{@above}/{@below}" }

      (digit, rest) = divided(left.mul(Nat.from_u64(10)), @below)
      decimals.add("{digit}")
      left = rest
    }

    if decimals.is_empty() { "{units}" } else { "{units}.{decimals}" }
  }
}

test "the model's arithmetic" {
  expect "{fraction(1, 3).plus(fraction(1, 6))}" == "0.5"
  expect "{fraction(19, 10).times(whole(20))}" == "38"
  expect "{fraction(1, 4).over(fraction(3, 2))}" == "1/6"
}
