type Positive = u32 where it > 0

fn ratio(numerator: u32, denominator: Positive) -> Quantity {
  Quantity.whole(numerator).divided_by(Quantity.whole(denominator))
}

fn rewritten(text: Str) -> Text? { "{try Quantity.parse(text)}" }

test rewritten {
  "12"      => "12"
  "0"       => "0"
  "0/7"     => "0"
  "007"     => "7"
  "100.000" => "100"
  "2."      => "2"
  ".5"      => "0.5"
  "10.050"  => "10.05"
  "1/1024"  => "0.0009765625"
  "6/4"     => "1.5"
  "2/6"     => "1/3"
  "7/30"    => "7/30"
}

test "anything but a plain number or a fraction is refused" {
  text = each("", ".", "-1", "+1", "1,500", "1e3", "1.2.3", "1/0", "1/", "/2", "1.5/2", "2x", "AR")
  expect Quantity.parse(text) is none
}

test "a quantity that's written reads back the same" (numerator: u32, denominator: Positive) {
  quantity = ratio(numerator, denominator)
  expect Quantity.parse("{quantity}") == quantity
}

test "equal values are ==, however they were reached" (a: u32, b: Positive, c: Positive) {
  quantity = ratio(a, b)
  factor = ratio(b, c)
  expect quantity.times(factor) == ratio(a, c)
  expect quantity.times(factor).divided_by(factor) == quantity
  expect quantity.plus(quantity) == quantity.times(Quantity.whole(2))
}

test "a quantity may have any number of digits" {
  digits = "9".repeat(6_000)
  huge = Quantity.parse(digits) else panic("those are digits")
  expect "{huge.plus(Quantity.whole(1))}" == "1" + "0".repeat(6_000)
}
