import ./tree { Likelihood }

test "decimal products and sums are exact, so equal risks tie" {
  expect Risk.of(0.1).times(Risk.of(0.01)) == Risk.of(0.001)
  expect Risk.of(0.1).plus(Risk.of(0.2)) == Risk.of(0.3)
  expect Risk.of(0.6).plus(Risk.of(0.7)).to_float() == 1.3
  expect Risk.of(1.0) == certain
}

test "zero is below every risk, and adds nothing" {
  tiny = Risk.of(5e-324)
  var product = certain
  for _ in 0..200 { product = product.times(tiny) }
  expect zero < product and product < tiny
  expect zero.plus(product) == product and zero.plus(zero) == zero and zero.times(tiny) == zero
  expect zero.to_float() == 0.0 and zero.share_of(product) == 0.0
}

test "risks that are too small for a float still have an order and a share" {
  rare = Risk.of(1e-200).times(Risk.of(1e-200))
  rarer = rare.times(Risk.of(0.25))
  expect rare.to_float() == 0.0 and rarer < rare
  expect rarer.share_of(rare.plus(rarer)) == 0.2
}

type Digits = Int where 1 <= it <= 1_000_000_000_000
type Places = Int where 12 <= it <= 40

fn likelihood(digits: Digits, places: Places) -> Likelihood { F64.from_decimal(digits, -places) }

test "risks agree with floats" (a: Digits, a_places: Places, b: Digits, b_places: Places) {
  (x, y) = (likelihood(a, a_places), likelihood(b, b_places))
  expect Risk.of(x).to_float() == x and (Risk.of(x) < Risk.of(y)) == (x < y)
  expect Risk.of(x).times(Risk.of(y)).to_float().is_near(x * y, x * y * 1e-15)
  expect Risk.of(x).plus(Risk.of(y)).to_float().is_near(x + y, (x + y) * 1e-15)
}
