import big { Nat }
import ./tree { Likelihood }

test "decimal products and sums are exact, so equal risks tie" {
  expect Risk.of(0.1).times(Risk.of(0.01)) == Risk.of(0.001)
  expect Risk.of(0.1).plus(Risk.of(0.2)) == Risk.of(0.3)
  expect Risk.of(0.6).plus(Risk.of(0.7)).to_float() == 1.3
  expect Risk.of(1.0) == certain
}

test "zero is below every risk, and adds nothing" {
  tiny = Risk.of(5e-324)
  var product = certain
  for _ in 0..200 { product = product.times(tiny) }
  expect zero < product and product < tiny
  expect zero.plus(product) == product and zero.plus(zero) == zero and zero.times(tiny) == zero
  expect zero.to_float() == 0.0 and zero.share_of(product) == 0.0
}

test "risks that are too small for a float still have an order and a share" {
  rare = Risk.of(1e-200).times(Risk.of(1e-200))
  rarer = rare.times(Risk.of(0.25))
  expect rare.to_float() == 0.0 and rarer < rare
  expect rarer.share_of(rare.plus(rarer)) == 0.2
}

type Digits = Int where 1 <= it <= 1_000_000_000_000
type Places = Int where 12 <= it <= 40

fn likelihood(digits: Digits, places: Places) -> Likelihood { F64.from_decimal(digits, -places) }

test "risks agree with floats" (a: Digits, a_places: Places, b: Digits, b_places: Places) {
  (x, y) = (likelihood(a, a_places), likelihood(b, b_places))
  expect Risk.of(x).to_float() == x and (Risk.of(x) < Risk.of(y)) == (x < y)
  expect Risk.of(x).times(Risk.of(y)).to_float().is_near(x * y, x * y * 1e-15)
  expect Risk.of(x).plus(Risk.of(y)).to_float().is_near(x + y, (x + y) * 1e-15)
}

test "differences and ratios are exact, so equal savings tie" {
  expect Risk.of(0.3).minus(Risk.of(0.1)) == Risk.of(0.2)
  expect certain.minus(Risk.of(0.9999999999999999)) == Risk.of(1e-16)
  expect certain.minus(certain) == zero and certain.minus(zero) == certain
  expect certain.minus(Risk.of(5e-324)) == Risk { exponent: -18, digits: 10 * smallest_digits - 1 }
  expect Risk.of(0.00003).times_ratio(Risk.of(0.017), Risk.of(0.003)) == Risk.of(0.00017)
  expect zero.times_ratio(certain, certain) == zero and certain.times_ratio(zero, certain) == zero
}

type AllDigits = Int where smallest_digits <= it < 10 * smallest_digits
type Gap = Int where 0 <= it <= 22

fn whole(digits: Int, zeros: Int = 0) -> Nat {
  Nat.from_u64(u64(digits)).mul(Nat.from_u64(10).pow(zeros))
}

// Whether `found` is the first 18 digits of `above` over `below`.
fn is_cut_ratio(found: Risk, above: Nat, below: Nat) -> Bool {
  scaled = above.mul(whole(1, 40))
  whole(found.digits, found.exponent + 40).mul(below).compare(scaled) <= 0
    and whole(found.digits + 1, found.exponent + 40).mul(below).compare(scaled) > 0
}

test "a ratio is exact to 18 digits" (a: AllDigits, b: AllDigits, c: AllDigits) {
  [x, y, z] = [a, b, c].map(digits => Risk { exponent: 0, digits }) else panic("there are three")
  expect is_cut_ratio(x.times_ratio(y, z), whole(a).mul(whole(b)), whole(c))
}

test "a difference is exact to 18 digits" (a: AllDigits, b: AllDigits, gap: Gap) {
  (larger, smaller) = (Risk { exponent: gap, digits: a }, Risk { exponent: 0, digits: b })
  if larger <= smaller { return }
  exact = whole(a, gap).checked_sub(whole(b)) else panic("it's negative")
  expect is_cut_ratio(larger.minus(smaller), exact, whole(1))
}
