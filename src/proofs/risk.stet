// Why dropping digits never turns a smaller product or sum into the larger one.
part of risk

// Whether it's zero, or at least what this many likelihoods can be multiplied down to.
pub spec fn Risk.is_within(self, factors: Int) -> Bool {
  @digits == 0 or @exponent + 17 >= -400 * factors
}

// This is far more than a tree has.
pub const max_factors = 1_000

pub proof fn times_keeps_order(a: Risk, b: Risk, above_a: Risk, above_b: Risk, factors: Int) {
  require 0 <= factors < max_factors
  require a.is_within(factors), above_a.is_within(factors), b.is_within(1), above_b.is_within(1)
  require a <= above_a, b <= above_b
  claim a.times(b) <= above_a.times(above_b)
  claim a.times(b).is_within(factors + 1) and above_a.times(above_b).is_within(factors + 1)
}

pub proof fn plus_keeps_order(a: Risk, b: Risk, above_a: Risk, above_b: Risk) {
  require a.is_within(max_factors), above_a.is_within(max_factors)
  require b.is_within(max_factors), above_b.is_within(max_factors)
  require a <= above_a, b <= above_b
  claim a.plus(b) <= above_a.plus(above_b)
  claim a.plus(b).is_within(max_factors) and above_a.plus(above_b).is_within(max_factors)

  (larger, smaller) = if a < b { (b, a) } else { (a, b) }
  (above_larger, above_smaller) = if above_a < above_b {
    (above_b, above_a)
  } else {
    (above_a, above_b)
  }

  shifting_keeps_order(smaller, above_smaller, above_larger.exponent)
  shifts_add_up(smaller, larger.exponent, above_larger.exponent)
}

// The digits of this risk that are left when it's written with a larger exponent.
spec fn Risk.shifted_to(self, exponent: Int) -> Int {
  @digits / Int(10).power(exponent - @exponent)
}

spec fn Risk.is_sum_of(self, larger: Risk, smaller: Risk) -> Bool {
  sum = larger.digits + smaller.shifted_to(larger.exponent)
  if larger.digits == 0 { return smaller.digits != 0 or @digits == 0 }
  if sum < 10 * smallest_digits {
    @digits == sum and @exponent == larger.exponent
  } else {
    @digits == sum / 10 and @exponent == larger.exponent + 1
  }
}

proof fn shifts_add_up(risk: Risk, first: Int, second: Int) {
  require risk.exponent <= first <= second
  claim risk.shifted_to(second) == risk.shifted_to(first) / Int(10).power(second - first)

  power_of_sum(10, first - risk.exponent, second - first)
}

proof fn shifting_keeps_order(low: Risk, high: Risk, exponent: Int) {
  require low <= high, high.exponent <= exponent, high.digits > 0 or low.digits == 0
  claim low.shifted_to(exponent) <= high.shifted_to(exponent)

  shifts_add_up(low, high.exponent, exponent)
}
