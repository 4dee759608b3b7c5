// Arithmetic on likelihoods, as decimals with 18 significant digits.
//
// Floats would rank wrongly: 0.1 * 0.01 wouldn't tie with 0.001, and a combination of many rare
// causes would round to zero.
part proofs/risk

import ./tree { Figure }

const smallest_digits = 100_000_000_000_000_000

// It's `digits` times ten to the `exponent`. Apart from `zero`, there are always 18 digits, so
// comparing the fields in order compares the values.
pub type Risk { exponent: Int, digits: Int }
  claim (@digits == 0 and @exponent == zero_exponent)
    or smallest_digits <= @digits < 10 * smallest_digits

pub Risk is Equal
pub Risk is Ordered

const zero_exponent = -1_000_000  // It's below that of any product of a tree's likelihoods.

pub const zero = Risk { exponent: zero_exponent, digits: 0 }
pub const certain = Risk { exponent: -17, digits: smallest_digits }

// Whether this is `digits` times ten to the `exponent`, with any digits past the 18th dropped.
spec fn Risk.is_cut_from(self, digits: Int, exponent: Int) -> Bool {
  if digits == 0 { return @digits == 0 }
  @digits > 0
    and if @exponent <= exponent {
      @digits == digits * Int(10).power(exponent - @exponent)
    } else {
      @digits == digits / Int(10).power(@exponent - exponent)
    }
}

pub fn Risk.of(likelihood: Figure) -> Risk {
  claim likelihood.decimal_digits() is some((digits, exponent))
    and result.is_cut_from(digits, exponent)
  claim result.is_within(1)

  (digits, exponent) = likelihood.decimal_digits() else panic("a likelihood is finite")
  normalized(digits, exponent)
}

fn normalized(exact_digits: i128, exact_exponent: Int) -> Risk {
  require 0 <= exact_digits < 100 * smallest_digits
  claim result.is_cut_from(exact_digits, exact_exponent)
  claim result.digits == 0 or result.exponent >= exact_exponent - 17 by {
    if exact_exponent - result.exponent >= 18 {
      power_grows_with_exponent(10, 18, exact_exponent - result.exponent)
    }
  }

  claim if exact_digits >= smallest_digits {
    result.exponent == exact_exponent + if exact_digits < 10 * smallest_digits { 0 } else { 1 }
  }

  if exact_digits == 0 { return zero }
  var digits = exact_digits, exponent = exact_exponent
  while digits < smallest_digits {
    digits *= 10
    exponent -= 1
  }

  if digits >= 10 * smallest_digits {
    digits /= 10
    exponent += 1
  }

  Risk { exponent, digits: Int(digits) }
}

pub fn Risk.times(self, other: Risk) -> Risk {
  claim result.is_cut_from(@digits * other.digits, @exponent + other.exponent)

  // Most of the digits to drop go in one division, since this runs for each cause of each
  // combination.
  normalized(i128(@digits) * other.digits / smallest_digits, @exponent + other.exponent + 17)
}

// Multiplies by `above` and divides by `below`, and only then drops any digits.
pub fn Risk.times_ratio(self, above: Risk, below: Risk) -> Risk {
  require below != zero

  // The extra digit keeps the quotient from having fewer than 18.
  digits = i128(@digits) * above.digits * 10 / below.digits
  exponent = @exponent + above.exponent - below.exponent - 1
  if digits < 10 * smallest_digits { return normalized(digits, exponent) }
  normalized(digits / 10, exponent + 1)
}

pub fn Risk.plus(self, other: Risk) -> Risk {
  spec unit = min(@exponent, other.exponent)
  claim if unit >= zero_exponent {
    result.is_cut_from(@in_units_of(unit) + other.in_units_of(unit), unit)
  }

  claim if self < other { result.is_sum_of(other, self) } else { result.is_sum_of(self, other) }

  (larger, smaller) = if self < other { (other, self) } else { (self, other) }
  gap = larger.exponent - smaller.exponent
  proof division_of_sum(larger.digits, smaller.digits, Int(10).power(gap))
  prove if gap >= 18 { smaller.digits < Int(10).power(gap) } by {
    power_grows_with_exponent(10, 18, gap)
  }

  if gap >= 18 { return larger }
  normalized(larger.digits + smaller.digits / Int(10).pow(gap), larger.exponent)
}

pub fn Risk.minus(self, smaller: Risk) -> Risk {
  require smaller <= self

  gap = @exponent - smaller.exponent
  if gap == 0 { return normalized(@digits - smaller.digits, @exponent) }

  // With one extra digit, the difference is either exact or has at least 18. Rounding up what's
  // taken away then drops the digits past those.
  taken = smaller.digits.ceil_div(Int(10).pow(min(gap - 1, 18)))
  normalized(i128(@digits) * 10 - taken, @exponent - 1)
}

proof fn division_of_sum(whole: Int, part: Int, divisor: Int) {
  require whole >= 0, part >= 0, divisor > 0
  claim (whole * divisor + part) / divisor == whole + part / divisor
}

// This risk as a whole number of units, where a unit is ten to the power `unit`.
spec fn Risk.in_units_of(self, unit: Int) -> Int { @digits * Int(10).power(@exponent - unit) }

// Risks compare as their values do. Like the claim of `plus`, this leaves out any that's too small
// for a tree to make.
pub proof fn order_follows_value(a: Risk, b: Risk) {
  require a.exponent >= zero_exponent, b.exponent >= zero_exponent

  spec unit = min(a.exponent, b.exponent)
  claim (a < b) == (a.in_units_of(unit) < b.in_units_of(unit))
}

// Returns the nearest float, which is 0 below about 1e-324.
pub fn Risk.to_float(self) -> F64 { F64.from_decimal(@digits, @exponent) }

// Returns what fraction of `whole` this is, to six places.
pub fn Risk.share_of(self, whole: Risk) -> F64 {
  require whole != zero

  (F64.from_decimal(@digits, @exponent - whole.exponent) / F64(whole.digits)).round_to(6)
}
