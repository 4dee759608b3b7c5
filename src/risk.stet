// Products and sums of likelihoods, as decimals with 18 significant digits.
//
// Floats would rank wrongly: 0.1 * 0.01 wouldn't tie with 0.001, and a combination of many rare
// causes would round to zero.
import ./tree { Likelihood }

const smallest_digits = 100_000_000_000_000_000

// It's `digits` times ten to the `exponent`. Apart from `zero`, there are always 18 digits, so
// comparing the fields in order compares the values.
pub type Risk { exponent: Int, digits: Int }
pub Risk is Equal
pub Risk is Ordered

// Its exponent is below that of any product of a tree's likelihoods.
pub const zero = Risk { exponent: -1_000_000, digits: 0 }
pub const certain = Risk { exponent: -17, digits: smallest_digits }

pub fn Risk.of(likelihood: Likelihood) -> Risk {
  (digits, exponent) = likelihood.decimal_digits() else panic("a likelihood is finite")
  normalized(digits, exponent)
}

fn normalized(exact_digits: i128, exact_exponent: Int) -> Risk {
  if exact_digits == 0 { return zero }
  var digits = exact_digits, exponent = exact_exponent
  while digits < smallest_digits {
    digits *= 10
    exponent -= 1
  }

  while digits >= 10 * smallest_digits {
    digits /= 10
    exponent += 1
  }

  Risk { exponent, digits: Int(digits) }
}

pub fn Risk.times(self, other: Risk) -> Risk {
  // Most of the digits to drop go in one division, since this runs for each cause of each
  // combination.
  normalized(i128(@digits) * other.digits / smallest_digits, @exponent + other.exponent + 17)
}

pub fn Risk.plus(self, other: Risk) -> Risk {
  (larger, smaller) = if self < other { (other, self) } else { (self, other) }
  gap = larger.exponent - smaller.exponent
  if gap >= 18 { return larger }
  normalized(larger.digits + smaller.digits / Int(10).pow(gap), larger.exponent)
}

// Returns the nearest float, which is 0 below about 1e-324.
pub fn Risk.to_float(self) -> F64 { F64.from_decimal(@digits, @exponent) }

// Returns what fraction of `whole` this is, to six places.
pub fn Risk.share_of(self, whole: Risk) -> F64 {
  require whole != zero

  (F64.from_decimal(@digits, @exponent - whole.exponent) / F64(whole.digits)).round_to(6)
}
