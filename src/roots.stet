// Square roots, to the nearest whole number.

// The whole number that's nearest to the square root of a fraction.
pub fn nearest_root(numerator: i128, denominator: Int) -> Int {
  require numerator >= 0, denominator > 0
  claim is_nearest_root(result, numerator, denominator)

  quadruple = Int(4 * numerator / denominator)
  (quadruple.isqrt() + 1) / 2
}

pub spec fn is_nearest_root(root: Int, numerator: Int, denominator: Int) -> Bool {
  root >= 0
    and square(max(2 * root - 1, 0)) * denominator <= 4 * numerator
    and 4 * numerator < square(2 * root + 1) * denominator
}

pub spec fn square(n: Int) -> Int { n * n }
