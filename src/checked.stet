// Arithmetic on totals, which have no limit of their own. A job whose totals don't fit in 64 bits
// is refused.
import ./problem { Problem }

pub fn plus(a: Int, b: Int) -> Int { a.checked_add(b) else fail Problem.too_large }

pub fn times(a: Int, b: Int) -> Int { a.checked_mul(b) else fail Problem.too_large }

// Returns amount * numerator / denominator, rounded up.
pub fn scale_up(amount: Int, numerator: Int, denominator: Int) -> Int {
  require denominator > 0
  claim if succeeds { result == (amount * numerator).ceil_div(denominator) }

  amount.mul_div(numerator, denominator, :ceiling) else fail Problem.too_large
}
