// The mean of independent values, and how far off it's likely to be.

import math

// The standard error is infinite for a single pair, which says nothing about how pairs vary.
pub data Estimate { mean: F64, standard_error: F64 }

// The sums are exact, so the order of the values makes no difference, even to the last digit.
pub fn estimate_mean(values: [F64]) -> Estimate {
  require not values.is_empty()

  if values is [only] {
    return Estimate { mean: only, standard_error: F64.infinity() }
  }

  // Scaling by a power of two keeps the squares of huge or tiny values in range.
  var largest = 0.0
  for value in values { largest = max(largest, value.abs()) }
  (_, exponent) = largest.frexp()
  scaled = values.map(value => value.ldexp(-exponent))

  count = F64(values.size)
  mean = math.exact_sum(scaled) / count
  deviations = scaled.map(value => value - mean)
  variance = math.exact_dot(deviations, deviations) / (count - 1.0)
  Estimate { mean: mean.ldexp(exponent), standard_error: (variance / count).sqrt().ldexp(exponent) }
}
