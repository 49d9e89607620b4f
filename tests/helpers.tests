// Targets whose answers are known, and ways to judge a random sample.

import math
import random { Rng }
import ../sampler/model { Model }

pub fn normal_log_density(point: [F64]) -> F64 { -math.dot(point, point) / 2.0 }

pub fn exponential_log_density(point: [F64]) -> F64 {
  if point[0] < 0.0 { -F64.infinity() } else { -point[0] }
}

pub fn start_at(edit _rng: Rng, point: [F64]) -> List<F64> { point }

// A standard normal target, whose chains all start at one point.
pub fn normal_from(point: [F64]) -> Model {
  Model {
    name: "normal from {point}",
    dimensions: point.size,
    log_density: normal_log_density,
    start: start_at(_, point),
  }
}

// An exponential target with a mean of 1, whose chains all start at x.
pub fn exponential_from(x: F64) -> Model {
  Model {
    name: "exponential from {x}",
    dimensions: 1,
    log_density: exponential_log_density,
    start: start_at(_, [x]),
  }
}

pub fn mean_of(values: [F64]) -> F64 { math.sum(values) / F64(values.size) }

// Whether the mean of independent values is within four standard errors of what's expected.
pub fn has_mean(values: [F64], expected: F64) -> Bool {
  mean = mean_of(values)
  variance = mean_of(values.map(value => (value - mean).powi(2)))
  mean.is_near(expected, 4.0 * (variance / F64(values.size)).sqrt())
}

pub fn has_chance(trials: [Bool], chance: F64) -> Bool {
  has_mean(trials.map(happened => F64(Int(happened))), chance)
}

// The covariance of a proposal whose neighboring coordinates have a correlation of 0.6, and whose
// step sizes are all 0.5. Such a step is easy to draw, and to weigh, without a matrix.
pub fn chained_covariance(dimensions: Size) -> List<List<F64>> {
  List.filled_by(dimensions, i => List.filled_by(dimensions, j => 0.25 * 0.6.powi((i - j).abs())))
}
