// What several test files use: models and their parts, settings, and ways to judge a random sample.

import math
import random { Rng }
import ../estimates/batch { Batch }
import ../estimates/estimate { Estimate }
import ../estimates/plan { Settings }
import ../sampler/model { Model }
import ../sampler/proposal { Proposal }

// For a generated lag, or a number of pairs or samples.
pub type UpTo12 = Int where 1 <= it <= 12

pub fn normal_log_density(point: [F64]) -> F64 { -math.dot(point, point) / 2.0 }

pub fn exponential_log_density(point: [F64]) -> F64 {
  if point[0] < 0.0 { -F64.infinity() } else { -point[0] }
}

pub fn flat(_point: [F64]) -> F64 { 0.0 }

// It's NaN below 0, where it should be -F64.infinity().
pub fn forgets_its_edge(point: [F64]) -> F64 { point[0].ln() - point[0] }

pub fn start_at(edit _rng: Rng, point: [F64]) -> List<F64> { point }
pub fn normal_start(edit rng: Rng) -> List<F64> { [rng.normal()] }

// Coordinate i is uniform within `reaches[i]` of the center.
pub fn uniform_start(edit rng: Rng, center: F64, reaches: [F64]) -> List<F64> {
  reaches.map(reach => center + reach * (2.0 * rng.float() - 1.0))
}

pub fn start_on_either_side(edit rng: Rng, distance: F64) -> List<F64> {
  [if rng.chance(0.5) { distance } else { -distance }]
}

pub fn constant(_point: [F64], value: F64) -> List<F64> { [value] }
pub fn two_moments(point: [F64]) -> List<F64> { [point[0], point[0] * point[0]] }

// These two give more quantities at some points than at others.
pub fn positives(point: [F64]) -> List<F64> { point.filter(x => x > 0.0) }

pub fn more_when_far_out(point: [F64]) -> List<F64> {
  if point[0] > 100.0 { point + point } else { point }
}

// A standard normal target, whose chains all start at one point.
pub fn normal_from(point: [F64]) -> Model {
  Model {
    name: "normal from {point}",
    dimensions: point.size,
    log_density: normal_log_density,
    start: start_at(_, point),
  }
}

// An exponential target with a mean of 1, whose chains all start at x.
pub fn exponential_from(x: F64) -> Model {
  Model {
    name: "exponential from {x}",
    dimensions: 1,
    log_density: exponential_log_density,
    start: start_at(_, [x]),
  }
}

// A standard normal target, whose chains start as if they had already warmed up.
pub fn settled_normal() -> Model { Model { ..normal_from([0.0]), start: normal_start } }

// A standard normal target, whose chains start between 15 and 25.
pub fn far_normal() -> Model {
  Model { ..normal_from([0.0]), start: uniform_start(_, 20.0, [5.0]) }
}

// A standard normal target, whose coordinates each start between -2 and 2.
pub fn spread_normal(dimensions: Size) -> Model {
  Model {
    ..normal_from(List.filled(dimensions, 0.0)),
    start: uniform_start(_, 0.0, List.filled(dimensions, 2.0)),
  }
}

// The coordinates are mu, the log of tau and the eight effects.
fn schools_log_density(point: [F64]) -> F64 {
  results = [28.0, 8.0, -3.0, 7.0, -1.0, 1.0, 18.0, 12.0]
  errors = [15.0, 10.0, 16.0, 11.0, 9.0, 11.0, 10.0, 18.0]
  (mu, tau) = (point[0], point[1].exp())
  var total = -(mu / 5.0).powi(2) / 2.0 - (tau / 5.0).powi(2).log1p() + point[1]
  for i, effect in point[2..] {
    total -= (effect.powi(2) + ((results[i] - mu - tau * effect) / errors[i]).powi(2)) / 2.0
  }

  total
}

pub fn eight_schools() -> Model {
  Model {
    name: "eight schools",
    dimensions: 10,
    log_density: schools_log_density,
    start: uniform_start(_, 0.0, List.filled(10, 2.0)),
  }
}

// Gives `start` to the pairs in `from..to` of a run with this seed, and leaves the others alone.
//
// A start isn't told which pair it's for, so this knows a pair by its first random number, which it
// looks at without using up. That finds the leader. It finds the follower too if `start` draws
// nothing, as `start_at` doesn't.
pub fn with_start_for_pairs(
  take model: Model,
  seed: Int,
  from: Size,
  to: Size,
  take start: fn(edit Rng) -> List<F64>,
) -> Model {
  first_draws = Set.of(List.filled_by(to - from, i => next_draw(random.stream(seed, from + i))))
  Model { ..model, start: start_by_draw(_, first_draws, start, model.start) }
}

fn start_by_draw(
  edit rng: Rng,
  draws: Set<u64>,
  if_among: fn(edit Rng) -> List<F64>,
  otherwise: fn(edit Rng) -> List<F64>,
) -> List<F64> {
  if draws.has(next_draw(copy rng)) { if_among(edit rng) } else { otherwise(edit rng) }
}

fn next_draw(take rng: Rng) -> u64 { rng.next() }

pub fn settings_with(take proposal: Proposal) -> Settings {
  Settings { proposal, lag: 10, warm_up: 10, samples: 20 }
}

pub fn short_settings() -> Settings {
  Settings { proposal: :step_size(2.0), lag: 20, warm_up: 5, samples: 20 }
}

// Chains that can't move, with one sample and no correction. So a pair costs very little, and
// its estimate is just what the leader's start was.
pub fn frozen_settings() -> Settings {
  Settings { proposal: :step_size(1e9), lag: 1, warm_up: 1, samples: 1 }
}

pub fn unbiased_means(batch: Batch) -> List<Estimate> {
  :unbiased(means) = batch.means() else panic("every pair should have met")
  means
}

pub fn is_right(estimate: Estimate, truth: F64) -> Bool {
  estimate.mean.is_near(truth, 4.0 * estimate.standard_error)
}

pub fn mean_of(values: [F64]) -> F64 { math.sum(values) / F64(values.size) }

// Whether the mean of independent values is within four standard errors of what's expected.
pub fn has_mean(values: [F64], expected: F64) -> Bool {
  mean = mean_of(values)
  variance = mean_of(values.map(value => (value - mean).powi(2)))
  mean.is_near(expected, 4.0 * (variance / F64(values.size)).sqrt())
}

pub fn has_chance(trials: [Bool], chance: F64) -> Bool {
  has_mean(trials.map(happened => F64(Int(happened))), chance)
}

// The covariance of a proposal whose neighboring coordinates have a correlation of 0.6, and whose
// step sizes are all 0.5. Such a step is easy to draw, and to weigh, without a matrix.
pub fn chained_covariance(dimensions: Size) -> List<List<F64>> {
  List.filled_by(dimensions, i => List.filled_by(dimensions, j => 0.25 * 0.6.powi((i - j).abs())))
}

// The covariance of this many standard normal points, after each coordinate is put in its units.
pub fn sample_covariance(edit rng: Rng, count: Size, units: [F64]) -> List<List<F64>> {
  points = List.filled_by(count, _ => units.map(unit => unit * rng.normal()))
  deviations = List.filled_by(units.size, i => {
    values = points.map(point => point[i])
    mean = mean_of(values)
    values.map(value => value - mean)
  })

  deviations.map(first => deviations.map(second => math.dot(first, second) / F64(count - 1)))
}
