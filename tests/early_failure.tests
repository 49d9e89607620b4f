// How long a run goes on after a pair has failed it.

import meet { Batch, Model, ModelError, Precision, Settings, Tuning }
import random { Rng }
import ./helpers { normal_from, start_at, with_start_for_pairs }
import ../estimates/seeds { tuning_seed }
import ../tuning/learn { walker_count }

fn too_late(edit _rng: Rng) -> List<F64> {
  panic("a pair was started long after the one that failed")
}

// A test has no real clock, so this stops it if a pair is started that shouldn't be waited for.
fn never_starting(take model: Model, seed: Int, from: Size, to: Size) -> Model {
  with_start_for_pairs(model, seed, from, to, too_late)
}

// 100 heads in 5,000 tosses. It forgets to return -F64.infinity() below 0.
fn coin_log_density(point: [F64]) -> F64 { 100.0 * point[0].ln() + 4900.0 * (1.0 - point[0]).ln() }

fn coin_start(edit rng: Rng) -> List<F64> { [0.015 + 0.01 * rng.float()] }

fn coin() -> Model {
  Model { name: "coin", dimensions: 1, log_density: coin_log_density, start: coin_start }
}

fn coin_settings() -> Settings {
  Settings { proposal: :step_size(0.004), lag: 100, warm_up: 100, samples: 1000 }
}

test "a rare NaN fails 40,000 pairs as it fails 1,000, and nearly as soon" {
  model = never_starting(coin(), seed: 1, from: 2000, to: 40_000)
  expect Batch.run(model, coin_settings(), 1, 500, 10_000) succeeds
  for pairs in [1000, 40_000] {
    expect Batch.run(model, coin_settings(), 1, pairs, 10_000) fails ModelError(error)
      and "{error}" == "the log density is NaN or positive infinity at [-0.000856538987634322]"
  }
}

test "it fails a run to a precision as soon, when the pilot has missed it" {
  model = never_starting(coin(), seed: 3, from: 500, to: 7999)
  expect Precision.run(model, coin_settings(), 3, [1e-7], 7999, 10_000) fails ModelError(error)
    and error == :bad_density([-0.002_004_868_773_056_967_3])
}

// The start of a bad pair has the wrong size, and says which pair it is.
fn with_bad_pairs(seed: Int, indexes: [Size]) -> Model {
  var model = normal_from([0.0])
  for index in indexes {
    model = with_start_for_pairs(model, seed, index, index + 1, start_at(_, [F64(index), 0.0]))
  }

  model
}

type Position = Int where 0 <= it <= 1100

test "the first bad pair decides how a run fails, and how many pairs it starts" (
  seed: Int,
  first: Position,
  gaps: [Position; 3],
) {
  bad = with_bad_pairs(seed, [0, gaps[0], gaps[1], gaps[2]].map(gap => Size(first + gap)))
  needless = 2 * first + 256
  model = never_starting(bad, seed, from: needless, to: needless + 100)
  settings = Settings { proposal: :step_size(1.0), lag: 1, warm_up: 0, samples: 1 }
  expect Batch.run(model, settings, seed, each(first + 1, 5000, 1 << 40), 1) fails ModelError(error)
    and error == :wrong_dimensions([F64(first), 0.0])
}

test "a tuning's trial doesn't go on through all of its pairs either" {
  // The trial has 20,000 pairs, whose streams follow those of the chains that learn.
  (seed, index) = (tuning_seed(1), walker_count + each(0, 5000))
  model = never_starting(with_bad_pairs(seed, [index]), seed, from: index + 4096, to: 21_000)
  expect Tuning.run(
    model,
    1,
    10_000_000,
    0.000_05,
    :step_size(2.0),
  ) fails ModelError.wrong_dimensions(_)
}
