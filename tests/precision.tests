// Runs to a precision, as the package's users see them.

import json
import meet {
  Batch, Model, ModelError, Precision, ProposalError, Settings, StepLimitTooLow, Tuning,
  WrongNumberOfFigures,
}
import random { Rng }
import ./helpers {
  constant, eight_schools, far_normal, forgets_its_edge, frozen_settings, has_mean, is_right,
  more_when_far_out, normal_from, settled_normal, short_settings, spread_normal, start_at,
  two_moments, unbiased_means, with_start_for_pairs,
}

const any_error = F64.infinity()

fn tuned(model: Model, seed: Int) -> Tuning { Tuning.run(model, seed, budget: 5_000_000) }

fn run_tuned(model: Model, seed: Int, figures: [F64], cap: Int = 100_000) -> Precision {
  tuning = tuned(model, seed)
  Precision.run(model, tuning.settings, seed, figures, cap, tuning.step_limit)
}

test "a precision is reached without far more pairs than it takes" {
  set_time_limit(120s)
  precision = run_tuned(far_normal(), each(1..=5), [0.002])
  mean = unbiased_means(precision.batch)[0]
  expect precision.is_reached and 0.001 <= mean.standard_error <= 0.002 and is_right(mean, 0.0)
}

test "a precision that's easy to reach still gets 100 pairs" {
  precision = run_tuned(far_normal(), each(1..=5), [each(1.0, any_error)])
  expect precision.is_reached and precision.batch.pairs.size == 100
}

test "the hardest figure decides the number of pairs" {
  set_time_limit(120s)
  model = Model { ..far_normal(), quantities: two_moments }
  precision = run_tuned(model, each(1..=5), [0.01, 0.002])
  means = unbiased_means(precision.batch)
  expect precision.is_reached and 0.001 <= means[1].standard_error <= 0.002
  expect is_right(means[0], 0.0) and is_right(means[1], 1.0)
}

test "a quantity that I don't care about costs no pairs" {
  model = Model { ..far_normal(), quantities: two_moments }
  precision = run_tuned(model, each(1..=5), [0.01, any_error])
  expect precision.is_reached and precision.batch.pairs.size <= 1000
}

test "the eight schools' mu is found to within 0.008" {
  set_time_limit(300s)
  precision = run_tuned(eight_schools(), each(1..=5), [0.008] + List.filled(9, any_error))
  mu = unbiased_means(precision.batch)[0]
  expect precision.is_reached and 4.3 < mu.mean < 4.5 and 0.004 <= mu.standard_error <= 0.008
}

test "the batch is an ordinary one, and merges with another seed's" {
  model = far_normal()
  tuning = tuned(model, 1)
  var batch = run_tuned(model, 1, [0.002]).batch
  plain = Batch.run(model, tuning.settings, 1, batch.pairs.size, tuning.step_limit)
  expect json.encode(batch) == json.encode(plain)

  other = Precision.run(model, tuning.settings, 2, [0.004], 100_000, tuning.step_limit).batch
  batch.merge(other)
  expect batch.pairs == plain.pairs + other.pairs
}

test "a cap that's too low misses the precision, and still gives a batch that's right" {
  set_time_limit(120s)
  precision = run_tuned(far_normal(), each(1..=5), [0.000_01], cap: 2000)
  expect not precision.is_reached and 1000 <= precision.batch.pairs.size <= 2000
  expect is_right(unbiased_means(precision.batch)[0], 0.0)
}

fn tiny_settings() -> Settings {
  Settings { proposal: :step_size(2.0), lag: 5, warm_up: 0, samples: 5 }
}

test "biased means haven't reached any precision" {
  precision =
    Precision.run(far_normal(), tiny_settings(), each(1..=5), [1000.0], 100_000, step_limit: 10)
  expect precision.batch.means() is :biased([mean], _) and mean.standard_error < 1.0
  expect not precision.is_reached
}

test "a standard error that equals its figure is within it, and one that's any larger isn't" {
  // The cap decides the number of pairs, so all three batches are the same.
  model = normal_from([0.0])
  batch = Precision.run(model, tiny_settings(), 1, [1e-300], 500, 1000).batch
  error = unbiased_means(batch)[0].standard_error
  figure = each(error, F64.from_bits(error.bits() - 1))
  precision = Precision.run(model, tiny_settings(), 1, [figure], 500, 1000)
  expect precision.batch.pairs == batch.pairs and precision.is_reached == (figure == error)
}

test "figures of the wrong size fail, and say how many quantities the model has" {
  figures = List.filled(each(0, 2), 0.01)
  expect run_tuned(far_normal(), each(1..=5), figures) fails WrongNumberOfFigures(e)
    and e.quantities == 1
    and "{e}" == "the model has 1 quantity, and each needs one figure"
}

test "there's a figure for each quantity, and not for each dimension" {
  model = Model { ..normal_from([0.0]), quantities: two_moments }
  expect Precision.run(model, tiny_settings(), 1, [1.0], 500, 1000) fails WrongNumberOfFigures {
    quantities: 2,
  }
}

test "whatever fails a run fails this one too" {
  model = normal_from([1.0])
  expect Precision.run(model, tiny_settings(), 1, [1.0], 500, 4) fails StepLimitTooLow {
    fewest_steps: 5,
  }

  stuck = Settings { ..tiny_settings(), proposal: :step_size(0.0) }
  expect Precision.run(model, stuck, 1, [1.0], 500, 1000) fails ProposalError.bad_step_size

  broken = Model { ..model, log_density: forgets_its_edge }
  expect Precision.run(broken, tiny_settings(), 1, [1.0], 500, 1000) fails ModelError.bad_density(_)
}

// The pilot can't tell these models apart, so long as it keeps off the batch's random numbers.
fn with_batch_starting_at(point: [F64], seed: Int) -> Model {
  with_start_for_pairs(normal_from([0.0]), seed, from: 0, to: 1000, start_at(_, point))
}

test "a batch's own pairs have no say in how many it has, even when it misses" {
  seed = each(1..=5)
  calm =
    Precision.run(with_batch_starting_at([0.0], seed), tiny_settings(), seed, [0.05], 100_000, 1000)
  wild = Precision.run(
    with_batch_starting_at([30.0], seed),
    tiny_settings(),
    seed,
    [0.05],
    100_000,
    1000,
  )
  expect calm.is_reached and not wild.is_reached and wild.batch.unmet_pairs() == 0
  expect 100 < calm.batch.pairs.size == wild.batch.pairs.size
}

test "a bad answer that only the batch gets fails the run" {
  model = with_batch_starting_at([], 1)
  expect Precision.run(model, tiny_settings(), 1, [1.0], 500, 10) fails ModelError.wrong_dimensions(
    _
  )

  uneven = Model { ..with_batch_starting_at([2000.0], 1), quantities: more_when_far_out }
  expect Batch.run(uneven, tiny_settings(), 1, 100, 10) succeeds
  expect Precision.run(
    uneven,
    tiny_settings(),
    1,
    [1.0],
    500,
    10,
  ) fails ModelError.uneven_quantities
}

// It's 1 for about 2.3% of a standard normal, so a batch's standard error rises with its mean.
fn is_beyond_two(point: [F64]) -> List<F64> {
  [if point[0] > 2.0 { 1.0 } else { 0.0 }]
}

test "a rare event's chance is right on average over many seeds" {
  set_time_limit(120s)

  // Each pair's estimate is whether its leader started beyond 2, so about 220 pairs are needed.
  // Stopping when a batch first looked that precise would give a chance of under 0.02.
  model = Model { ..settled_normal(), quantities: is_beyond_two }
  means = List.filled_by(1000, seed => {
    batch = Precision.run(model, frozen_settings(), seed, [0.01], 100_000, step_limit: 1).batch
    batch.uncorrected_means()[0].mean
  })

  expect has_mean(means, 0.022_750)
}

test "nearly every seed reaches its precision, and few have four times the pairs that it takes" {
  set_time_limit(120s)
  model = normal_from([1.0])
  settings = Settings { proposal: :step_size(2.0), lag: 10, warm_up: 10, samples: 10 }
  var reached = 0, wasteful = 0
  for seed in 0..100 {
    precision = Precision.run(model, settings, seed, [0.04], 100_000, step_limit: 1000)
    if precision.is_reached { reached += 1 }
    if unbiased_means(precision.batch)[0].standard_error < 0.02 { wasteful += 1 }
  }

  expect reached >= 95 and wasteful <= 5
}

fn averaging(take quantities: fn([F64]) -> List<F64>) -> Model {
  Model { ..spread_normal(1), quantities }
}

fn is_beyond_four(point: [F64]) -> List<F64> { [F64(Int(point[0] > 4.0))] }

test "an event that no pair saw isn't known precisely" {
  precision = run_tuned(averaging(is_beyond_four), each(1..=4), [0.000_003])
  mean = unbiased_means(precision.batch)[0]
  expect precision.batch.pairs.size == 100 and mean.mean == 0.0 and mean.standard_error == 0.0
  expect not precision.is_reached
}

test "an event that some pairs saw is" {
  precision = run_tuned(averaging(is_beyond_two), each(1..=4), [0.001])
  expect precision.is_reached and is_right(unbiased_means(precision.batch)[0], 0.022_75)
}

fn with_a_constant(point: [F64]) -> List<F64> { [point[0], 0.1] }

test "a constant needs a figure of infinity, which doesn't change the batch" {
  finite = run_tuned(averaging(with_a_constant), 1, [0.01, 0.01])
  infinite = run_tuned(averaging(with_a_constant), 1, [0.01, any_error])
  expect finite.batch.pairs == infinite.batch.pairs and finite.batch.pairs.size == 824
  expect infinite.is_reached and not finite.is_reached
}

test "no constant reaches a finite figure, however its mean is rounded" (numerator: i16) {
  model = Model { ..normal_from([0.0]), quantities: constant(_, F64(numerator) / 97.0) }
  figure = each(F64.max_value(), any_error)
  expect Precision.run(model, tiny_settings(), 1, [figure], 500, 1000).is_reached
    == (figure == any_error)
}

fn is_at_the_start(point: [F64]) -> List<F64> { [F64(Int(point[0] == 0.0))] }

test "it's the corrected estimates that have to differ, and not the plain averages" {
  model = Model { ..normal_from([0.0]), quantities: is_at_the_start }
  precision = Precision.run(model, Settings { ..tiny_settings(), samples: 1 }, 1, [1.0], 500, 1000)
  expect precision.batch.pairs.all(pair => pair.uncorrected == [1.0]) and precision.is_reached
}

fn nothing(_point: [F64]) -> List<F64> { [] }

test "a model with no quantities takes no figures, and still shows its warm-up" {
  model = averaging(nothing)
  precision = Precision.run(model, short_settings(), 1, [], 500, 1000)
  expect precision.is_reached and precision.batch.pairs.size == 100
  expect precision.batch.means() is :unbiased([]) and precision.batch.warm_up_needed(0.01) == 8
  expect Precision.run(model, short_settings(), 1, [1.0], 500, 1000) fails WrongNumberOfFigures(e)
    and "{e}" == "the model has 0 quantities, and each needs one figure"
}
