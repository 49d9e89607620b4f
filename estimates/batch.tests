import ../sampler/proposal { Proposal }
import ../tests/helpers {
  chained_covariance, mean_of, normal_from, positives, short_settings, start_on_either_side,
  unbiased_means, uniform_start,
}

test "the corrected means are right where the plain ones are confidently wrong" {
  batch =
    Batch.run(normal_from([8.0, -8.0]), short_settings(), seed: 1, pairs: 3000, step_limit: 1000)
  means = unbiased_means(batch)
  expect means.size == 2
  for estimate in means {
    expect estimate.mean.abs() < 4.0 * estimate.standard_error < 0.3
  }

  for plain in batch.uncorrected_means() { expect plain.mean.abs() > 50.0 * plain.standard_error }
}

fn coordinates_and_squares(point: [F64]) -> List<F64> { point + point.map(x => x * x) }

test "the corrected means are right in five dimensions, with each kind of proposal" {
  model = Model { ..normal_from([4.0, -4.0, 4.0, -4.0, 4.0]), quantities: coordinates_and_squares }
  proposal = each(
    Proposal.step_size(0.8),
    :step_sizes([0.5, 0.6, 0.7, 0.8, 0.9]),
    :covariance(chained_covariance(5)),
  )

  settings = Settings { proposal, lag: 150, warm_up: 0, samples: 150 }
  batch = Batch.run(model, settings, seed: 1, pairs: 1500, step_limit: 10_000)
  means = unbiased_means(batch)
  expect means.size == 10
  for i, estimate in means {
    truth = if i < 5 { 0.0 } else { 1.0 }
    expect (estimate.mean - truth).abs() < 4.0 * estimate.standard_error < 0.5
    expect (batch.uncorrected_means()[i].mean - truth).abs() > 4.0 * estimate.standard_error
  }
}

// A Unix time in seconds, which is known to a tenth of a millisecond.
const event_time = 1_799_488_000.123
fn event_log_density(point: [F64]) -> F64 { -((point[0] - event_time) / 1e-4).powi(2) / 2.0 }

test "a long run's mean is right for a narrow target that's far from zero" {
  model = Model { ..normal_from([event_time]), log_density: event_log_density }
  settings = Settings { ..short_settings(), proposal: :step_size(2e-4), samples: 20_000 }
  batch = Batch.run(model, settings, seed: 1, pairs: 20, step_limit: 30_000)
  [estimate] = unbiased_means(batch) else panic("there should be one quantity")
  expect (estimate.mean - event_time).abs() < 4.0 * estimate.standard_error < 1e-5
}

// The second quantity is the first without its offset, and has been rounded just as much.
fn with_and_without(point: [F64], offset: F64) -> List<F64> {
  [offset + point[0], (offset + point[0]) - offset]
}

type OffsetExponent = Int where 16 <= it <= 52

test "adding a constant to a quantity adds just that to its means, met or not" (
  seed: Int,
  exponent: OffsetExponent,
  fraction: u16,
  extra_samples: u8,
) {
  offset = (1.0 + F64(fraction) / 65_537.0).ldexp(exponent) * each(1.0, -1.0)
  model = Model { ..normal_from([20.0]), quantities: with_and_without(_, offset) }
  settings = Settings { ..short_settings(), lag: 2, samples: 1 + 8 * Int(extra_samples) }
  batch = Batch.run(model, settings, seed, pairs: 3, step_limit: settings.fewest_steps())
  corrected = match batch.means() {
    :unbiased(means) | :biased(means, _) => means
  }

  // On its way to a mean, a number of the offset's size is rounded at most five times.
  tolerance = 2.5 * F64.epsilon() * offset.abs()
  for means in [corrected, batch.uncorrected_means()] {
    expect (means[0].mean - offset).is_near(means[1].mean, tolerance)
  }
}

test "two standard errors cover the truth in about 95% of runs" {
  var covered = 0
  for seed in 0..300 {
    batch = Batch.run(normal_from([3.0]), short_settings(), seed, pairs: 40, step_limit: 1000)
    [estimate] = unbiased_means(batch) else panic("there should be one quantity")
    if estimate.mean.abs() < 2.0 * estimate.standard_error { covered += 1 }
  }

  expect 270 <= covered <= 297
}

test "one unmet pair makes the means biased, and a higher limit changes only that pair" {
  model = normal_from([10.0])
  full = Batch.run(model, short_settings(), seed: 1, pairs: 50, step_limit: 1000)
  slowest = full.meeting_times().filter_map(time => time).max() else panic("no pair met")
  cut = Batch.run(model, short_settings(), seed: 1, pairs: 50, step_limit: slowest - 1)
  expect full.means() is :unbiased(_) and cut.means() is :biased(_, 1)
  for index, pair in full.pairs {
    if pair.meeting_time() == slowest {
      expect cut.meeting_times()[index] is none and cut.pairs[index].uncorrected == pair.uncorrected
    } else {
      expect cut.pairs[index] == pair
    }
  }
}

test "an unmet pair still counts in the means" {
  met = Pair { outcome: :met(20, [1.0]), uncorrected: [0.0] }
  batch = Batch {
    model_name: "by hand",
    settings: short_settings(),
    seeds: [1],
    pairs: [met, Pair { ..met, outcome: :unmet([5.0]) }],
  }

  expect batch.means() == :biased([Estimate { mean: 3.0, standard_error: 2.0 }], 1)
}

test "the step limit has to leave room for the lag and the samples" {
  model = normal_from([0.0])
  expect Batch.run(model, short_settings(), 1, 1, step_limit: 24) succeeds
  expect Batch.run(model, short_settings(), 1, 1, step_limit: 23) fails StepLimitTooLow {
    fewest_steps: 24,
  }

  lagging = Settings { ..short_settings(), lag: 30 }
  expect Batch.run(model, lagging, 1, 1, step_limit: 29) fails StepLimitTooLow { fewest_steps: 30 }
}

test "every pair has to have the same number of quantities" {
  model = Model {
    ..normal_from([0.0]),
    start: start_on_either_side(_, 1000.0),
    quantities: positives,
  }

  settings = Settings { ..short_settings(), warm_up: 1, samples: 1 }
  expect Batch.run(model, settings, 1, 20, step_limit: 20) fails ModelError.uneven_quantities
}

fn small_batch(seed: Int, step_limit: Count = 1000) -> Batch {
  Batch.run(normal_from([10.0]), short_settings(), seed, pairs: 30, step_limit: step_limit)
}

test "batches with neighboring seeds share no pairs, and merge to the same means in any order" {
  var forward = small_batch(1), backward = small_batch(3)
  for seed in [2, 3] { forward.merge(small_batch(seed)) }
  for seed in [2, 1] { backward.merge(small_batch(seed)) }
  expect Set.of(forward.pairs.map(pair => pair.uncorrected[0].bits())).size == 90
  expect forward.means() == backward.means()
  expect forward.warm_up_bound(10) == backward.warm_up_bound(10)
}

// Each pair's only sample is its first random number, so two are alike only if they shared a
// generator.
fn starts_only(seed: Int, pairs: Count) -> Batch {
  model = Model { ..normal_from([0.0]), start: uniform_start(_, 0.5, [0.5]) }
  Batch.run(model, Settings { ..short_settings(), lag: 1, warm_up: 0, samples: 1 }, seed, pairs, 1)
}

fn different_pairs(pairs: [Pair]) -> Size {
  Set.of(pairs.map(pair => pair.uncorrected[0].bits())).size
}

test "no pair of a large batch is repeated, or left out of its means" {
  batch = starts_only(1, pairs: 150_000)
  expect different_pairs(batch.pairs) == 150_000

  :biased([estimate], 150_000) = batch.means() else panic("no pair can meet in one step")
  expect estimate.mean.is_near(mean_of(batch.pairs.map(pair => estimate_of(pair)[0])), 1e-12)
  plain = batch.uncorrected_means()[0]
  expect plain.mean.is_near(mean_of(batch.pairs.map(pair => pair.uncorrected[0])), 1e-12)
}

test "seeds that differ in their sign, or in any one bit, share no pairs" {
  var seeds: List<Int> = [5, -5, 0, -1, Int.max_value(), Int.min_value(), Int.min_value() + 5]
  for bit in 0..63 { seeds.push(5 ^ (1 << bit)) }
  var batch = starts_only(seeds[0], pairs: 20)
  for seed in seeds[1..] { batch.merge(starts_only(seed, pairs: 20)) }
  expect different_pairs(batch.pairs) == 20 * seeds.size
}

// This is a common way to spread machines' numbers over all the seeds.
fn hashed(machine: u64) -> Int { Int.wrap(machine *% 0x9e37_79b9_7f4a_7c15) }

test "different seeds are merged just if they share no pairs" {
  var batch = starts_only(hashed(40), pairs: 3)
  other = starts_only(hashed(u64(each(0..80))), pairs: 7)
  if other.seeds == batch.seeds { return }

  if different_pairs(batch.pairs + other.pairs) == 10 {
    expect batch.merge(other) succeeds
  } else {
    expect batch.merge(other) fails :overlapping_seeds(_, _)
  }
}

test "seeds that share pairs are found among those of merged batches" {
  var first = starts_only(1, pairs: 3), second = starts_only(2, pairs: 3)
  first.merge(starts_only(hashed(40), pairs: 3))
  second.merge(starts_only(hashed(44), pairs: 3))
  expect first.merge(second) fails MergeError.overlapping_seeds(hashed(40), hashed(44))
  expect first.pairs.size == 6
}

test "a batch isn't counted twice, even by way of another" {
  var first = small_batch(1), second = small_batch(2)
  first.merge(small_batch(3))
  second.merge(small_batch(3))
  expect first.merge(second) fails :repeated_seed(3)
  expect first.pairs.size == 60
}

test "merging in an unmet pair loses the claim to be unbiased" {
  var batch = small_batch(1)
  expect batch.means() is :unbiased(_)
  batch.merge(small_batch(2, step_limit: 40))
  expect batch.means() is :biased(_, _)
}

test "batches from different experiments aren't merged" {
  var batch = small_batch(1)
  model = each(normal_from([3.0]), Model { ..normal_from([1.0, 1.0]), name: batch.model_name })
  expect batch.merge(Batch.run(model, short_settings(), 2, 1, 1000)) fails :different_models

  lagging = Batch.run(normal_from([10.0]), Settings { ..short_settings(), lag: 21 }, 2, 1, 1000)
  expect batch.merge(lagging) fails :different_settings
}
