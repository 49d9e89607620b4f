// Tuning, as the package's users see it.

import json
import meet { Batch, Model, ModelError, OutOfBudget, Proposal, ProposalError, Tuning }
import random { Rng }
import ./helpers {
  eight_schools, far_normal, forgets_its_edge, is_right, mean_of, normal_from, settled_normal,
  spread_normal, unbiased_means, uniform_start,
}

const budget = 5_000_000

// The first time when the paper's bound is within the tolerance.
fn plain_warm_up(tuning: Tuning, tolerance: F64) -> Int {
  lag = tuning.trial_lag
  var steps = 0
  while mean_of(tuning.meeting_times.map(time => {
    max(0.0, (F64(time - lag - steps) / F64(lag)).ceil())
  })) > tolerance {
    steps += 1
  }

  steps
}

pub fn expect_settings_from_trial(tuning: Tuning, tolerance: F64) {
  settings = tuning.settings
  expect settings.warm_up == plain_warm_up(tuning, tolerance) <= tuning.trial_lag
  expect settings.lag == max(settings.warm_up, 1) and settings.samples == 10 * settings.lag
  expect tuning.meeting_times.size >= 200 and F64(tuning.meeting_times.size) * tolerance >= 1.0
  expect tuning.meeting_times.all(time => 10 * time <= tuning.step_limit)
  expect tuning.step_limit >= settings.warm_up + settings.samples - 1
}

test "the settings follow from the trial at any tolerance, and a run accepts them" (seed: Int) {
  tolerance = each(0.002, 0.01, 0.3, 50.0, F64.infinity())
  model = normal_from([4.0])
  tuning = Tuning.run(model, seed, budget, tolerance, proposal: :step_size(2.0))
  expect_settings_from_trial(tuning, tolerance)
  expect (tuning.settings.warm_up == 0) == (tolerance >= 50.0)
  expect Batch.run(model, tuning.settings, seed, 1, tuning.step_limit) succeeds
}

test "my own step size is kept, and about half of its steps are accepted" {
  tuning = Tuning.run(settled_normal(), each(1..=5), budget, proposal: :step_size(2.0))
  expect tuning.settings.proposal == :step_size(2.0)
  expect 0.45 < tuning.share_accepted < 0.55
}

test "my own proposal is checked as for a run, whatever the budget" {
  (model, calls) = (settled_normal(), each(1, budget))
  expect Tuning.run(model, 1, calls, proposal: :step_size(0.0)) fails ProposalError.bad_step_size
  expect Tuning.run(model, 1, calls, proposal: :step_sizes([
    1.0, 1.0,
  ])) fails ProposalError.wrong_size
}

test "my own proposal is checked even if the tolerance is too small for any trial" {
  stuck = Proposal.step_size(0.0)
  expect Tuning.run(settled_normal(), 1, budget, 1e-300, stuck) fails ProposalError.bad_step_size
}

// A start that one of the runs drew has the wrong size, which fails whatever draws it.
fn start_unless_drawn(edit rng: Rng, drawn: [F64]) -> List<F64> {
  x = rng.normal()
  if drawn.has(x) { [] } else { [x] }
}

test "tuning draws none of the starts that runs with the seeds 1, 2 and 3 do" {
  var drawn = List<F64>()
  for seed in 1..=3 {
    for index in 0..1000 {
      var rng = random.stream(seed, index)
      drawn.extend([rng.normal(), rng.normal()])
    }
  }

  model = Model { ..settled_normal(), start: start_unless_drawn(_, drawn) }
  tuning = Tuning.run(model, 1, budget, proposal: :step_size(2.0))
  expect Batch.run(
    model,
    tuning.settings,
    each(1..=3),
    1,
    tuning.step_limit,
  ) fails ModelError.wrong_dimensions(_)
}

test "steps that are far too small get no settings, though their pairs often meet" {
  expect Tuning.run(
    normal_from([3.0]),
    each(1..=5),
    budget,
    proposal: :step_size(0.000_001),
  ) fails OutOfBudget { .. }
}

test "a tolerance that needs more pairs than the budget pays for runs no trial" {
  expect Tuning.run(
    settled_normal(),
    1,
    budget,
    each(1e-7, 1e-12, 1e-300),
    :step_size(2.0),
  ) fails OutOfBudget { shortfall: :no_long_enough_lag, density_calls: 0 }
}

fn tuned_batch(model: Model, tuning: Tuning, seed: Int) -> Batch {
  Batch.run(model, tuning.settings, seed, pairs: 1000, step_limit: tuning.step_limit)
}

test "a normal target is tuned from starts that are far away" {
  (model, seed) = (far_normal(), each(1..=5))
  tuning = Tuning.run(model, seed, budget)
  expect_settings_from_trial(tuning, 0.01)
  expect tuning.settings.lag == tuning.settings.warm_up <= 80
  expect is_right(unbiased_means(tuned_batch(model, tuning, seed))[0], 0.0)

  strict = Tuning.run(model, seed, budget, tolerance: 0.001)
  expect_settings_from_trial(strict, 0.001)
  expect strict.meeting_times.size >= 1000
}

fn narrow_and_wide(point: [F64]) -> F64 {
  -((point[0] / 0.001).powi(2) + (point[1] / 1000.0).powi(2)) / 2.0
}

fn squares(point: [F64]) -> List<F64> { point.map(x => x * x) }

test "scales that differ by a factor of a million are learned" {
  model = Model {
    name: "narrow and wide",
    dimensions: 2,
    log_density: narrow_and_wide,
    start: uniform_start(_, 0.0, [0.005, 5000.0]),
    quantities: squares,
  }

  seed = each(1..=5)
  tuning = Tuning.run(model, seed, budget)
  expect tuning.settings.warm_up <= 60
  means = unbiased_means(tuned_batch(model, tuning, seed))
  expect is_right(means[0], 0.000_001) and is_right(means[1], 1_000_000.0)
}

fn ridge(point: [F64]) -> F64 {
  -(point[0].powi(2) + (point[1] - 0.999 * point[0]).powi(2) / (1.0 - 0.999 * 0.999)) / 2.0
}

fn product(point: [F64]) -> List<F64> { [point[0] * point[1]] }

test "a correlation of 0.999 is learned, and other machines' batches merge with the run" {
  set_time_limit(120s)
  model = Model {
    name: "ridge",
    dimensions: 2,
    log_density: ridge,
    start: uniform_start(_, 0.0, [2.0, 2.0]),
    quantities: product,
  }

  seed = each(1..=5)
  tuning = Tuning.run(model, seed, budget)
  expect tuning.settings.warm_up <= 250
  var batch = tuned_batch(model, tuning, seed)
  expect is_right(unbiased_means(batch)[0], 0.999)

  received = json.decode<Tuning>(json.encode(tuning))
  expect received == tuning
  for other in [11, 12] { batch.merge(tuned_batch(model, received, other)) }
  expect batch.pairs.size == 3000
}

fn first_coordinate(point: [F64]) -> List<F64> { [point[0]] }

test "the eight schools are tuned in ten dimensions" {
  set_time_limit(120s)
  model = Model { ..eight_schools(), quantities: first_coordinate }
  seed = each(1..=5)
  tuning = Tuning.run(model, seed, budget)
  expect tuning.settings.warm_up <= 350
  expect 4.3 < unbiased_means(tuned_batch(model, tuning, seed))[0].mean < 4.5
}

test "a tiny budget runs out while tuning is still learning" {
  calls = each(1, 100)
  expect Tuning.run(far_normal(), each(1..=5), calls) fails OutOfBudget(failure)
    and failure.shortfall == :still_learning
    and failure.density_calls <= calls
    and "{failure}".ends_with("density calls, while it was still learning a proposal")
}

test "every budget gives settings that follow the rules, or says what was missing" {
  var endings = Set<Text>()
  for calls in 1000..60_000 by 500 {
    tuning = Tuning.run(far_normal(), 1, calls) catch OutOfBudget(failure) {
      expect failure.density_calls <= calls
      endings.add(match failure.shortfall {
        :still_learning => "learning"
        :unmet_pairs(_) => "unmet"
        :no_long_enough_lag => "lag"
      })

      continue
    }

    expect_settings_from_trial(tuning, 0.01)
    expect tuning.density_calls <= calls
    endings.add("settings")
  }

  expect endings == Set.of(["learning", "unmet", "lag", "settings"])
}

test "a trial that just fills a group has the settings of one with a pair more" {
  (pairs, calls) = each((4096, 156_314), (4097, 156_349))
  tuning = Tuning.run(spread_normal(1), 1, budget, 1.0 / F64(pairs), :step_size(2.0))
  expect tuning.meeting_times.size == pairs and tuning.density_calls == calls
  expect tuning.settings.warm_up == 17 and tuning.trial_lag == 27 and tuning.step_limit == 480
}

test "unstarted trial pairs count as unmet only if a started one is unmet too" {
  (calls, ending) = each(
    (19_999, "0 density calls, before any trial had a long enough lag"),
    (20_000, "19999 density calls, while 7539 of its trial pairs hadn't met"),
    (30_000, "24989 density calls, before any trial had a long enough lag"),
  )

  expect Tuning.run(spread_normal(1), 1, calls, 0.0001, :step_size(2.0)) fails OutOfBudget(failure)
    and "{failure}" == "tuning ran out of budget after {ending}"
}

test "a budget that's more than enough changes nothing" (seed: Int) {
  expect Tuning.run(far_normal(), seed, Int.max_value()) == Tuning.run(far_normal(), seed, 100_000)
}

test "a NaN fails tuning as it fails a run, whether or not it's learning" {
  model = Model { ..normal_from([1.0]), log_density: forgets_its_edge }
  proposal: Proposal? = each(none, Proposal.step_size(2.0))
  expect Tuning.run(model, each(1..=5), budget, proposal: proposal) fails ModelError(error)
    and error is :bad_density([x])
    and x < 0.0
}
