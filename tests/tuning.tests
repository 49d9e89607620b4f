// Tuning, as the package's users see it.

import json
import meet { Batch, Model, ModelError, OutOfBudget, Proposal, ProposalError, Tuning }
import random { Rng }
import ./helpers { mean_of, normal_from }

const budget = 5_000_000

fn normal_start(edit rng: Rng) -> List<F64> { [rng.normal()] }
fn settled_normal() -> Model { Model { ..normal_from([0.0]), start: normal_start } }

// The first time when the paper's bound is within the tolerance.
fn plain_warm_up(tuning: Tuning, tolerance: F64) -> Int {
  lag = tuning.trial_lag
  var steps = 0
  while mean_of(tuning.meeting_times.map(time => {
    max(0.0, (F64(time - lag - steps) / F64(lag)).ceil())
  })) > tolerance {
    steps += 1
  }

  steps
}

fn expect_settings_from_trial(tuning: Tuning, tolerance: F64) {
  settings = tuning.settings
  expect settings.warm_up == plain_warm_up(tuning, tolerance) <= tuning.trial_lag
  expect settings.lag == max(settings.warm_up, 1) and settings.samples == 10 * settings.lag
  expect tuning.meeting_times.size >= 200 and F64(tuning.meeting_times.size) * tolerance >= 1.0
  expect tuning.meeting_times.all(time => 10 * time <= tuning.step_limit)
  expect tuning.step_limit >= settings.warm_up + settings.samples - 1
}

test "the settings follow from the trial at any tolerance, and a run accepts them" (seed: Int) {
  tolerance = each(0.002, 0.01, 0.3, 50.0, F64.infinity())
  model = normal_from([4.0])
  tuning = Tuning.run(model, seed, budget, tolerance, proposal: :step_size(2.0))
  expect_settings_from_trial(tuning, tolerance)
  expect (tuning.settings.warm_up == 0) == (tolerance >= 50.0)
  expect Batch.run(model, tuning.settings, seed, 1, tuning.step_limit) succeeds
}

test "my own step size is kept, and about half of its steps are accepted" {
  tuning = Tuning.run(settled_normal(), each(1..=5), budget, proposal: :step_size(2.0))
  expect tuning.settings.proposal == :step_size(2.0)
  expect 0.45 < tuning.share_accepted < 0.55
}

test "my own proposal is checked as for a run, whatever the budget" {
  (model, calls) = (settled_normal(), each(1, budget))
  expect Tuning.run(model, 1, calls, proposal: :step_size(0.0)) fails ProposalError.bad_step_size
  expect Tuning.run(model, 1, calls, proposal: :step_sizes([
    1.0, 1.0,
  ])) fails ProposalError.wrong_size
}

// A start that one of the runs drew has the wrong size, which fails whatever draws it.
fn start_unless_drawn(edit rng: Rng, drawn: [F64]) -> List<F64> {
  x = rng.normal()
  if drawn.has(x) { [] } else { [x] }
}

test "tuning draws none of the starts that runs with the seeds 1, 2 and 3 do" {
  var drawn = List<F64>()
  for seed in 1..=3 {
    for index in 0..1000 {
      var rng = random.stream(seed, index)
      drawn.extend([rng.normal(), rng.normal()])
    }
  }

  model = Model { ..settled_normal(), start: start_unless_drawn(_, drawn) }
  tuning = Tuning.run(model, 1, budget, proposal: :step_size(2.0))
  expect Batch.run(
    model,
    tuning.settings,
    each(1..=3),
    1,
    tuning.step_limit,
  ) fails ModelError.wrong_dimensions(_)
}

test "steps that are far too small get no settings, though their pairs often meet" {
  expect Tuning.run(
    normal_from([3.0]),
    each(1..=5),
    budget,
    proposal: :step_size(0.000_001),
  ) fails OutOfBudget { .. }
}

test "a tolerance that needs more pairs than the budget pays for runs no trial" {
  expect Tuning.run(
    settled_normal(),
    1,
    budget,
    each(1e-7, 1e-12, 1e-300),
    :step_size(2.0),
  ) fails OutOfBudget { shortfall: :no_long_enough_lag, density_calls: 0 }
}

test "a tuning reads back from JSON exactly" (seed: Int) {
  proposal = each(
    Proposal.step_size(4.0 / 3.0),
    :step_sizes([0.7, 2.0]),
    :covariance([[2.0, 0.1], [0.100_000_1, 1.0]]),
  )

  tuning = Tuning.run(normal_from([1.0, 0.0]), seed, budget, proposal: proposal)
  expect tuning.settings.proposal == proposal
  expect json.decode<Tuning>(json.encode(tuning)) == tuning
}

fn saved_with(before: Str, after: Str) -> Tuning {
  saved =
    `{"settings":{"proposal":{"step_size":2},"lag":3,"warm_up":3,"samples":30},"step_limit":90,`
      + `"trial_lag":5,"meeting_times":[9`
      + ",8".repeat(199)
      + `],"share_accepted":0.5,"density_calls":4000}`

  expect saved.contains(before)
  json.decode<Tuning>(saved.replace(before, after))
}

test "a saved tuning keeps its meaning, and one that breaks tuning's rules is refused" {
  expect_settings_from_trial(saved_with("4000", "5000"), 0.01)
  (before, after) = each(
    (`"step_size":2`, `"step_size":0`),
    (`"trial_lag":5`, `"trial_lag":2`),
    (`"trial_lag":5`, `"trial_lag":8`),
    (`"warm_up":3`, `"warm_up":2`),
    (`"samples":30`, `"samples":29`),
    (`"step_limit":90`, `"step_limit":89`),
    ("[9,", "["),
  )

  expect saved_with(before, after) fails json.Error { .. }
}
