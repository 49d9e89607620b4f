// Runs and merges, as the package's users see them.

import meet {
  Batch, Chains, MergeError, Model, ModelError, ProposalError, Settings, StepLimitTooLow,
}
import random
import ./helpers {
  forgets_its_edge, normal_from, positives, settings_with, short_settings, spread_normal, start_at,
  start_on_either_side, unbiased_means, with_start_for_pairs,
}

test "a batch's pair can be replayed step by step" {
  (model, settings) = (normal_from([4.0]), settings_with(:step_size(1.0)))
  batch = Batch.run(model, settings, seed: 7, pairs: 5, step_limit: 1000)
  for index, pair in batch.pairs {
    var chains = Chains(model, settings.proposal, settings.lag, random.stream(7, index))
    for _ in 0..1000 { chains.step() }
    expect chains.meeting_time() == pair.meeting_time()
  }
}

test "a mistake in the model or the proposal fails the whole run" {
  model = Model { ..normal_from([1.0]), log_density: forgets_its_edge }
  expect Batch.run(model, settings_with(:step_size(3.0)), 1, 5, 100) fails ModelError.bad_density(_)
  expect Batch.run(
    model,
    settings_with(:step_size(0.0)),
    1,
    5,
    100,
  ) fails ProposalError.bad_step_size
}

test "a step limit that's too low is reported before a bad proposal" {
  (model, settings) = (spread_normal(1), Settings { ..short_settings(), proposal: :step_size(0.0) })
  expect Batch.run(model, settings, 1, 10, step_limit: 23) fails StepLimitTooLow(error)
    and "{error}" == "these settings need a step limit of at least 24"
  expect Batch.run(model, settings, 1, 10, step_limit: 24) fails ProposalError(error)
    and "{error}" == "a step size has to be positive and finite"
}

test "a smaller run has just the first pairs of a larger one, wherever its rounds end" {
  batch = Batch.run(spread_normal(1), short_settings(), 1, 1025, 1000)
  mean = unbiased_means(batch)[0]
  expect mean.mean.to_fixed(6) == "0.001543" and mean.standard_error.to_fixed(6) == "0.014349"
  expect batch.warm_up_needed(0.01) == 10
  for pairs in [255, 256, 257, 512, 513] {
    expect Batch.run(spread_normal(1), short_settings(), 1, pairs, 1000).pairs
      == batch.pairs[..pairs]
  }
}

test "pairs that differ in their number of quantities are only found if no pair is bad" {
  uneven = Model {
    ..spread_normal(1),
    start: start_on_either_side(_, 1000.0),
    quantities: positives,
  }

  model = with_start_for_pairs(uneven, seed: 1, from: 600, to: 601, start_at(_, [0.0, 0.0]))
  settings = Settings { ..short_settings(), warm_up: 1, samples: 1 }
  expect Batch.run(model, settings, 1, pairs: 600, step_limit: 20) fails ModelError(error)
    and "{error}" == "the model has more quantities at some points than at others"
  expect Batch.run(model, settings, 1, pairs: 601, step_limit: 20) fails ModelError(error)
    and "{error}" == "the start [0, 0] doesn't have the model's number of dimensions"
}

test "a merge reports the model first, then the settings and then the seed" {
  model = spread_normal(1)
  (name, lag, message) = each(
    ("another", 21, "the batches are from different models"),
    (model.name[..], 21, "the batches have different settings"),
    (model.name[..], 20, "both batches used the seed 1, so pairs would be counted twice"),
  )

  var batch = Batch.run(model, short_settings(), 1, 10, 1000)
  before = copy batch.pairs
  other = Batch.run(Model { ..model, name }, Settings { ..short_settings(), lag }, 1, 10, 1000)
  expect batch.merge(other) fails MergeError(error) and "{error}" == message
  expect batch.pairs == before and before.size == 10
}
