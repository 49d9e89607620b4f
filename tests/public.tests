// These tests see only what the package's users do.

import json
import meet { Batch, Chains, Model, ModelError, Proposal, ProposalError, Settings }
import random { Rng }
import ./helpers { forgets_its_edge, normal_from, start_on_either_side }

fn settings_with(take proposal: Proposal) -> Settings {
  Settings { proposal, lag: 10, warm_up: 10, samples: 20 }
}

test "a batch reads back from JSON exactly, whether or not its pairs met" (seed: Int) {
  proposal = each(
    Proposal.step_size(1.0 / 3.0),
    :step_sizes([0.7, 2.0]),
    :covariance([[2.0, 0.1], [0.1, 1.0]]),
  )

  batch =
    Batch.run(normal_from([4.0, 0.0]), settings_with(proposal), seed, pairs: 5, step_limit: 30)
  copied = json.decode<Batch>(json.encode(batch))
  expect copied.pairs == batch.pairs and copied.settings == batch.settings
  expect copied.seeds == [seed] and copied.model_name == batch.model_name
}

const header = `"model_name":"m","settings":{"proposal":{"step_size":1},"lag":2,"warm_up":0,"samples":1},"seeds":[7]`
const met = `{"outcome":{"met":[5,[1.5]]},"uncorrected":[2]}`
const unmet = `{"outcome":{"unmet":[0.5]},"uncorrected":[2]}`

fn saved_batch(pairs: Str) -> Batch { json.decode<Batch>("\{{header},\"pairs\":[{pairs}]}") }

test "a saved batch keeps its meaning" {
  expect saved_batch(met).means() is :unbiased(_)
  expect saved_batch("{met},{unmet}").means() is :biased(_, 1)
  expect saved_batch("{met},{unmet}").meeting_times() == [5, none]
}

test "a saved batch that makes no sense is refused" {
  pairs =
    each("", met.replace("[1.5]", "[]"), met.replace("[5,", "[0,"), met.replace("1.5", "1e999"))
  expect saved_batch(pairs) fails json.Error { .. }
}

const two_pairs = "\{{header},\"pairs\":[{met},{unmet}]}"

fn saved_batch_with(before: Str, after: Str) -> Batch {
  expect two_pairs.contains(before)
  json.decode<Batch>(two_pairs.replace(before, after))
}

test "a saved batch needs different seeds, and a pair for each" {
  expect saved_batch_with("[7]", "[7,-7]").seeds == [7, -7]
  expect saved_batch_with("[7]", each("[]", "[7,7]", "[7,8,9]")) fails json.Error { .. }
}

test "a saved pair can't have met before its follower moved" {
  expect saved_batch_with(`"lag":2`, `"lag":4`).meeting_times() == [5, none]
  expect saved_batch_with(`"lag":2`, each(`"lag":5`, `"lag":50`)) fails json.Error { .. }
}

test "a saved pair's numbers have to be finite, whether or not it met" {
  list = each("[1.5]", "[0.5]", "[2]")
  expect saved_batch_with(list, "[1e308]") succeeds
  expect saved_batch_with(list, each(`["NaN"]`, `["Infinity"]`, `["-Infinity"]`)) fails json.Error {
    ..,
  }
}

test "a saved batch needs a proposal that could have run" {
  expect saved_batch_with(`"step_size":1`, `"covariance":[[2,1],[1,2]]`) succeeds
  proposal = each(
    `"step_size":0`,
    `"step_size":"NaN"`,
    `"step_sizes":[]`,
    `"step_sizes":[1,-1]`,
    `"covariance":[]`,
    `"covariance":[[1],[0,1]]`,
    `"covariance":[[1,2],[2,1]]`,
    `"covariance":[[1,0],[0.5,1]]`,
  )

  expect saved_batch_with(`"step_size":1`, proposal) fails json.Error { .. }
}

test "a merged batch reads back, even with one pair for each seed" (seed: i32) {
  (model, settings) = (normal_from([0.0]), Settings { ..settings_with(:step_size(1.0)), lag: 1 })
  var batch = Batch.run(model, settings, seed, pairs: 1, step_limit: 100)
  for later in 1..20 {
    batch.merge(Batch.run(model, settings, Int(seed) + later, 1, 100))
  }

  copied = json.decode<Batch>(json.encode(batch))
  expect copied.seeds == batch.seeds and copied.pairs == batch.pairs
}

test "a batch's pair can be replayed step by step" {
  (model, settings) = (normal_from([4.0]), settings_with(:step_size(1.0)))
  batch = Batch.run(model, settings, seed: 7, pairs: 5, step_limit: 1000)
  for index, pair in batch.pairs {
    var chains = Chains(model, settings.proposal, settings.lag, random.stream(7, index))
    for _ in 0..1000 { chains.step() }
    expect chains.meeting_time() == pair.meeting_time()
  }
}

test "a mistake in the model or the proposal fails the whole run" {
  model = Model { ..normal_from([1.0]), log_density: forgets_its_edge }
  expect Batch.run(model, settings_with(:step_size(3.0)), 1, 5, 100) fails ModelError.bad_density(_)
  expect Batch.run(
    model,
    settings_with(:step_size(0.0)),
    1,
    5,
    100,
  ) fails ProposalError.bad_step_size
}

test "a sampler that never moves isn't called unbiased or warmed up" {
  batch = Batch.run(normal_from([3.0]), settings_with(:step_size(1e9)), 1, 100, step_limit: 100)
  expect batch.means() is :biased(_, 100)
  expect batch.warm_up_needed(0.01) fails :unmet_pairs(100)
}

// The first coordinate is a time in nanoseconds. Neighboring F64s there are 256 apart.
fn time_and_level(point: [F64]) -> F64 {
  -((point[0] - 1.700_000_005e18) / 1e9).powi(2) / 2.0 - point[1].powi(2) / 2.0
}

test "a sampler that never moves in one coordinate isn't called unbiased or warmed up" {
  model = Model { ..normal_from([1.7e18, 0.0]), log_density: time_and_level }
  batch = Batch.run(model, settings_with(:step_size(2.0)), 1, 100, step_limit: 200)
  expect batch.means() is :biased(_, 100)
  expect batch.warm_up_needed(0.01) fails :unmet_pairs(100)
}

test "chains that are more steps apart than an F64 can count are unmet, and not the model's fault" {
  model = Model { ..normal_from([0.0]), start: start_on_either_side(_, 1e10) }
  batch = Batch.run(model, settings_with(:step_size(1e-300)), 1, 20, step_limit: 100)
  expect batch.means() is :biased(_, 20)
}
