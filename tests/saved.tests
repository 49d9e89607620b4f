// Batches and tunings that are saved as JSON: what reads back, and what's refused.

import json
import meet { Batch, Proposal, Settings, Tuning }
import ./helpers { normal_from, settings_with }
import ./tuning { expect_settings_from_trial }

test "a batch reads back from JSON exactly, whether or not its pairs met" (seed: Int) {
  proposal = each(
    Proposal.step_size(1.0 / 3.0),
    :step_sizes([0.7, 2.0]),
    :covariance([[2.0, 0.1], [0.1, 1.0]]),
  )

  batch =
    Batch.run(normal_from([4.0, 0.0]), settings_with(proposal), seed, pairs: 5, step_limit: 30)
  copied = json.decode<Batch>(json.encode(batch))
  expect copied.pairs == batch.pairs and copied.settings == batch.settings
  expect copied.seeds == [seed] and copied.model_name == batch.model_name
}

const header = `"model_name":"m","settings":{"proposal":{"step_size":1},"lag":2,"warm_up":0,"samples":1},"seeds":[7]`
const met = `{"outcome":{"met":[5,[1.5]]},"uncorrected":[2]}`
const unmet = `{"outcome":{"unmet":[0.5]},"uncorrected":[2]}`

fn saved_batch(pairs: Str) -> Batch { json.decode<Batch>("\{{header},\"pairs\":[{pairs}]}") }

test "a saved batch keeps its meaning" {
  expect saved_batch(met).means() is :unbiased(_)
  expect saved_batch("{met},{unmet}").means() is :biased(_, 1)
  expect saved_batch("{met},{unmet}").meeting_times() == [5, none]
}

test "a saved batch that makes no sense is refused" {
  pairs =
    each("", met.replace("[1.5]", "[]"), met.replace("[5,", "[0,"), met.replace("1.5", "1e999"))
  expect saved_batch(pairs) fails json.Error { .. }
}

const two_pairs = "\{{header},\"pairs\":[{met},{unmet}]}"

fn saved_batch_with(before: Str, after: Str) -> Batch {
  expect two_pairs.contains(before)
  json.decode<Batch>(two_pairs.replace(before, after))
}

test "a saved batch needs different seeds, and a pair for each" {
  expect saved_batch_with("[7]", "[7,-7]").seeds == [7, -7]
  expect saved_batch_with("[7]", each("[]", "[7,7]", "[7,8,9]")) fails json.Error { .. }
}

test "a saved pair can't have met before its follower moved" {
  expect saved_batch_with(`"lag":2`, `"lag":4`).meeting_times() == [5, none]
  expect saved_batch_with(`"lag":2`, each(`"lag":5`, `"lag":50`)) fails json.Error { .. }
}

test "a saved pair's numbers have to be finite, whether or not it met" {
  list = each("[1.5]", "[0.5]", "[2]")
  expect saved_batch_with(list, "[1e308]") succeeds
  expect saved_batch_with(list, each(`["NaN"]`, `["Infinity"]`, `["-Infinity"]`)) fails json.Error {
    ..,
  }
}

test "a saved batch needs a proposal that could have run" {
  expect saved_batch_with(`"step_size":1`, `"covariance":[[2,1],[1,2]]`) succeeds
  proposal = each(
    `"step_size":0`,
    `"step_size":"NaN"`,
    `"step_sizes":[]`,
    `"step_sizes":[1,-1]`,
    `"covariance":[]`,
    `"covariance":[[1],[0,1]]`,
    `"covariance":[[1,2],[2,1]]`,
    `"covariance":[[1,0],[0.5,1]]`,
  )

  expect saved_batch_with(`"step_size":1`, proposal) fails json.Error { .. }
}

test "a merged batch reads back, even with one pair for each seed" (seed: i32) {
  (model, settings) = (normal_from([0.0]), Settings { ..settings_with(:step_size(1.0)), lag: 1 })
  var batch = Batch.run(model, settings, seed, pairs: 1, step_limit: 100)
  for later in 1..20 {
    batch.merge(Batch.run(model, settings, Int(seed) + later, 1, 100))
  }

  copied = json.decode<Batch>(json.encode(batch))
  expect copied.seeds == batch.seeds and copied.pairs == batch.pairs
}

test "a tuning reads back from JSON exactly" (seed: Int) {
  proposal = each(
    Proposal.step_size(4.0 / 3.0),
    :step_sizes([0.7, 2.0]),
    :covariance([[2.0, 0.1], [0.100_000_1, 1.0]]),
  )

  tuning = Tuning.run(normal_from([1.0, 0.0]), seed, 5_000_000, proposal: proposal)
  expect tuning.settings.proposal == proposal
  expect json.decode<Tuning>(json.encode(tuning)) == tuning
}

fn saved_tuning_with(before: Str, after: Str) -> Tuning {
  saved =
    `{"settings":{"proposal":{"step_size":2},"lag":3,"warm_up":3,"samples":30},"step_limit":90,`
      + `"trial_lag":5,"meeting_times":[9`
      + ",8".repeat(199)
      + `],"share_accepted":0.5,"density_calls":4000}`

  expect saved.contains(before)
  json.decode<Tuning>(saved.replace(before, after))
}

test "a saved tuning keeps its meaning, and one that breaks tuning's rules is refused" {
  expect_settings_from_trial(saved_tuning_with("4000", "5000"), 0.01)
  (before, after) = each(
    (`"step_size":2`, `"step_size":0`),
    (`"trial_lag":5`, `"trial_lag":2`),
    (`"trial_lag":5`, `"trial_lag":8`),
    (`"warm_up":3`, `"warm_up":2`),
    (`"samples":30`, `"samples":29`),
    (`"step_limit":90`, `"step_limit":89`),
    ("[9,", "["),
  )

  expect saved_tuning_with(before, after) fails json.Error { .. }
}

test "a saved batch or tuning whose covariance is singular doesn't read" {
  (model, proposal) = (normal_from([3.0, -3.0]), Proposal.covariance([[2.0, 1.0], [1.0, 2.0]]))
  batch = json.encode(Batch.run(model, settings_with(proposal), 1, 5, 1000))
  tuning = json.encode(Tuning.run(model, 1, 1_000_000, proposal: proposal))
  expect json.decode<Batch>(batch) succeeds
  expect json.decode<Tuning>(tuning) succeeds

  (sound, singular) = ("[[2,1],[1,2]]", "[[2,2],[2,2]]")
  expect json.decode<Batch>(batch.replace(sound, singular)) fails json.Error { .. }
  expect json.decode<Tuning>(tuning.replace(sound, singular)) fails json.Error { .. }
}
