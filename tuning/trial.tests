import ./budget { OutOfBudget }
import ../tests/helpers { UpTo12, normal_from, positives, start_at, with_start_for_pairs }

const steps: Proposal = :step_size(2.0)

// The trial's pairs, run one after another with no budget.
fn plain_pairs(model: Model, lag: Count, pairs: Count, seed: Int) -> List<Chains> {
  var all = List<Chains>()
  for index in 0..pairs {
    var chains = Chains(model, steps, lag, random.stream(seed, walker_count + index))
    while chains.meeting_time() is none { chains.step() }
    all.push(chains)
  }

  all
}

test "a trial reports what its pairs do alone, however they're grouped and the budget is shared" (
  seed: Int,
  lag: UpTo12,
  pairs: UpTo12,
  group_size: UpTo12,
) {
  model = normal_from([4.0])
  plain = plain_pairs(model, lag, pairs, seed)
  calls = plain.sum(chains => Int(chains.density_calls))
  var budget = Budget(each(calls + 1, calls + 2 * pairs, Int.max_value()))
  trial = Trial.run(model, steps, lag, pairs, seed, edit budget, each(group_size, pairs))
  expect trial.lag == lag and budget.spent == calls
  expect trial.meeting_times == plain.filter_map(chains => chains.meeting_time())
  expect trial.share_accepted
    == F64(plain.sum(chains => Int(chains.accepted))) / F64(trial.meeting_times.sum())
}

test "there's no trial if the budget can't pay for every pair to meet" (
  seed: Int,
  pairs: UpTo12,
  group_size: UpTo12,
) {
  model = normal_from([4.0])
  calls = plain_pairs(model, 3, pairs, seed).sum(chains => Int(chains.density_calls))
  size = each(group_size, pairs)
  for limit in [1, 2 * pairs - 1, 2 * pairs, calls / 2, calls - 1] {
    var budget = Budget(limit)
    expect Trial.run(model, steps, 3, pairs, seed, edit budget, size) fails OutOfBudget { .. }
  }
}

test "the pairs that the budget never got to count as unmet" (seed: Int, met: UpTo12) {
  model = normal_from([4.0])
  calls = plain_pairs(model, 100, met, seed).sum(chains => Int(chains.density_calls))

  // The groups have one pair each. This pays for starting all 20, but not for the next one's lag.
  var budget = Budget(calls + 50)
  expect Trial.run(model, steps, 100, 20, seed, edit budget, 1) fails OutOfBudget(failure)
    and failure == OutOfBudget { shortfall: :unmet_pairs(20 - met), density_calls: calls + 49 }
}

fn on_either_hill(edit rng: random.Rng) -> List<F64> {
  [rng.normal() + if rng.chance(0.5) { 100.0 } else { -100.0 }]
}

fn two_far_hills(point: [F64]) -> F64 { -(point[0].abs() - 100.0).powi(2) / 2.0 }

test "the failure counts the pairs that are stuck on different hills" {
  model = Model { ..normal_from([0.0]), log_density: two_far_hills, start: on_either_hill }
  stuck = List
    .filled_by(40, index => Chains(model, steps, 1, random.stream(1, walker_count + index)))
    .count(chains => chains.leader_point()[0] * chains.follower_point()[0] < 0.0)

  var budget = Budget(10_000)
  expect 10 < stuck < 30
  expect Trial.run(model, steps, 1, 40, 1, edit budget) fails OutOfBudget(failure)
    and failure.shortfall == :unmet_pairs(stuck)
    and 10_000 - 2 * stuck < failure.density_calls <= 10_000
}

fn logs(point: [F64]) -> List<F64> { point.map(x => x.ln()) }

test "bad quantities fail a trial, at the start or in the target" {
  var budget = Budget(100_000)
  model = Model { ..normal_from([each(0.0, 1.0)]), quantities: logs }
  expect Trial.run(model, steps, 5, 50, 1, edit budget) fails ModelError.quantity_not_finite(_)

  uneven = Model { ..model, quantities: positives }
  expect Trial.run(uneven, steps, 5, 50, 1, edit budget) fails ModelError.uneven_quantities
}

test "every group has to have the same number of quantities" {
  // The first pair starts on the right-hand hill, and any other on the left.
  left = Model { ..normal_from([-100.0]), log_density: two_far_hills, quantities: positives }
  model = with_start_for_pairs(left, 1, walker_count, walker_count + 1, start_at(_, [100.0]))
  var budget = Budget(100_000)
  expect Trial.run(model, steps, 5, 1, 1, edit budget, group_size: 1) succeeds
  expect Trial.run(
    model,
    steps,
    5,
    2,
    1,
    edit budget,
    group_size: 1,
  ) fails ModelError.uneven_quantities
}
