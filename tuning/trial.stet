// Runs pairs from the model's own starts with a fixed proposal, to see when they meet.

import parallel
import random
import ./budget { Budget }
import ./learn { walker_count }
import ../sampler/chains { Chains, start_chains }
import ../sampler/model { Count, Model, count_quantities, quantities_at, state_at }
import ../sampler/proposal { Proposal, Scale }

// There's only a Trial once all of its pairs have met.
pub data Trial { lag: Count, meeting_times: List<Count>, share_accepted: F64 }
  where every time in meeting_times { lag < time }

// The only step limit is the budget's. A slow pair is never dropped or run again, since that would
// make the warm-up look shorter than it is.
//
// A small tolerance needs millions of pairs, so they're run in groups, and only one group is held
// at a time. A group is large enough that the cores seldom wait long for its last pair.
pub fn Trial.run(
  model: Model,
  proposal: Proposal,
  lag: Count,
  pairs: Count,
  seed: Int,
  edit budget: Budget,
  group_size: Count = 4096,
) -> Trial {
  // There's a meeting time for every pair, so none is unmet.
  claim if succeeds { result.lag == lag and result.meeting_times.size == pairs }

  scale = Frozen.of(Scale(proposal, model.dimensions))
  var meeting_times = List<Count>(), accepted = 0, quantities: Size? = none
  while meeting_times.size < pairs {
    first = meeting_times.size
    if budget.left() < 2 * (pairs - first) { fail budget.ran_out(:no_long_enough_lag) }

    size = min(group_size, pairs - first)
    budget.spend(2 * size)
    var group = parallel.filled_by(size, index => {
      start_chains(model, scale, lag, random.stream(seed, walker_count + first + index))
    })

    count = quantities else count_quantities(model, group[0].leader_point())
    quantities = count
    check_quantities(model, group, count)

    advance_all(edit group, edit budget)
    times = group.filter_map(chains => chains.meeting_time())
    if times.size < size {
      fail budget.ran_out(:unmet_pairs(pairs - first - times.size))
    }

    check_quantities(model, group, count)
    meeting_times.extend(times)
    accepted += group.sum(chains => Int(chains.accepted))
  }

  Trial { lag, share_accepted: F64(accepted) / F64(meeting_times.sum()), meeting_times }
}

const most_calls_in_a_step = 2

// Steps until every pair has met or the budget is used up.
fn advance_all(edit group: List<Chains>, edit budget: Budget) {
  // The unmet pairs get equal shares of what's left, and then share what the quick ones didn't use.
  // So no pair's allowance depends on which core gets to it first.
  while Count.of(group.count(chains => chains.meeting_time() is none)) is some(unmet) {
    allowance = budget.left() / unmet
    if allowance < most_calls_in_a_step { break }

    var calls = List.filled(group.size, 0)
    parallel.each_index(group.size, index => {
      calls[index] = advance(edit group[index], allowance)
    })

    budget.spend(calls.sum())
  }

  // What's too little to share may still be enough, since a step often takes just one call.
  for edit chains in group { budget.spend(advance(edit chains, budget.left())) }
}

// Steps until the chains meet or the allowance is used up, and returns how many calls that took.
fn advance(edit chains: Chains, allowance: Int) -> Int {
  require allowance >= 0

  claim state_at.calls.size <= allowance
  claim if succeeds { result == state_at.calls.size }

  before = chains.density_calls
  while chains.meeting_time() is none
      and chains.density_calls - before + most_calls_in_a_step <= allowance {
    chains.step()
  }

  chains.density_calls - before
}

// Tuning has no use for the quantities, but it shouldn't pass a model that a run would refuse.
fn check_quantities(model: Model, group: [Chains], count: Size) {
  for chains in group { _ = quantities_at(model, chains.leader_point(), count) }
}
