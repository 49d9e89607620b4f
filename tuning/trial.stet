// Runs pairs from the model's own starts with a fixed proposal, to see when they meet.

import parallel
import random
import ./budget { Budget }
import ./learn { walker_count }
import ../sampler/chains { Chains, start_chains }
import ../sampler/model { Count, Model, count_quantities, quantities_at, state_at }
import ../sampler/proposal { Proposal, Scale }

// There's only a Trial once all of its pairs have met.
pub data Trial { lag: Count, meeting_times: List<Count>, share_accepted: F64 }
  where every time in meeting_times { lag < time }

// The only step limit is the budget's. A slow pair is never dropped or run again, since that would
// make the warm-up look shorter than it is.
pub fn Trial.run(
  model: Model,
  proposal: Proposal,
  lag: Count,
  pairs: Count,
  seed: Int,
  edit budget: Budget,
) -> Trial {
  // There's a meeting time for every pair, so none is unmet.
  claim if succeeds { result.lag == lag and result.meeting_times.size == pairs }

  if budget.left() < 2 * pairs { fail budget.ran_out(:no_long_enough_lag) }
  budget.spend(2 * pairs)
  scale = Frozen.of(Scale(proposal, model.dimensions))
  var all = parallel.filled_by(pairs, index => {
    start_chains(model, scale, lag, random.stream(seed, walker_count + index))
  })

  quantities = count_quantities(model, all[0].leader_point())
  check_quantities(model, all, quantities)

  // The unmet pairs get equal shares of what's left, and then share what the quick ones didn't use.
  // So no pair's allowance depends on which core gets to it first.
  while Count.of(all.count(chains => chains.meeting_time() is none)) is some(unmet) {
    allowance = budget.left() / unmet
    if allowance < most_calls_in_a_step { fail budget.ran_out(:unmet_pairs(unmet)) }

    var calls = List.filled(all.size, 0)
    parallel.each_index(all.size, index => { calls[index] = advance(edit all[index], allowance) })
    budget.spend(calls.sum())
  }

  check_quantities(model, all, quantities)
  Trial {
    lag,
    meeting_times: all.filter_map(chains => chains.meeting_time()),
    share_accepted: F64(all.sum(chains => Int(chains.accepted)))
      / F64(all.sum(chains => Int(chains.time))),
  }
}

const most_calls_in_a_step = 2

// Steps until the chains meet or the allowance is used up, and returns how many calls that took.
fn advance(edit chains: Chains, allowance: Int) -> Int {
  require allowance >= 0

  claim state_at.calls.size <= allowance
  claim if succeeds { result == state_at.calls.size }

  before = chains.density_calls
  while chains.meeting_time() is none
      and chains.density_calls - before + most_calls_in_a_step <= allowance {
    chains.step()
  }

  chains.density_calls - before
}

// Tuning has no use for the quantities, but it shouldn't pass a model that a run would refuse.
fn check_quantities(model: Model, all: [Chains], count: Size) {
  for chains in all { _ = quantities_at(model, chains.leader_point(), count) }
}
