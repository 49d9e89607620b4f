// Runs pairs from the model's own starts with a fixed proposal, to see when they meet.

import parallel
import random
import ./budget { Budget }
import ./learn { walker_count }
import ../sampler/chains { Chains, calls_to_start, start_chains }
import ../sampler/model { Count, Model, ModelError, count_quantities, state_at }
import ../sampler/proposal { Proposal, Scale }

// There's only a Trial once all of its pairs have met.
pub data Trial { lag: Count, meeting_times: List<Count>, share_accepted: F64 }
  where every time in meeting_times { lag < time }

// The only step limit is the budget's. A slow pair is never dropped or run again, since that would
// make the warm-up look shorter than it is.
//
// A small tolerance needs millions of pairs, so they're run in groups, and only one group is held
// at a time. A group is large enough that the cores seldom wait long for its last pair. Only tests
// pass `group_size`, so that a few pairs can fill several groups.
pub fn Trial.run(
  model: Model,
  proposal: Proposal,
  lag: Count,
  pairs: Count,
  seed: Int,
  edit budget: Budget,
  group_size: Count = 4096,
) -> Trial {
  // There's a meeting time for every pair, so none is unmet.
  claim if succeeds { result.lag == lag and result.meeting_times.size == pairs }

  scale = Frozen.of(Scale(proposal, model.dimensions))
  var meeting_times = List<Count>(), accepted = 0, quantities: Size? = none
  while meeting_times.size < pairs {
    first = meeting_times.size
    size = min(group_size, pairs - first)
    later_pairs = pairs - first - size

    pay_for_starts(size, later_pairs, edit budget)
    var group = parallel.filled_by(size, index => {
      start_chains(model, scale, lag, random.stream(seed, walker_count + first + index))
    })

    check_quantities(model, group, edit quantities)
    meeting_times.extend(run_until_met(edit group, later_pairs, edit budget))
    check_quantities(model, group, edit quantities)
    accepted += group.sum(chains => Int(chains.accepted))
  }

  Trial { lag, share_accepted: F64(accepted) / F64(meeting_times.sum()), meeting_times }
}

// A group isn't begun unless the later pairs could be started too, since the trial needs them all.
// Every pair that has run so far has met, even partway through a trial, so the failure doesn't
// blame the pairs. Tuning just lacks a finished trial, as it would if this one had never begun.
fn pay_for_starts(pairs: Size, later_pairs: Size, edit budget: Budget) {
  if budget.left() < calls_to_start * (pairs + later_pairs) {
    fail budget.ran_out(:no_long_enough_lag)
  }

  budget.spend(calls_to_start * pairs)
}

// Returns each pair's meeting time. If the budget runs out first, the later pairs are unmet too.
fn run_until_met(edit group: List<Chains>, later_pairs: Size, edit budget: Budget) -> List<Count> {
  advance_all(edit group, edit budget)
  times = group.filter_map(chains => chains.meeting_time())
  unmet = group.size - times.size
  if unmet > 0 { fail budget.ran_out(:unmet_pairs(unmet + later_pairs)) }
  times
}

const most_calls_in_a_step = 2

// Steps until every pair has met or the budget is used up.
fn advance_all(edit group: List<Chains>, edit budget: Budget) {
  // The unmet pairs get equal shares of what's left, and then share what the quick ones didn't use.
  // So no pair's allowance depends on which core gets to it first.
  while Count.of(group.count(chains => chains.meeting_time() is none)) is some(unmet) {
    allowance = budget.left() / unmet
    if allowance < most_calls_in_a_step { break }

    var calls = List.filled(group.size, 0)
    parallel.each_index(group.size, index => {
      calls[index] = advance(edit group[index], allowance)
    })

    budget.spend(calls.sum())
  }

  // What's too little to share may still be enough, since a step often takes just one call.
  for edit chains in group { budget.spend(advance(edit chains, budget.left())) }
}

// Steps until the chains meet or the allowance is used up, and returns how many calls that took.
fn advance(edit chains: Chains, allowance: Int) -> Int {
  require allowance >= 0

  claim state_at.calls.size <= allowance
  claim if succeeds { result == state_at.calls.size }

  before = chains.density_calls
  while chains.meeting_time() is none
      and chains.density_calls - before + most_calls_in_a_step <= allowance {
    chains.step()
  }

  chains.density_calls - before
}

// Tuning has no use for the quantities, but it shouldn't pass a model that a run would refuse. The
// trial's first point sets `count`, and every other has to have that many.
fn check_quantities(model: Model, group: [Chains], edit count: Size?) {
  for chains in group {
    found = count_quantities(model, chains.leader_point())
    if count is none { count = found }
    if count != found { fail ModelError.uneven_quantities }
  }
}
