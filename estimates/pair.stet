// Runs one pair of chains, and works out its bias-corrected estimate.
//
// Call the leader X and the follower Y, and say that h is a quantity and L the lag. Since X and Y
// have the same law, the mean of
//
//     h(X[s]) + (h(X[s + L]) - h(Y[s])) + (h(X[s + 2L]) - h(Y[s + L])) + ...
//
// telescopes to the target's mean of h, and every term is zero once the chains have met. A pair's
// estimate is the average of that sum over the sampled times s. See Jacob, O'Leary and Atchadé
// (2020), "Unbiased Markov chain Monte Carlo methods with couplings".

import math { ExactSum }
import random { Rng }
import ./plan { Plan, Settings }
import ../sampler/chains { Chains, start_chains }
import ../sampler/model { Count, Model, ModelError, count_quantities, quantities_at }

// An unmet pair's estimate lacks the rest of its correction, so it's still biased.
pub type Outcome = met(time: Count, corrected: List<F64>) | unmet(truncated: List<F64>)

// Each list has a number for each quantity. `uncorrected` is the plain average of the samples.
pub data Pair { outcome: Outcome, uncorrected: List<F64> }

// How many steps the leader had taken when the chains met, including the lag.
pub fn Pair.meeting_time(self) -> Count? {
  if @outcome is :met(time, _) { time } else { none }
}

// This isn't a method, so that the package's users have to look at whether a pair met.
pub fn estimate_of(pair: Pair) -> List<F64> {
  match pair.outcome {
    :met(_, estimate) | :unmet(estimate) => estimate
  }
}

pub fn has_finite_numbers(pair: Pair) -> Bool {
  pair.uncorrected.all(x => x.is_finite()) and estimate_of(pair).all(x => x.is_finite())
}

pub fn run_pair(model: Model, plan: Plan, take rng: Rng) -> Pair {
  claim if succeeds and result.outcome is :met(time, _) {
    plan.settings.lag < time <= plan.step_limit
  }

  claim if succeeds { has_finite_numbers(result) }

  // The pair is reported as it ended. Running a slow one again would bring the bias back.
  claim start_chains.calls.size <= 1 and follow.calls.size <= 1
  claim if succeeds {
    any follow returned pair { identical(pair, result) }
  }

  // It runs with the plan's scale and lag, and the caller's generator.
  claim before start_chains(scale: used, lag: lag, rng: generator) {
    identical(used.value, plan.scale) and lag == plan.settings.lag and identical(generator, rng)
  }

  // So what `follow` claims is about the plan's settings and limit.
  claim before follow(settings: used, step_limit: limit) {
    identical(used, plan.settings) and limit == plan.step_limit
  }

  // Its own copy is quicker for a short pair than one whose count of owners the cores all change.
  var chains = start_chains(model, Frozen.of(plan.scale), plan.settings.lag, rng)
  follow(model, plan.settings, plan.step_limit, edit chains)
}

fn follow(model: Model, settings: Settings, step_limit: Count, edit chains: Chains) -> Pair {
  require chains.time == 0

  // A pair is reported as met just if its chains did meet, and is only given up at the limit.
  claim if succeeds {
    result.meeting_time() == chains.meeting_time() and chains.time <= step_limit
  }

  claim if succeeds and result.meeting_time() is none { chains.time == step_limit }

  // No pair stops short of its last sample.
  claim if succeeds { chains.time >= min(settings.last_sample(), step_limit) }

  claim if succeeds { has_finite_numbers(result) }

  var totals = Totals(count_quantities(model, chains.leader_point()))
  loop {
    totals.add(model, settings, chains)
    is_done = chains.meeting_time() is not none and chains.time >= settings.last_sample()
    if is_done or chains.time == step_limit { break }
    chains.step()
  }

  uncorrected = totals.samples.map(total => total.value() / F64(settings.samples))
  estimate = List.filled_by(uncorrected.size, i => {
    uncorrected[i] + totals.corrections[i] / F64(settings.samples)
  })

  outcome: Outcome = if chains.meeting_time() is some(time) {
    :met(time, estimate)
  } else {
    :unmet(estimate)
  }

  pair = Pair { outcome, uncorrected }
  if not has_finite_numbers(pair) { fail ModelError.quantities_too_large }
  pair
}

// Running sums for each quantity, so that no path has to be kept.
//
// A plain sum of samples that are close together and far from zero would round the same way in
// every pair, which is a bias. The corrections are differences, so they have no such offset.
type Totals { samples: List<ExactSum>, corrections: List<F64> }
  where samples.size == corrections.size

fn Totals.new(quantities: Size) -> Totals {
  Totals {
    samples: List.filled(quantities, ExactSum.new()),
    corrections: List.filled(quantities, 0.0),
  }
}

fn Totals.add(edit self, model: Model, settings: Settings, chains: Chains) {
  is_sampled = settings.warm_up <= chains.time <= settings.last_sample()
  weight = if chains.meeting_time() is none { correction_weight(settings, chains.time) } else { 0 }
  if not is_sampled and weight == 0 { return }

  leader = quantities_at(model, chains.leader_point(), @samples.size)
  if is_sampled {
    for i, value in leader { @samples[i].add(value) }
  }

  if weight > 0 {
    follower = quantities_at(model, chains.follower_point(), @samples.size)
    for i, value in leader { @corrections[i] += F64(weight) * (value - follower[i]) }
  }
}

// How many samples have the chains' difference at this time in their sum. They're the ones that
// came a whole number of lags earlier.
fn correction_weight(settings: Settings, time: Size) -> Int {
  claim result == lags_earlier(time, settings.lag, settings.warm_up, settings.samples)

  proof lags_earlier_by_division(time, settings.lag, settings.warm_up, settings.samples)
  since_first = max(time - settings.warm_up, 0)
  since_end = max(since_first - settings.samples, 0)
  since_first / settings.lag - since_end / settings.lag
}

spec fn lags_earlier(time: Int, lag: Count, first: Int, samples: Size) -> Int {
  if samples == 0 { return 0 }
  last = first + samples - 1
  lags_earlier(time, lag, first, samples - 1) + Int(last < time and (time - last) % lag == 0)
}

proof fn lags_earlier_by_division(time: Int, lag: Count, first: Int, samples: Size) {
  claim lags_earlier(time, lag, first, samples)
    == max(time - first, 0) / lag - max(time - first - samples, 0) / lag

  if samples > 0 { lags_earlier_by_division(time, lag, first, samples - 1) }
}
