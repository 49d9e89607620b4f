// Chooses a run's settings.

import json { Json }
import ./budget { Budget, OutOfBudget }
import ./learn { learn }
import ./trial { Trial }
import ../estimates/plan { Settings }
import ../estimates/seeds { tuning_seed }
import ../estimates/warm_up { bound, steps_needed }
import ../sampler/model { Count, Model, ModelError }
import ../sampler/proposal { Proposal, ProposalError, Scale, is_usable }

// A warm-up rests on a trial's slowest few pairs, so even a loose tolerance gets this many. It's
// twice what the default tolerance of 0.01 needs.
const fewest_trial_pairs = 200

// Settings and a step limit for `Batch.run`, and the trial that they came from.
pub type Tuning {
  pub readonly settings: Settings,
  pub readonly step_limit: Count,
  pub readonly trial_lag: Count,
  pub readonly meeting_times: List<Count>,
  pub readonly share_accepted: F64,  // Of the leaders' proposals, until their pairs met.
  pub readonly density_calls: Int,   // In all, and not just in that trial.
}
  claim is_usable(@settings.proposal), "must have a proposal that a chain could use"
  claim @settings.warm_up <= @trial_lag, "can't have a trial whose lag is below the warm-up"
  claim @settings.lag == max(@settings.warm_up, 1) and @settings.samples == 10 * @settings.lag,
    "must have the lag and the samples that go with its warm-up"
  claim @step_limit >= @settings.fewest_steps(), "must have room for its samples"
  claim @meeting_times.size >= fewest_trial_pairs, "can't have so few meeting times"
  claim every time in @meeting_times { @trial_lag < time and 10 * time <= @step_limit },
    "must have meeting times after the trial's lag, and within a tenth of the step limit"

// Every number reads back exactly, and a tuning that breaks one of the claims above is refused.
pub Tuning is Json
pub Tuning is Equal

// Learns a proposal unless it's given one, and calls the log density at most `budget` times. The
// same arguments give the same result on any number of cores, and a run may use the same seed.
pub fn Tuning.run(
  model: Model,
  seed: Int,
  budget: Int,
  tolerance: F64 = 0.01,
  proposal: Proposal? = none,
) -> Tuning fails ModelError | ProposalError | OutOfBudget {
  require budget >= 1, tolerance > 0.0

  claim if succeeds { result.density_calls <= budget }
  claim if succeeds and proposal is some(own) { identical(result.settings.proposal, own) }

  // The warm-up is what a batch with the trial's lag and meeting times would say is needed.
  claim if succeeds {
    result.settings.warm_up == steps_needed(result.meeting_times, result.trial_lag, tolerance)
  }

  // Whatever that rule is, the trial's bound is within the tolerance by then.
  claim if succeeds {
    bound(result.meeting_times, result.trial_lag, result.settings.warm_up).mean <= tolerance
  }

  // What's reported is all of a trial that really ran, with the proposal that the settings have.
  claim if succeeds {
    any Trial.run(proposal: used, lag: lag, pairs: pairs) returned trial {
      identical(used, result.settings.proposal)
        and lag == result.trial_lag
        and trial.meeting_times == result.meeting_times
        and pairs == result.meeting_times.size
    }
  }

  // Neither part of tuning is given the seed that the caller's runs will have.
  claim before learn(seed: used) { used == tuning_seed(seed) }
  claim before Trial.run(seed: used) { used == tuning_seed(seed) }

  var calls = Budget(budget)
  chosen = proposal else learn(model, tuning_seed(seed), edit calls)

  // Each trial works out its own scale, but a bad proposal has to be refused even if the tolerance
  // is too small for any trial to run. This also shows the prover that the proposal is usable.
  _ = Scale(chosen, model.dimensions)

  try_longer_lags(model, chosen, tolerance, tuning_seed(seed), edit calls)
}

// Each trial has the same streams, so a start that made one slow isn't missing from the next.
fn try_longer_lags(
  model: Model,
  proposal: Proposal,
  tolerance: F64,
  seed: Int,
  edit budget: Budget,
) -> Tuning {
  proved require is_usable(proposal)

  pairs = pairs_needed(tolerance) else fail budget.ran_out(:no_long_enough_lag)
  var lag: Count = 1
  loop {
    trial = Trial.run(model, proposal, lag, pairs, seed, edit budget)
    warm_up = steps_needed(trial.meeting_times, lag, tolerance) catch _ {
      panic("the trial has as many pairs as the tolerance needs")
    }

    if warm_up <= lag { return from_trial(trial, proposal, warm_up, budget.spent) }

    // A longer lag tends to find a longer warm-up, so this leaves a margin. If the budget is short,
    // it keeps half for after the lag.
    longer = min(warm_up + warm_up / 2, budget.left() / pairs / 2)

    // A trial with under half of that warm-up would hardly ever count, and running out of budget in
    // it would blame its pairs.
    if longer <= max(lag, warm_up / 2) { fail budget.ran_out(:no_long_enough_lag) }
    lag = longer
  }
}

// This is none if there would be more pairs than a list can hold.
fn pairs_needed(tolerance: F64) -> Count? {
  var pairs = try Count.of(max(try (1.0 / tolerance).to_int(), fewest_trial_pairs))

  // The test is the one in `steps_needed`, so the two can't round differently.
  while tolerance < 1.0 / F64(pairs) { pairs = try Count.of(pairs + 1) }
  pairs
}

fn from_trial(take trial: Trial, proposal: Proposal, warm_up: Size, density_calls: Int) -> Tuning {
  proved require is_usable(proposal) and warm_up <= trial.lag
  proved require trial.meeting_times.size >= fewest_trial_pairs

  lag = max(warm_up, 1)
  settings = Settings { proposal, lag, warm_up, samples: 10 * lag }
  slowest = trial.meeting_times.max() else panic("a trial has at least one pair")
  Tuning {
    step_limit: max(settings.fewest_steps(), 10 * slowest),
    settings,
    trial_lag: trial.lag,
    share_accepted: trial.share_accepted,
    meeting_times: trial.meeting_times,
    density_calls,
  }
}
