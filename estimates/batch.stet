// Many independent pairs, and their combined estimates.

import json { Json }
import parallel
import random
import ./estimate { Estimate, estimate_mean }
import ./pair { Pair, estimate_of, has_finite_numbers, run_pair }
import ./plan { Plan, Settings, StepLimitTooLow }
import ./seeds { share_pairs }
import ./warm_up { WarmUpError }
import ../sampler/model { Count, Model, ModelError }
import ../sampler/proposal { ProposalError, is_usable }

// Callers can't change the pairs, since dropping the slow ones would bring the bias back.
pub type Batch {
  pub readonly model_name: Text,
  pub readonly settings: Settings,
  pub readonly seeds: List<Int>,
  pub readonly pairs: List<Pair>,
}
  claim not @seeds.is_empty() and not @pairs.is_empty() and have_same_quantities(@pairs)
  claim @seeds.size <= @pairs.size, "can't have more seeds than pairs"
  // allow(slow-guard): There's a seed for each machine, and merging them took just as many steps.
  claim every i, seed in @seeds { not @seeds[..i].has(seed) }, "can't have a seed twice"
  claim is_usable(@settings.proposal), "must have a proposal that a chain could use"
  claim every pair in @pairs { not met_within_lag(pair, @settings.lag) },
    "can't have a pair that met before its follower moved"
  claim every pair in @pairs { has_finite_numbers(pair) },
    "can't have an estimate that isn't finite"

// This is how a batch gets to another machine. Every number reads back exactly, and a batch that
// breaks one of the claims above is refused.
pub Batch is Json

// An estimate of each quantity's mean. One unmet pair is enough to make them biased, by an amount
// that their standard errors don't show.
pub type Means = unbiased(List<Estimate>) | biased(estimates: List<Estimate>, unmet_pairs: Count)

pub type MergeError =
  | different_models
  | different_settings
  | repeated_seed(Int)
  | overlapping_seeds(Int, Int)

MergeError is Shown {
  fn text(self) -> LogLine {
    match self {
      :different_models => "the batches are from different models"
      :different_settings => "the batches have different settings"
      :repeated_seed(seed) => "both batches used the seed {seed}, so pairs would be counted twice"
      :overlapping_seeds(first, second) =>
        "the seeds {first} and {second} run some of the same pairs"
    }
  }
}

// Enough to keep the cores busy, and few enough that an early failure is soon reported. Unlike the
// sizes of a pilot or a trial, this changes no answer.
const first_round_pairs = 256

// Runs the pairs on all cores. No leader takes more than `step_limit` steps. If the model gives a
// bad answer, the run soon fails with that of the earliest pair that gets one.
//
// Pair i draws from `random.stream(seed, i)`. So the same seed gives the same pairs on any number
// of cores, and a higher limit changes only those that were unmet.
pub fn Batch.run(
  model: Model,
  settings: Settings,
  seed: Int,
  pairs: Count,
  step_limit: Count,
) -> Batch fails ModelError | ProposalError | StepLimitTooLow {
  claim if succeeds { result.pairs.size == pairs and result.seeds == [seed] }

  // Merges go by these, so they have to be the ones that were used.
  claim if succeeds {
    result.model_name == model.name and identical(result.settings, settings)
  }

  // Each pair has its own stream of the caller's seed, and the caller's settings and limit.
  claim if succeeds {
    Plan(settings, model.dimensions, step_limit) returns plan
      and every index, pair in result.pairs {
        if run_pair(model, plan, random.stream(seed, index)) returns alone {
          identical(pair, alone)
        }
      }
  }

  // No pair is said to have met before its follower moved, or after the limit.
  claim if succeeds {
    every pair in result.pairs {
      if pair.outcome is :met(time, _) { settings.lag < time <= step_limit }
    }
  }

  plan = Plan(settings, model.dimensions, step_limit)

  // A parallel loop goes on after a failure, so the pairs are run in rounds. Each round doubles
  // them, since the cores also have to wait for each one's slowest pair.
  var finished = List<Pair>()
  while finished.size < pairs {
    invariant every index, pair in finished {
      run_pair(model, plan, random.stream(seed, index)) returns alone and identical(pair, alone)
    }

    first = finished.size
    size = min(max(first, first_round_pairs), pairs - first)
    finished.append(parallel.filled_by(size, index => {
      run_pair(model, plan, random.stream(seed, first + index))
    }))
  }

  if not have_same_quantities(finished) { fail ModelError.uneven_quantities }
  Batch { model_name: model.name, settings, seeds: [seed], pairs: finished }
}

// Adds the pairs of a batch that was run with another seed. Its size and step limit may differ.
pub fn Batch.merge(edit self, other: Batch) fails MergeError {
  claim succeeds
    == (old @model_name == other.model_name
      and old @settings == other.settings
      and quantity_count(old self) == quantity_count(other)
      and every seed in other.seeds { not (old @seeds).has(seed) }
      and every first in old @seeds {
        every second in other.seeds {
          not share_pairs(first, (old @pairs).size, second, other.pairs.size)
        }
      })

  claim if succeeds {
    identical(@pairs, old @pairs + other.pairs) and @seeds == old @seeds + other.seeds
  } else {
    identical(self, old self)
  }

  if @model_name != other.model_name or quantity_count(self) != quantity_count(other) {
    fail :different_models
  }

  if @settings != other.settings { fail :different_settings }
  if other.seeds.first_where(seed => @seeds.has(seed)) is some(seed) { fail :repeated_seed(seed) }

  // A merged batch doesn't say how many pairs each seed ran, so any of them might have run them
  // all.
  for first in @seeds {
    for second in other.seeds {
      if share_pairs(first, @pairs.size, second, other.pairs.size) {
        fail :overlapping_seeds(first, second)
      }
    }
  }

  @seeds.extend(other.seeds)
  @pairs.extend(other.pairs)
}

// Each pair's meeting time, or none if it's unmet.
pub fn Batch.meeting_times(self) -> List<Count?> { @pairs.map(pair => pair.meeting_time()) }

pub fn Batch.unmet_pairs(self) -> Size { @pairs.count(pair => pair.meeting_time() is none) }

pub fn Batch.means(self) -> Means {
  claim (result is :unbiased(_)) == every pair in @pairs { pair.outcome is :met(_, _) }
  claim if result is :biased(_, unmet) { unmet == @pairs.count(pair => pair.outcome is :unmet(_)) }

  // Each mean is of one value from every pair, whether or not it met.
  claim match result {
    :unbiased(means) | :biased(means, _) => means.size == quantity_count(self)
      and every column, mean in means {
        identical(mean, estimate_mean(@pairs.map(pair => estimate_of(pair)[column])))
      }
  }

  estimates = column_means(@pairs.map(estimate_of))
  if Count.of(@unmet_pairs()) is some(unmet) {
    :biased(estimates, unmet)
  } else {
    :unbiased(estimates)
  }
}

// What averaging the same runs would give without the correction, start-up bias included.
pub fn Batch.uncorrected_means(self) -> List<Estimate> {
  column_means(@pairs.map(pair => pair.uncorrected))
}

// Estimates an upper bound on the total variation distance between the target and an ordinary chain
// that has taken this many steps. That's the most that any event's probability can be off by, so a
// bound of 1 or more says nothing.
pub fn Batch.warm_up_bound(self, steps: Size) -> Estimate fails WarmUpError {
  claim succeeds == every pair in @pairs { pair.outcome is :met(_, _) }

  // It's for the steps that were asked about, and no setting but the lag comes into it.
  claim if succeeds {
    identical(
      result,
      warm_up.bound(@pairs.filter_map(pair => pair.meeting_time()), @settings.lag, steps),
    )
  }

  warm_up.bound(@complete_meeting_times(), @settings.lag, steps)
}

// The fewest steps after which the estimated bound is within the tolerance.
pub fn Batch.warm_up_needed(self, tolerance: F64) -> Size fails WarmUpError {
  require tolerance > 0.0

  claim succeeds
    == (tolerance >= 1.0 / F64(@pairs.size) and every pair in @pairs { pair.outcome is :met(_, _) })

  // One step fewer wouldn't do.
  claim if succeeds and result > 0 { not (@warm_up_bound(result - 1).mean <= tolerance) }

  // The bound is then within the tolerance, unless every pair has met by that time anyway.
  claim if succeeds {
    @warm_up_bound(result).mean <= tolerance
      or every pair in @pairs { pair.outcome is :met(time, _) and time <= result }
  }

  warm_up.steps_needed(@complete_meeting_times(), @settings.lag, tolerance)
}

fn Batch.complete_meeting_times(self) -> List<Count> fails WarmUpError {
  if Count.of(@unmet_pairs()) is some(unmet) { fail :unmet_pairs(unmet) }
  @pairs.filter_map(pair => pair.meeting_time())
}

// Every pair of a batch has this many. It isn't a method, since the package's users would see one.
pub fn quantity_count(batch: Batch) -> Size { batch.pairs[0].uncorrected.size }

fn column_means(rows: [List<F64>]) -> List<Estimate> {
  List.filled_by(rows[0].size, column => estimate_mean(rows.map(row => row[column])))
}

fn have_same_quantities(pairs: [Pair]) -> Bool {
  pairs.all(pair => {
    pair.uncorrected.size == pairs[0].uncorrected.size
      and estimate_of(pair).size == pair.uncorrected.size
  })
}

fn met_within_lag(pair: Pair, lag: Count) -> Bool { pair.outcome is :met(time, _) and time <= lag }
