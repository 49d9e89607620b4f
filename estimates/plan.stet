// A run's settings, as the caller gives them and once they've been checked.

import ../sampler/model { Count }
import ../sampler/proposal { Proposal, ProposalError, Scale }

// Any choice gives an unbiased estimate. A poor one gives a noisy one, or chains that are slow to
// meet.
pub data Settings {
  proposal: Proposal,
  lag: Count,      // How many steps the leader is ahead by.
  warm_up: Size,   // How many steps the leader takes before its first sample.
  samples: Count,  // How many of the leader's points in a row are averaged.
}

// The least step limit that lets the leader get ahead and take all its samples.
pub fn Settings.fewest_steps(self) -> Int { max(@lag, @last_sample()) }

internal fn Settings.last_sample(self) -> Int { @warm_up + @samples - 1 }

pub data StepLimitTooLow { fewest_steps: Int }

StepLimitTooLow is Shown {
  fn text(self) -> LogLine {
    "these settings need a step limit of at least {@fewest_steps}"
  }
}

// What every pair of a run follows. A covariance is slow to turn into a scale, so a run makes one
// plan for all of its pairs.
pub type Plan {
  pub readonly settings: Settings,
  pub readonly scale: Scale,
  pub readonly step_limit: Count,
} where step_limit >= settings.fewest_steps()

// This is the only way to make a plan, so its scale is always that of its settings' proposal.
pub fn Plan.new(settings: Settings, dimensions: Count, step_limit: Count) -> Plan
    fails ProposalError | StepLimitTooLow {
  claim if succeeds {
    identical(result.settings, settings) and result.step_limit == step_limit
  }

  claim if succeeds {
    Scale(settings.proposal, dimensions) returns scale and identical(result.scale, scale)
  }

  fewest_steps = settings.fewest_steps()
  if step_limit < fewest_steps { fail StepLimitTooLow { fewest_steps } }
  Plan { settings, scale: Scale(settings.proposal, dimensions), step_limit }
}
