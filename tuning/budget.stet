// How often tuning may still call the log density.

import ../sampler/model { Count }

// What tuning still lacked when it had to stop.
pub type Shortfall =
  | still_learning
  | unmet_pairs(Count)  // This includes any that the trial hadn't started.
  | no_long_enough_lag  // There may have been no trial at all.

// `density_calls` can be below the budget, since tuning doesn't begin work that it can't pay for.
pub data OutOfBudget { shortfall: Shortfall, density_calls: Int }

OutOfBudget is Shown {
  fn text(self) -> Text {
    reason: Text = match @shortfall {
      :still_learning => "while it was still learning a proposal"
      :unmet_pairs(count) => "while {count} of its trial pairs hadn't met"
      :no_long_enough_lag => "before any trial had a long enough lag"
    }

    "tuning ran out of budget after {@density_calls} density calls, {reason}"
  }
}

pub type Budget { pub readonly limit: Int, pub readonly spent: Int } where 0 <= spent <= limit

pub fn Budget.new(limit: Int) -> Budget { Budget { limit, spent: 0 } }

pub fn Budget.left(self) -> Int { @limit - @spent }

pub fn Budget.spend(edit self, calls: Int) {
  require 0 <= calls <= @left()

  @spent += calls
}

pub fn Budget.ran_out(self, shortfall: Shortfall) -> OutOfBudget {
  OutOfBudget { shortfall, density_calls: @spent }
}
