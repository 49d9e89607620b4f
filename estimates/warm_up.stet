// Estimates from meeting times how far an ordinary chain still is from its target.
//
// A chain's laws at two times that are a lag apart differ by at most the chance that a pair hasn't
// met by the later one. Adding that up over every lag from now on bounds the total variation
// distance to the target. See Biswas, Jacob and Vanetti (2019), "Estimating convergence of Markov
// chains with L-lag couplings".

import ./estimate { Estimate, estimate_mean }
import ../sampler/model { Count }

pub type WarmUpError =
  | unmet_pairs(Count)  // An unmet pair might have taken any time at all, so there's no bound.
  | too_few_pairs       // With n pairs, the bound drops from 1/n or more straight to 0.

WarmUpError is Shown {
  fn text(self) -> LogLine {
    match self {
      :unmet_pairs(count) => "there's no warm-up bound, since {count} of the pairs didn't meet"
      :too_few_pairs => "a tolerance of 1/n needs at least n pairs"
    }
  }
}

pub fn bound(meeting_times: [Count], lag: Count, steps: Size) -> Estimate {
  // It's the mean of the paper's term for every pair.
  claim identical(
    result,
    estimate_mean(meeting_times.map(time => F64(max(0, (time - lag - steps).ceil_div(lag))))),
  )

  estimate_mean(meeting_times.map(time => F64(lags_still_apart(time, lag, steps))))
}

pub fn steps_needed(meeting_times: [Count], lag: Count, tolerance: F64) -> Size fails WarmUpError {
  claim if succeeds and result > 0 {
    not (bound(meeting_times, lag, result - 1).mean <= tolerance)
  }

  claim if succeeds {
    bound(meeting_times, lag, result).mean <= tolerance
      or every time in meeting_times { time <= result }
  }

  if tolerance < 1.0 / F64(meeting_times.size) { fail :too_few_pairs }

  // The bound never rises, and is 0 by the last meeting, so a binary search finds the answer.
  var low: Size = 0, high: Size = meeting_times.max() else panic("there are no meeting times")
  while low < high {
    invariant low <= high
    invariant low == 0 or not (bound(meeting_times, lag, low - 1).mean <= tolerance)
    invariant bound(meeting_times, lag, high).mean <= tolerance
      or every time in meeting_times { time <= high }

    middle = (low + high) / 2
    if bound(meeting_times, lag, middle).mean <= tolerance {
      high = middle
    } else {
      low = middle + 1
    }
  }

  low
}

// At how many of the times steps + lag, steps + 2 * lag and so on a pair was still apart.
fn lags_still_apart(meeting_time: Count, lag: Count, steps: Size) -> Size {
  claim every lags: Count { (lags <= result) == (steps + lags * lag < meeting_time) }

  max(meeting_time - 1 - steps, 0) / lag
}
