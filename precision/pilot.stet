// Chooses how many pairs a precision needs, from other pairs that are then thrown away.
//
// Adding pairs to a batch until it looks precise enough would be cheaper, but biased. A batch that
// happens to lack a quantity's rare large values has both a small standard error and a low mean, so
// it would stop sooner. Choosing from a separate sample is Stein's (1945) two-stage procedure.

import ../estimates/batch { Batch, quantity_count }
import ../estimates/estimate { Estimate }
import ../estimates/plan { Settings }
import ../estimates/seeds { pilot_seed, share_pairs }
import ../sampler/model { Count, Model, ModelError }

// The verdict goes by the batch's own standard errors, which are too rough with only a few pairs.
const fewest_batch_pairs = 100

// Enough for a first idea of how the pairs vary. The least cap, 500, leaves the batch 300.
const first_pilot_pairs = 200

pub data WrongNumberOfFigures { quantities: Size }

WrongNumberOfFigures is Shown {
  fn text(self) -> Text {
    "the model has {@quantities.with_noun("quantity", "quantities")}, and each needs one figure"
  }
}

// The number of pairs to run with this seed. They fit in the cap along with the pilot's.
pub fn choose_pairs(
  model: Model,
  settings: Settings,
  seed: Int,
  figures: [F64],
  cap: Int,
  step_limit: Count,
) -> Int {
  require cap >= first_pilot_pairs + fewest_batch_pairs

  claim before Batch.run(pairs: pairs) { Batch.run never failed _ and pairs_run() + pairs <= cap }
  claim if succeeds { result >= 100 and pairs_run() + result <= cap }

  // It never sees a pair that a batch with this seed could have.
  claim before Batch.run(seed: used, pairs: pairs) {
    every batch_pairs: Count { not share_pairs(seed, batch_pairs, used, pairs) }
  }

  var pilot = Batch.run(model, settings, pilot_seed(seed, 0), first_pilot_pairs, step_limit)
  quantities = quantity_count(pilot)
  if figures.size != quantities { fail WrongNumberOfFigures { quantities } }

  while is_worth_doubling(pilot, figures, cap) {
    invariant pairs_run() == pilot.pairs.size <= cap - fewest_batch_pairs

    round_seed = pilot_seed(seed, pilot.seeds.size)
    more = Batch.run(model, settings, round_seed, pilot.pairs.size, step_limit)
    pilot.merge(more) catch e {
      if e is :different_models { fail ModelError.uneven_quantities }
      panic("a pilot's rounds have the same settings, and streams of their own")
    }
  }

  pairs_wanted(pilot, figures).ceil().to_int_clamped(fewest_batch_pairs, cap - pilot.pairs.size)
}

// How many pairs there are in all the batches that have been run so far.
pub spec fn pairs_run() -> Int { Batch.run.calls.sum(call => call.result?.pairs.size else 0) }

// A larger pilot needs less of a margin, and is less swayed by one wild pair. But if the cap turns
// out to be too low, every pair of it is one that the batch can't have.
fn is_worth_doubling(pilot: Batch, figures: [F64], cap: Int) -> Bool {
  size = pilot.pairs.size
  2 * size <= cap / 20 and F64(size) < pairs_wanted(pilot, figures) / 8.0
}

// This is infinite for a figure that's far enough out of reach.
fn pairs_wanted(pilot: Batch, figures: [F64]) -> F64 {
  // A standard error falls with the square root of the number of pairs.
  var worst_ratio = 0.0
  for i, estimate in estimates_of(pilot) {
    worst_ratio = max(worst_ratio, estimate.standard_error / figures[i])
  }

  // With no margin, half of all batches would miss. A small pilot needs a wide one, since much of
  // the variance can come from the few pairs that meet late, and it may have none of those.
  size = F64(pilot.pairs.size)
  margin = 1.25 + 12.0 / size.sqrt()
  margin * size * worst_ratio.powi(2)
}

// An unmet pair's estimate is the best guide that there is to how it would have ended.
fn estimates_of(pilot: Batch) -> List<Estimate> {
  match pilot.means() {
    :unbiased(means) | :biased(means, _) => means
  }
}
