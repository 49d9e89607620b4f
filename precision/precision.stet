// Runs as many pairs as a precision needs.

import ./pilot { WrongNumberOfFigures, choose_pairs, pairs_run }
import ../estimates/batch { Batch, quantity_count }
import ../estimates/pair { estimate_of }
import ../estimates/plan { Settings, StepLimitTooLow }
import ../sampler/model { Count, Model, ModelError, draw_start }
import ../sampler/proposal { ProposalError }

// A batch, and whether it's as precise as was asked. One that missed is as good as any other of its
// size, and keeping only those that didn't would bias their means.
pub type Precision {
  pub readonly batch: Batch,

  // Every pair met, each standard error is within its figure, and the pairs don't all agree on a
  // quantity whose figure is finite.
  pub readonly is_reached: Bool,
}

// `figures` has the standard error that's wanted for each quantity, or infinity if any will do
// or it's a constant. `cap` is the most pairs to run, including those of the pilot that chooses the
// batch's size.
//
// The batch is the one that `Batch.run` gives for this seed and that many pairs.
pub fn Precision.run(
  model: Model,
  settings: Settings,
  seed: Int,
  figures: [F64],
  cap: Int,
  step_limit: Count,
) -> Precision fails ModelError | ProposalError | StepLimitTooLow | WrongNumberOfFigures {
  require cap >= 500

  // It keeps to the cap even if it fails, and has no other way to start a chain.
  claim before Batch.run(pairs: pairs) { Batch.run never failed _ and pairs_run() + pairs <= cap }
  claim never uses draw_start except [Batch.run]

  // The precision is said to be reached just if the batch shows it.
  claim if succeeds { result.is_reached == shows_precision(result.batch, figures) }

  // No finite figure is vouched for by pairs that all gave the same number, whatever that was. This
  // follows from the claim above, but doesn't go by `pairs_differ` or compare with the first pair.
  // So it still catches a slip that's made in both that function and `varies`.
  claim if succeeds and result.is_reached {
    every i, figure in figures {
      every value: F64 {
        not figure.is_finite() or any pair in result.batch.pairs { estimate_of(pair)[i] != value }
      }
    }
  }

  // It's an ordinary batch, whose size was chosen without it.
  claim if succeeds {
    result.batch.pairs.size >= 100
      and result.batch.pairs.size == choose_pairs(model, settings, seed, figures, cap, step_limit)
      and identical(
        result.batch,
        Batch.run(model, settings, seed, result.batch.pairs.size, step_limit),
      )
  }

  claim if succeeds {
    every pair in result.batch.pairs { pair.uncorrected.size == figures.size }
  }

  // As a `require`, this loop would get most callers a warning that it's slow.
  if not figures.all(figure => figure > 0.0) { panic("each figure has to be positive") }

  pairs = choose_pairs(model, settings, seed, figures, cap, step_limit)
  batch = Batch.run(model, settings, seed, pairs, step_limit)

  // The pilot's pairs had a quantity for each figure.
  if quantity_count(batch) != figures.size { fail ModelError.uneven_quantities }

  is_reached = batch.means() is :unbiased(means) and every i, figure in figures {
    means[i].standard_error <= figure and (figure == F64.infinity() or varies(batch, i))
  }

  Precision { batch, is_reached }
}

spec fn shows_precision(batch: Batch, figures: [F64]) -> Bool {
  (every pair in batch.pairs { pair.outcome is :met(_, _) })
    and batch.means() is :unbiased(means)
    and means.size == figures.size
    and every i, figure in figures {
      means[i].standard_error <= figure and (figure == F64.infinity() or pairs_differ(batch, i))
    }
}

spec fn pairs_differ(batch: Batch, quantity: Int) -> Bool {
  any pair in batch.pairs {
    estimate_of(pair)[quantity] != estimate_of(batch.pairs[0])[quantity]
  }
}

// Pairs that all agree can't tell a constant from an event that none of them saw. This compares
// their estimates, since rounding can leave equal ones with a standard error that isn't 0.
fn varies(batch: Batch, quantity: Size) -> Bool {
  first = estimate_of(batch.pairs[0])[quantity]
  batch.pairs.any(pair => estimate_of(pair)[quantity] != first)
}
