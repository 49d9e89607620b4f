// Runs as many pairs as a precision needs.

import ./pilot { WrongNumberOfFigures, choose_pairs }
import ../estimates/batch { Batch, StepLimitTooLow }
import ../estimates/pair { Settings }
import ../sampler/model { Count, Model, ModelError }
import ../sampler/proposal { ProposalError }

// A batch, and whether it's as precise as was asked. One that missed is as good as any other of its
// size, and keeping only those that didn't would bias their means.
pub type Precision {
  pub readonly batch: Batch,
  pub readonly is_reached: Bool,  // Every pair met, and each standard error is within its figure.
}

// `figures` has the standard error that's wanted for each quantity, or infinity if any will do.
// `cap` is the most pairs to run, including those of the pilot that chooses the batch's size.
//
// The batch is the one that `Batch.run` gives for this seed and that many pairs.
pub fn Precision.run(
  model: Model,
  settings: Settings,
  seed: Int,
  figures: [F64],
  cap: Int,
  step_limit: Count,
) -> Precision fails ModelError | ProposalError | StepLimitTooLow | WrongNumberOfFigures {
  require figures.all(figure => figure > 0.0), cap >= 500

  pairs = choose_pairs(model, settings, seed, figures, cap, step_limit)
  batch = Batch.run(model, settings, seed, pairs, step_limit)

  // The pilot's pairs had a quantity for each figure.
  if batch.pairs[0].uncorrected.size != figures.size { fail ModelError.uneven_quantities }

  is_reached = batch.means() is :unbiased(means)
    and every i, mean in means { mean.standard_error <= figures[i] }

  Precision { batch, is_reached }
}
