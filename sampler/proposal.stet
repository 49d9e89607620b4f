// The size and shape of a random walk's steps.

import math
import ./matrix { Triangle }

// How far a chain proposes to move. Each step is normal, with a mean of zero, and has either one
// standard deviation, one for each coordinate, or a covariance matrix that's given row by row.
pub type Proposal = step_size(F64) | step_sizes(List<F64>) | covariance(List<List<F64>>)

pub type ProposalError = wrong_size | bad_step_size | not_symmetric | not_positive_definite

ProposalError is Shown {
  fn text(self) -> LogLine {
    match self {
      :wrong_size => "the proposal's size isn't the model's number of dimensions"
      :bad_step_size => "a step size has to be positive and finite"
      :not_symmetric => "the covariance matrix isn't symmetric"
      :not_positive_definite => "the covariance matrix has to be finite and positive definite"
    }
  }
}

// A matrix that came from an inversion is seldom exactly symmetric, so the correlations above and
// below its diagonal may differ by this much.
const symmetry_tolerance = 1e-6

// A covariance counts as singular unless every eigenvalue of its correlation matrix is above this.
// Rounding leaves a singular one's at about 1e-15, and tuning's ridge puts its own at 1e-12.
const singular_cut_off = 1e-13

// A checked proposal, as the matrix that turns standard normal noise into a step.
pub type Scale { factor: Triangle }

pub fn Scale.new(proposal: Proposal, dimensions: Size) -> Scale fails ProposalError {
  factor = match proposal {
    :step_size(size) => uncorrelated(List.filled(dimensions, size))
    :step_sizes(sizes) => uncorrelated(sizes)
    :covariance(rows) => correlated(rows)
  }

  if factor.diagonal.size != dimensions { fail :wrong_size }
  Scale { factor }
}

// Whether there's some number of dimensions that this proposal would do for.
pub fn is_usable(proposal: Proposal) -> Bool {
  dimensions = match proposal {
    :step_size(_) => 1
    :step_sizes(sizes) => sizes.size
    :covariance(rows) => rows.size
  }

  _ = Scale(proposal, dimensions) catch _ { return false }
  dimensions > 0
}

// Returns the point that this noise leads to from `origin`.
pub fn Scale.shifted(self, origin: [F64], noise: [F64]) -> List<F64> {
  require origin.size == @factor.diagonal.size, noise.size == @factor.diagonal.size

  List.filled_by(origin.size, i => {
    row = @factor.below[i]
    origin[i] + (math.dot(row, noise[..row.size]) + @factor.diagonal[i] * noise[i])
  })
}

// Returns the noise that would lead from `origin` to `destination`.
pub fn Scale.noise_between(self, origin: [F64], destination: [F64]) -> List<F64> {
  require origin.size == @factor.diagonal.size, destination.size == @factor.diagonal.size

  var noise = List.filled(origin.size, 0.0)
  for i, row in @factor.below {
    left = destination[i] - origin[i] - math.dot(row, noise[..row.size])
    noise[i] = left / @factor.diagonal[i]
  }

  noise
}

fn uncorrelated(sizes: [F64]) -> Triangle fails ProposalError {
  if not sizes.all(size => size > 0.0 and size.is_finite()) { fail :bad_step_size }
  Triangle { diagonal: sizes, below: List.filled(sizes.size, List<F64>()) }
}

fn correlated(rows: [List<F64>]) -> Triangle fails ProposalError {
  if not matrix.is_square(rows) { fail :wrong_size }
  factor = matrix.cholesky(rows) else fail :not_positive_definite
  if matrix.is_singular(rows, singular_cut_off) { fail :not_positive_definite }
  if not matrix.is_symmetric(rows, symmetry_tolerance) { fail :not_symmetric }
  factor
}
