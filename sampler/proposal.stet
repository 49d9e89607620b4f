// The size and shape of a random walk's steps.

import math

// How far a chain proposes to move. Each step is normal, with a mean of zero, and has either one
// standard deviation, one for each coordinate, or a covariance matrix that's given row by row.
pub type Proposal = step_size(F64) | step_sizes(List<F64>) | covariance(List<List<F64>>)

pub type ProposalError = wrong_size | bad_step_size | not_symmetric | not_positive_definite

ProposalError is Shown {
  fn text(self) -> LogLine {
    match self {
      :wrong_size => "the proposal's size isn't the model's number of dimensions"
      :bad_step_size => "a step size has to be positive and finite"
      :not_symmetric => "the covariance matrix isn't symmetric"
      :not_positive_definite => "the covariance matrix has to be finite and positive definite"
    }
  }
}

// A matrix that came from an inversion is seldom exactly symmetric, so the correlations above and
// below its diagonal may differ by this much.
const symmetry_tolerance = 1e-6

// A checked proposal, as the lower triangular matrix that turns standard normal noise into a step.
// Row i of `below` is what lies to the left of `diagonal[i]`, and is empty if that's all zeros.
pub type Scale { diagonal: List<F64>, below: List<List<F64>> }
  where below.size == diagonal.size and every i, row in below { row.size <= i }

pub fn Scale.new(proposal: Proposal, dimensions: Size) -> Scale fails ProposalError {
  scale = match proposal {
    :step_size(size) => uncorrelated(List.filled(dimensions, size))
    :step_sizes(sizes) => uncorrelated(sizes)
    :covariance(rows) => cholesky(rows)
  }

  if scale.diagonal.size != dimensions { fail :wrong_size }
  scale
}

// Whether there's some number of dimensions that this proposal would do for.
pub fn is_usable(proposal: Proposal) -> Bool {
  dimensions = match proposal {
    :step_size(_) => 1
    :step_sizes(sizes) => sizes.size
    :covariance(rows) => rows.size
  }

  _ = Scale(proposal, dimensions) catch _ { return false }
  dimensions > 0
}

// Returns the point that this noise leads to from `origin`.
pub fn Scale.shifted(self, origin: [F64], noise: [F64]) -> List<F64> {
  require origin.size == @diagonal.size, noise.size == @diagonal.size

  List.filled_by(origin.size, i => {
    row = @below[i]
    origin[i] + (math.dot(row, noise[..row.size]) + @diagonal[i] * noise[i])
  })
}

// Returns the noise that would lead from `origin` to `destination`.
pub fn Scale.noise_between(self, origin: [F64], destination: [F64]) -> List<F64> {
  require origin.size == @diagonal.size, destination.size == @diagonal.size

  var noise = List.filled(origin.size, 0.0)
  for i, row in @below {
    noise[i] = (destination[i] - origin[i] - math.dot(row, noise[..row.size])) / @diagonal[i]
  }

  noise
}

fn uncorrelated(sizes: [F64]) -> Scale fails ProposalError {
  if not sizes.all(is_positive_and_finite) { fail :bad_step_size }
  Scale { diagonal: sizes, below: List.filled(sizes.size, List<F64>()) }
}

fn cholesky(matrix: [List<F64>]) -> Scale fails ProposalError {
  if matrix.any(entries => entries.size != matrix.size) { fail :wrong_size }

  var diagonal = List<F64>(), below = List<List<F64>>()
  for i, entries in matrix {
    var row = List<F64>()
    for j in 0..i {
      row.push((entries[j] - math.dot(row, below[j])) / diagonal[j])
    }

    variance_left = entries[i] - math.dot(row, row)
    if not is_positive_and_finite(variance_left) { fail :not_positive_definite }
    diagonal.push(variance_left.sqrt())
    below.push(row)
  }

  if not is_symmetric(matrix) { fail :not_symmetric }
  Scale { diagonal, below }
}

fn is_symmetric(matrix: [List<F64>]) -> Bool {
  every i in 0..matrix.size {
    every j in 0..i {
      (matrix[i][j] - matrix[j][i]).abs()
        <= symmetry_tolerance * matrix[i][i].sqrt() * matrix[j][j].sqrt()
    }
  }
}

fn is_positive_and_finite(x: F64) -> Bool { x > 0.0 and x.is_finite() }
