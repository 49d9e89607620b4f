// The size and shape of a random walk's steps.

import math

// How far a chain proposes to move. Each step is normal, with a mean of zero, and has either one
// standard deviation, one for each coordinate, or a covariance matrix that's given row by row.
pub type Proposal = step_size(F64) | step_sizes(List<F64>) | covariance(List<List<F64>>)

pub type ProposalError = wrong_size | bad_step_size | not_symmetric | not_positive_definite

ProposalError is Shown {
  fn text(self) -> LogLine {
    match self {
      :wrong_size => "the proposal's size isn't the model's number of dimensions"
      :bad_step_size => "a step size has to be positive and finite"
      :not_symmetric => "the covariance matrix isn't symmetric"
      :not_positive_definite => "the covariance matrix has to be finite and positive definite"
    }
  }
}

// A matrix that came from an inversion is seldom exactly symmetric, so the correlations above and
// below its diagonal may differ by this much.
const symmetry_tolerance = 1e-6

// A covariance counts as singular unless every eigenvalue of its correlation matrix is above this.
// Rounding leaves a singular one's at about 1e-15, and tuning's ridge puts its own at 1e-12.
const singular_cut_off = 1e-13

// A checked proposal, as the lower triangular matrix that turns standard normal noise into a step.
// Row i of `below` is what lies to the left of `diagonal[i]`, and is empty if that's all zeros.
pub type Scale { diagonal: List<F64>, below: List<List<F64>> }
  where below.size == diagonal.size and every i, row in below { row.size <= i }

pub fn Scale.new(proposal: Proposal, dimensions: Size) -> Scale fails ProposalError {
  scale = match proposal {
    :step_size(size) => uncorrelated(List.filled(dimensions, size))
    :step_sizes(sizes) => uncorrelated(sizes)
    :covariance(rows) => correlated(rows)
  }

  if scale.diagonal.size != dimensions { fail :wrong_size }
  scale
}

// Whether there's some number of dimensions that this proposal would do for.
pub fn is_usable(proposal: Proposal) -> Bool {
  dimensions = match proposal {
    :step_size(_) => 1
    :step_sizes(sizes) => sizes.size
    :covariance(rows) => rows.size
  }

  _ = Scale(proposal, dimensions) catch _ { return false }
  dimensions > 0
}

// Returns the point that this noise leads to from `origin`.
pub fn Scale.shifted(self, origin: [F64], noise: [F64]) -> List<F64> {
  require origin.size == @diagonal.size, noise.size == @diagonal.size

  List.filled_by(origin.size, i => {
    row = @below[i]
    origin[i] + (math.dot(row, noise[..row.size]) + @diagonal[i] * noise[i])
  })
}

// Returns the noise that would lead from `origin` to `destination`.
pub fn Scale.noise_between(self, origin: [F64], destination: [F64]) -> List<F64> {
  require origin.size == @diagonal.size, destination.size == @diagonal.size

  var noise = List.filled(origin.size, 0.0)
  for i, row in @below {
    noise[i] = (destination[i] - origin[i] - math.dot(row, noise[..row.size])) / @diagonal[i]
  }

  noise
}

fn uncorrelated(sizes: [F64]) -> Scale fails ProposalError {
  if not sizes.all(is_positive_and_finite) { fail :bad_step_size }
  Scale { diagonal: sizes, below: List.filled(sizes.size, List<F64>()) }
}

fn correlated(matrix: [List<F64>]) -> Scale fails ProposalError {
  if not is_square(matrix) { fail :wrong_size }
  scale = cholesky(matrix) else fail :not_positive_definite
  if is_singular(matrix) { fail :not_positive_definite }
  if not is_symmetric(matrix) { fail :not_symmetric }
  scale
}

// Lowering the diagonal lowers every eigenvalue by as much. A cut-off on the variances that are
// left in `cholesky` wouldn't do, since a small one magnifies the rounding in those that follow it.
fn is_singular(matrix: [List<F64>]) -> Bool {
  require is_square(matrix)

  sizes = List.filled_by(matrix.size, i => matrix[i][i].sqrt())
  lowered = List.filled_by(matrix.size, i => {
    List.filled_by(matrix.size, j => {
      if i == j { 1.0 - singular_cut_off } else { matrix[i][j] / sizes[i] / sizes[j] }
    })
  })

  not is_positive_definite(lowered)
}

// For a singular matrix, rounding decides this. So to check a proposal, call `is_usable`.
pub fn is_positive_definite(matrix: [List<F64>]) -> Bool { cholesky(matrix) is not none }

// This is none unless the matrix is finite and positive definite, going by its lower triangle.
fn cholesky(matrix: [List<F64>]) -> Scale? {
  if not is_square(matrix) { return none }

  var diagonal = List<F64>(), below = List<List<F64>>()
  for i, entries in matrix {
    var row = List<F64>()
    for j in 0..i {
      row.push((entries[j] - math.dot(row, below[j])) / diagonal[j])
    }

    variance_left = entries[i] - math.dot(row, row)
    if not is_positive_and_finite(variance_left) { return none }
    diagonal.push(variance_left.sqrt())
    below.push(row)
  }

  Scale { diagonal, below }
}

fn is_square(matrix: [List<F64>]) -> Bool { matrix.all(row => row.size == matrix.size) }

fn is_symmetric(matrix: [List<F64>]) -> Bool {
  every i in 0..matrix.size {
    every j in 0..i {
      (matrix[i][j] - matrix[j][i]).abs()
        <= symmetry_tolerance * matrix[i][i].sqrt() * matrix[j][j].sqrt()
    }
  }
}

fn is_positive_and_finite(x: F64) -> Bool { x > 0.0 and x.is_finite() }
