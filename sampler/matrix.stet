// Arithmetic on square matrices, which are given row by row.

import math

// A lower triangular matrix. Row i of `below` is what lies to the left of `diagonal[i]`, and is
// empty if that's all zeros.
pub data Triangle { diagonal: List<F64>, below: List<List<F64>> }
  where below.size == diagonal.size and every i, row in below { row.size <= i }

pub fn filled_by(size: Size, entry: fn(Int, Int) -> F64) -> List<List<F64>> {
  List.filled_by(size, i => List.filled_by(size, j => entry(i, j)))
}

pub fn is_square(rows: [List<F64>]) -> Bool { rows.all(row => row.size == rows.size) }

// Whether the correlations above and below the diagonal are within the tolerance of each other.
pub fn is_symmetric(rows: [List<F64>], tolerance: F64) -> Bool {
  every i in 0..rows.size {
    every j in 0..i {
      (rows[i][j] - rows[j][i]).abs() <= tolerance * rows[i][i].sqrt() * rows[j][j].sqrt()
    }
  }
}

// For a singular matrix, rounding decides this. So to check a proposal, call `proposal.is_usable`.
pub fn is_positive_definite(rows: [List<F64>]) -> Bool { cholesky(rows) is not none }

// Whether a covariance's correlation matrix has an eigenvalue that isn't above the cut-off.
//
// Lowering the diagonal lowers every eigenvalue by as much. A cut-off on the variances that are
// left in `cholesky` wouldn't do, since a small one magnifies the rounding in those that follow it.
pub fn is_singular(rows: [List<F64>], cut_off: F64) -> Bool {
  require is_square(rows)

  sizes = List.filled_by(rows.size, i => rows[i][i].sqrt())
  lowered = filled_by(rows.size, (i, j) => {
    if i == j { 1.0 - cut_off } else { rows[i][j] / sizes[i] / sizes[j] }
  })

  not is_positive_definite(lowered)
}

// The triangle whose product with its own transpose is this matrix. It's none unless the matrix is
// finite and positive definite, going by its lower triangle.
pub fn cholesky(rows: [List<F64>]) -> Triangle? {
  if not is_square(rows) { return none }

  var diagonal = List<F64>(), below = List<List<F64>>()
  for i, entries in rows {
    var row = List<F64>()
    for j in 0..i {
      row.push((entries[j] - math.dot(row, below[j])) / diagonal[j])
    }

    variance_left = entries[i] - math.dot(row, row)
    if not (variance_left > 0.0 and variance_left.is_finite()) { return none }
    diagonal.push(variance_left.sqrt())
    below.push(row)
  }

  Triangle { diagonal, below }
}
