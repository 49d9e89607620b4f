// The size and shape of a proposal's steps, while it's being learned.

import math
import ../sampler/matrix { is_positive_definite }
import ../sampler/model { Count }
import ../sampler/proposal { Proposal, is_usable }

// A step's covariance matrix. Each function that makes one returns none if a chain couldn't use it,
// as when a variance is too large or too small for an F64.
pub type Shape { rows: List<List<F64>> }

// Each variance is raised by this share, which keeps the matrix clear of the cut-off for a singular
// one.
const ridge = 1e-12

// Steps of size 1 in each coordinate.
pub fn Shape.unit(dimensions: Count) -> Shape {
  Shape { rows: matrix.filled_by(dimensions, (i, j) => F64(Int(i == j))) }
}

// The steps that are best for a normal target with these points' covariance. See Roberts, Gelman
// and Gilks (1997), "Weak convergence and optimal scaling of random walk Metropolis algorithms".
pub fn Shape.suited_to(points: [List<F64>]) -> Shape? {
  require not points.is_empty()

  // Measuring from one of the points keeps the digits of a narrow target that's far from zero.
  (origin, count) = (points[0], F64(points.size))
  deviations = List.filled_by(origin.size, i => {
    offsets = points.map(point => point[i] - origin[i])
    mean = math.sum(offsets) / count
    offsets.map(offset => offset - mean)
  })

  factor = 2.38 * 2.38 / F64(origin.size) / count
  var rows =
    matrix.filled_by(origin.size, (i, j) => factor * math.dot(deviations[i], deviations[j]))
  for i, x in origin {
    // Steps that were lost in rounding leave no spread, so the next ones have to be large enough.
    rows[i][i] = max(rows[i][i] * (1.0 + ridge), (2.0 * F64.epsilon() * x).powi(2))
  }

  Shape.if_usable(rows)
}

// Makes every step this many times as long.
pub fn Shape.times(self, factor: F64) -> Shape? {
  Shape.if_usable(matrix.filled_by(@rows.size, (i, j) => factor * factor * @rows[i][j]))
}

// Whether there's no direction in which either has steps twice as long as the other's.
pub fn Shape.is_close_to(self, other: Shape) -> Bool {
  @is_under_twice(other) and other.is_under_twice(self)
}

pub fn Shape.proposal(self) -> Proposal { :covariance(@rows) }

// A matrix is positive definite just if it gives every direction a positive variance.
fn Shape.is_under_twice(self, other: Shape) -> Bool {
  is_positive_definite(matrix.filled_by(@rows.size, (i, j) => other.rows[i][j] - @rows[i][j] / 4.0))
}

fn Shape.if_usable(take rows: List<List<F64>>) -> Shape? {
  if is_usable(:covariance(rows)) { Shape { rows } } else { none }
}
