import random { Rng }

const covariance: List<List<F64>> = [[4.0, 2.0, -1.0], [2.0, 3.0, 0.5], [-1.0, 0.5, 2.0]]

test "step sizes are standard deviations" {
  expect Scale(:step_size(2.0), 2).shifted([10.0, 20.0], [1.0, -1.0]) == [12.0, 18.0]
  expect Scale(:step_sizes([2.0, 3.0]), 2).shifted([10.0, 20.0], [1.0, -1.0]) == [12.0, 17.0]
}

test "steps have the covariance that was asked for" {
  scale = Scale(:covariance(covariance), 3)
  axes = [[1.0, 0.0, 0.0], [0.0, 1.0, 0.0], [0.0, 0.0, 1.0]]
  steps = axes.map(axis => scale.shifted([0.0; 3], axis))
  (i, j) = (each(0..3), each(0..3))
  expect math.sum_of(steps, step => step[i] * step[j]).is_near(covariance[i][j], 1e-12)
}

test "noise_between undoes shifted" (from: [i8; 3], tenths: [i8; 3]) {
  scale = Scale(each(Proposal.covariance(covariance), :step_sizes([0.1, 1.0, 7.0])), 3)
  origin = from.map(x => F64(x))
  noise = tenths.map(x => F64(x) / 10.0)
  for i, found in scale.noise_between(origin, scale.shifted(origin, noise)) {
    expect found.is_near(noise[i], 1e-11)
  }
}

test "a step size has to be positive and finite" {
  size = each(0.0, -1.0, F64.infinity(), F64.nan())
  expect Scale(:step_size(size), 2) fails :bad_step_size
  expect Scale(:step_sizes([1.0, size]), 2) fails :bad_step_size
}

test "a proposal has to fit the model" {
  expect Scale(:step_sizes([1.0]), 2) fails :wrong_size
  expect Scale(:covariance(covariance), 2) fails :wrong_size
  expect Scale(:covariance([[1.0], [0.0, 1.0]]), 2) fails :wrong_size
  expect Scale(:covariance([]), 2) fails :wrong_size
}

test "a covariance has to be positive definite" {
  entry = each(1.0, -2.0, F64.infinity(), F64.nan())
  expect Scale(:covariance([[1.0, entry], [entry, 1.0]]), 2) fails :not_positive_definite
}

test "a covariance has to be symmetric, apart from rounding" {
  expect Scale(:covariance([[1.0, each(0.0, F64.nan())], [0.5, 1.0]]), 2) fails :not_symmetric
  expect Scale(:covariance([[1.0, 0.1 + 0.2], [0.3, 1.0]]), 2) succeeds
}

type Dimensions = Int where 2 <= it <= 40

// The covariance of a sum of independent steps in this many random directions. Their lengths differ
// by up to a factor of a million, and the coordinates' units by up to 1e280.
fn spanning(directions: Size, dimensions: Size, edit rng: Rng) -> List<List<F64>> {
  lengths = List.filled_by(directions, _ => 10.0.pow(-6.0 * rng.float()))
  parts = List.filled_by(dimensions, _ => {
    unit = 10.0.pow(280.0 * rng.float() - 140.0)
    lengths.map(length => unit * length * rng.normal())
  })

  parts.map(first => parts.map(second => math.dot(first, second)))
}

test "steps that leave out any direction are refused, until each coordinate has a little more" (
  seed: Int,
  dimensions: Dimensions,
) {
  var rng = random.new(seed)
  for directions in [1, rng.between(1, dimensions - 1), dimensions - 1] {
    var rows = spanning(directions, dimensions, edit rng)
    expect Scale(:covariance(rows), dimensions) fails :not_positive_definite
    expect not is_usable(:covariance(rows))

    for i in 0..dimensions { rows[i][i] *= 1.0 + 1e-12 }
    expect Scale(:covariance(rows), dimensions) succeeds
    expect is_usable(:covariance(rows))
  }
}

test "two coordinates that move as one are refused at every size that an F64 has" (mantissa: u16) {
  for exponent in -1074..=1007 {
    v = (1.0 + F64(mantissa)).ldexp(exponent)
    expect Scale(:covariance([[v, v], [v, v]]), 2) fails :not_positive_definite
    expect Scale(:covariance([[v, 0.0], [0.0, v]]), 2) succeeds
  }
}
