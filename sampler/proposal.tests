const covariance: List<List<F64>> = [[4.0, 2.0, -1.0], [2.0, 3.0, 0.5], [-1.0, 0.5, 2.0]]

test "step sizes are standard deviations" {
  expect Scale(:step_size(2.0), 2).shifted([10.0, 20.0], [1.0, -1.0]) == [12.0, 18.0]
  expect Scale(:step_sizes([2.0, 3.0]), 2).shifted([10.0, 20.0], [1.0, -1.0]) == [12.0, 17.0]
}

test "steps have the covariance that was asked for" {
  scale = Scale(:covariance(covariance), 3)
  axes = [[1.0, 0.0, 0.0], [0.0, 1.0, 0.0], [0.0, 0.0, 1.0]]
  steps = axes.map(axis => scale.shifted([0.0; 3], axis))
  (i, j) = (each(0..3), each(0..3))
  expect math.sum_of(steps, step => step[i] * step[j]).is_near(covariance[i][j], 1e-12)
}

test "noise_between undoes shifted" (from: [i8; 3], tenths: [i8; 3]) {
  scale = Scale(each(Proposal.covariance(covariance), :step_sizes([0.1, 1.0, 7.0])), 3)
  origin = from.map(x => F64(x))
  noise = tenths.map(x => F64(x) / 10.0)
  for i, found in scale.noise_between(origin, scale.shifted(origin, noise)) {
    expect found.is_near(noise[i], 1e-11)
  }
}

test "a step size has to be positive and finite" {
  size = each(0.0, -1.0, F64.infinity(), F64.nan())
  expect Scale(:step_size(size), 2) fails :bad_step_size
  expect Scale(:step_sizes([1.0, size]), 2) fails :bad_step_size
}

test "a proposal has to fit the model" {
  expect Scale(:step_sizes([1.0]), 2) fails :wrong_size
  expect Scale(:covariance(covariance), 2) fails :wrong_size
  expect Scale(:covariance([[1.0], [0.0, 1.0]]), 2) fails :wrong_size
  expect Scale(:covariance([]), 2) fails :wrong_size
}

test "a covariance has to be positive definite" {
  entry = each(1.0, -2.0, F64.infinity(), F64.nan())
  expect Scale(:covariance([[1.0, entry], [entry, 1.0]]), 2) fails :not_positive_definite
}

test "a covariance has to be symmetric, apart from rounding" {
  expect Scale(:covariance([[1.0, each(0.0, F64.nan())], [0.5, 1.0]]), 2) fails :not_symmetric
  expect Scale(:covariance([[1.0, 0.1 + 0.2], [0.3, 1.0]]), 2) succeeds
}
