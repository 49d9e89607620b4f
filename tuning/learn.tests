import ./budget { OutOfBudget }
import ../tests/helpers { flat, normal_from }

fn learned(model: Model, seed: Int) -> List<List<F64>> {
  var budget = Budget(5_000_000)
  :covariance(rows) = learn(model, seed, edit budget) else panic("it should be a covariance")
  rows
}

fn scaled_normal(point: [F64], means: [F64], sizes: [F64]) -> F64 {
  -List.filled_by(point.size, i => ((point[i] - means[i]) / sizes[i]).powi(2)).sum() / 2.0
}

test "each coordinate's scale is learned from one fixed start" (seed: Int) {
  (means, sizes, start) = each(
    ([0.0, 0.0], [1e-9, 1e9], [0.0, 0.0]),
    ([1e6, -1e3], [1.0, 0.01], [0.0, 0.0]),                // The start is far away.
    ([1.700_000_005e18, 0.0], [1e9, 1.0], [1.7e18, 0.0]),  // The first steps are lost in rounding.
  )

  model = Model { ..normal_from(start), log_density: scaled_normal(_, means, sizes) }
  rows = learned(model, seed)
  for i, size in sizes {
    expect 0.7 < rows[i][i].sqrt() / (size * 2.38 / 2.0.sqrt()) < 1.4
  }
}

fn only_zero(point: [F64]) -> F64 {
  if point[0] == 0.0 { 0.0 } else { -F64.infinity() }
}

test "a density with no scale to find uses up the budget, and isn't blamed on a proposal" {
  var budget = Budget(1_500_000)
  model = each(
    Model { ..normal_from([0.0]), log_density: flat },
    Model { ..normal_from([0.0]), log_density: only_zero },
  )

  expect learn(model, 1, edit budget) fails OutOfBudget { shortfall: :still_learning, .. }
}
