// Chains that can't move, or can't reach each other, have to end as unmet.

import meet { Batch, Model }
import ./helpers { normal_from, settings_with, start_on_either_side }

test "a sampler that never moves isn't called unbiased or warmed up" {
  batch = Batch.run(normal_from([3.0]), settings_with(:step_size(1e9)), 1, 100, step_limit: 100)
  expect batch.means() is :biased(_, 100)
  expect batch.warm_up_needed(0.01) fails :unmet_pairs(100)
}

// The first coordinate is a time in nanoseconds. Neighboring F64s there are 256 apart.
fn time_and_level(point: [F64]) -> F64 {
  -((point[0] - 1.700_000_005e18) / 1e9).powi(2) / 2.0 - point[1].powi(2) / 2.0
}

test "a sampler that never moves in one coordinate isn't called unbiased or warmed up" {
  model = Model { ..normal_from([1.7e18, 0.0]), log_density: time_and_level }
  batch = Batch.run(model, settings_with(:step_size(2.0)), 1, 100, step_limit: 200)
  expect batch.means() is :biased(_, 100)
  expect batch.warm_up_needed(0.01) fails :unmet_pairs(100)
}

test "chains that are more steps apart than an F64 can count are unmet, and not the model's fault" {
  model = Model { ..normal_from([0.0]), start: start_on_either_side(_, 1e10) }
  batch = Batch.run(model, settings_with(:step_size(1e-300)), 1, 20, step_limit: 100)
  expect batch.means() is :biased(_, 20)
}
