import ../tests/helpers { exponential_from, normal_from }

fn constant_log_density(_point: [F64], value: F64) -> F64 { value }

test "a start has to be a point of the target" {
  var rng = random.new(1)
  expect draw_start(normal_from([2.0]), edit rng) == State { point: [2.0], log_density: -2.0 }
  expect draw_start(exponential_from(-1.0), edit rng) fails :impossible_start(_)
  expect draw_start(normal_from([F64.infinity()]), edit rng) fails :point_not_finite(_)

  in_a_plane = Model { ..normal_from([0.0]), dimensions: 2 }
  expect draw_start(in_a_plane, edit rng) fails :wrong_dimensions(_)
}

test "a log density of NaN or infinity is an error" {
  model = Model {
    ..normal_from([0.0]),
    log_density: constant_log_density(_, each(F64.nan(), F64.infinity())),
  }

  expect state_at(model, [1.0]) fails :bad_density(_)
}
