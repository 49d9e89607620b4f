import ./model { draw_start }
import ../tests/helpers { exponential_from, has_chance, has_mean, normal_from }

// Where many separate chains are after a long warm-up.
fn final_points(model: Model) -> List<F64> {
  scale = Scale(:step_size(2.0), 1)
  var rng = random.new(1), points = List<F64>()
  for _ in 0..3000 {
    var state = draw_start(model, edit rng)
    for _ in 0..100 { step(model, scale, edit state, Draw(1, edit rng)) }
    points.push(state.point[0])
  }

  points
}

test "a chain settles on a normal target" {
  points = final_points(normal_from([5.0]))
  expect has_mean(points, 0.0) and has_mean(points.map(x => x * x), 1.0)
}

test "a chain settles on a target that has an edge" {
  points = final_points(exponential_from(5.0))
  expect points.all(x => x >= 0.0)
  expect has_mean(points, 1.0) and has_chance(points.map(x => x > 2.0), (-2.0).exp())
}
