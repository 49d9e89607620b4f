import ./model { draw_start }
import ../tests/helpers { exponential_from, has_chance, has_mean, normal_from }

// Where many separate chains are after a long warm-up.
fn final_points(model: Model) -> List<F64> {
  scale = Scale(:step_size(2.0), 1)
  var rng = random.new(1), points = List<F64>()
  for _ in 0..3000 {
    var state = draw_start(model, edit rng)
    for _ in 0..100 { _ = step(model, scale, edit state, Draw(1, edit rng)) }
    points.push(state.point[0])
  }

  points
}

test "a chain settles on a normal target" {
  points = final_points(normal_from([5.0]))
  expect has_mean(points, 0.0) and has_mean(points.map(x => x * x), 1.0)
}

test "a chain settles on a target that has an edge" {
  points = final_points(exponential_from(5.0))
  expect points.all(x => x >= 0.0)
  expect has_mean(points, 1.0) and has_chance(points.map(x => x > 2.0), (-2.0).exp())
}

test "in every dimension, a draw's noise is normal, and unrelated to the rest of the draw" {
  var rng = random.new(1)
  draws = List.filled_by(5000, _ => Draw(40, edit rng))
  for i in 0..40 {
    noise = draws.map(draw => draw.noise[i])
    expect has_mean(noise, 0.0) and has_mean(noise.map(x => x * x), 1.0)
    for cut in [0.5, 1.0, 2.0] {
      expect has_chance(noise.map(x => x.abs() > cut), (cut / 2.0.sqrt()).erfc())
    }

    expect has_mean(draws.map(draw => draw.noise[i] * draw.log_height), 0.0)
    for j in 0..i {
      expect has_mean(draws.map(draw => draw.noise[i] * draw.noise[j]), 0.0)
    }
  }

  for share in [0.1, 0.5, 0.9] {
    expect has_chance(draws.map(draw => draw.log_height.exp() < share), share)
  }
}
