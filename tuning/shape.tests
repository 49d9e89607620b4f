import random
import ../sampler/proposal { Scale }

fn suited(points: [List<F64>]) -> Shape { Shape.suited_to(points) else panic("it isn't usable") }

test "steps have the points' covariance, times 2.38 squared over the dimensions" {
  far = each(0.0, 1e15)
  shape = suited([[far + 2.0, 3.0], [far - 2.0, -3.0], [far, 1.0], [far, -1.0]])
  for i, row in [[2.0, 3.0], [3.0, 5.0]] {
    for j, entry in row {
      expect shape.rows[i][j].is_near(entry * 2.38 * 2.38 / 2.0, 1e-9)
    }
  }
}

test "points on a line, or stuck in one coordinate, give steps that can move every way" {
  expect Shape.suited_to([[1.0, 2.0], [2.0, 4.0], [3.0, 6.0]]) is not none
  expect 1.7e18 + suited([[1.7e18, 0.0], [1.7e18, 1.0]]).rows[0][0].sqrt() > 1.7e18
}

expect Shape.suited_to([[1e200], [-1e200]]) is none
expect Shape.unit(2).times(1e-200) is none

test "shapes are close only if they're within a factor of two in every direction" {
  // Their steps are alike in each coordinate, and differ only across the diagonal.
  loose = Shape { rows: [[1.0, 0.99], [0.99, 1.0]] }
  tight = Shape { rows: [[1.0, 0.999], [0.999, 1.0]] }
  expect not loose.is_close_to(tight) and not tight.is_close_to(loose)

  factor = each(0.49, 0.51, 1.0, 1.99, 2.01)
  expect tight.times(factor)?.is_close_to(tight) == (0.5 < factor < 2.0)
}

type LearnedDimensions = Int where 2 <= it <= 30

test "what's learned is a proposal that a run accepts, however few directions the points cover" (
  seed: Int,
  dimensions: LearnedDimensions,
) {
  var rng = random.new(seed)
  units = List.filled_by(dimensions, _ => 10.0.pow(200.0 * rng.float() - 100.0))
  corners = List.filled_by(rng.between(2, dimensions), _ => units.map(unit => unit * rng.normal()))

  // Chains that seldom move repeat their points, whose rounding errors then add up.
  var shape = suited(List.filled_by(2000, _ => corners[rng.below(corners.size)]))
  for _ in 0..50 {
    expect Scale(shape.proposal(), dimensions) succeeds
    shape = shape.times(0.8) else panic("shorter steps should be usable too")
  }
}
