import math
import ./batch { Batch }
import ./plan { Settings }
import ../tests/helpers { mean_of, normal_from }

test "the bound is the paper's mean of max(0, ceil((meeting time - lag - steps) / lag))" {
  times: List<Count> = [10, 11, 20, 41]
  expect [0, 1, 9, 10, 30, 31].map(steps => bound(times, 10, steps).mean)
    == [1.5, 1.0, 1.0, 0.75, 0.25, 0.0]
}

type UpTo20 = Int where 1 <= it <= 20

test "the steps needed are the first that are within the tolerance" (
  delays: List<u8>,
  lag: UpTo20,
  share: UpTo20,
) {
  var times: List<Count> = [lag]
  for delay in delays { times.push(lag + delay) }
  tolerance = F64(share) / F64(times.size)
  needed = steps_needed(times, lag, tolerance)
  for steps in 0..300 {
    expect (bound(times, lag, steps).mean <= tolerance) == (steps >= needed)
  }
}

test "a few pairs can't vouch for a small tolerance" {
  expect steps_needed([5, 9], 1, 0.5) == 7
  expect steps_needed([5, 9], 1, 0.49) fails :too_few_pairs
}

fn bell(x: F64) -> F64 { (-x * x / 2.0).exp() / math.tau.sqrt() }

// The true distance from a standard normal at each time, for a chain that starts at 6 and has steps
// of size 1. It comes from moving the chain's whole law along a fine grid.
fn true_distances(times: Size) -> List<F64> {
  width = 0.1
  grid = List.filled_by(160, cell => F64(cell - 60) * width)
  moves = grid.map(x => grid.map(y => width * bell(y - x) * min(1.0, bell(y) / bell(x))))
  var law = List.filled(grid.size, 0.0), distances = List<F64>()
  law[120] = 1.0
  for _ in 0..times {
    distances.push(math.sum_of_pairs(law, grid, (mass, x) => (mass - width * bell(x)).abs()) / 2.0)
    var next = copy law
    for from, row in moves {
      for to, chance in row {
        next[from] -= law[from] * chance
        next[to] += law[from] * chance
      }
    }

    law = next
  }

  distances
}

fn batch_from_six(lag: Count, step_limit: Count, warm_up: Size = 0) -> Batch {
  settings = Settings { proposal: :step_size(1.0), lag, warm_up, samples: 1 }
  Batch.run(normal_from([6.0]), settings, seed: 1, pairs: 4000, step_limit: step_limit)
}

test "the bound is above the true distance, and with a long lag it's close" {
  lag = each(1, 5, 60)
  batch = batch_from_six(lag, step_limit: 1000, warm_up: each(0, 15))
  for steps, distance in true_distances(40) {
    estimate = batch.warm_up_bound(steps)
    expect estimate.mean + 4.0 * estimate.standard_error >= distance
    if lag == 60 { expect estimate.mean <= distance + 0.2 }
  }
}

test "there's no bound if a pair is unmet" {
  batch = batch_from_six(60, step_limit: 90)
  expect batch.warm_up_bound(1000) fails :unmet_pairs(_)
  expect batch.warm_up_needed(0.5) fails :unmet_pairs(_)
}

// The paper's formula, with nothing but what a user can read from the batch.
fn plain_bound(batch: Batch, steps: Int) -> F64 {
  lag = batch.settings.lag
  mean_of(batch.meeting_times().map(met_at => {
    time = met_at else panic("every pair should have met")
    max(0.0, (F64(time - lag - steps) / F64(lag)).ceil())
  }))
}

test "a batch's bound and its warm-up needed come from its meeting times and its lag alone" (
  seed: Int,
  lag: UpTo20,
  warm_up: UpTo20,
  samples: UpTo20,
) {
  settings = Settings { proposal: :step_size(1.0), lag, warm_up, samples }
  batch = Batch.run(normal_from([6.0]), settings, seed, pairs: 16, step_limit: 1000)
  for steps in 0..100 {
    expect batch.warm_up_bound(steps).mean == plain_bound(batch, steps)
  }

  // With 16 pairs, the bound can equal the first two of these exactly.
  for tolerance in [0.0625, 0.5, 0.3, 100.0] {
    needed = batch.warm_up_needed(tolerance)
    expect batch.warm_up_bound(needed).mean <= tolerance
    for steps in 0..needed { expect batch.warm_up_bound(steps).mean > tolerance }
  }
}

test "every pair of a large, merged batch counts in the bound" {
  var batch = batch_from_six(5, step_limit: 1000)
  batch.merge(Batch.run(normal_from([6.0]), batch.settings, 2, pairs: 4000, step_limit: 1000))
  for steps in [0, 20, 40] {
    expect batch.warm_up_bound(steps).mean == plain_bound(batch, steps)
  }
}

test "after the warm-up that's said to be needed, a chain really is within the tolerance" {
  batch = batch_from_six(each(1, 60), step_limit: 1000, warm_up: 15)
  distances = true_distances(80)
  for tolerance in [0.5, 0.1, 0.01] {
    expect distances[batch.warm_up_needed(tolerance)] <= tolerance
  }
}
