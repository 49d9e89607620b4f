import sim
import tasks
import ../tests/helpers {
  UpTo12, constant, exponential_from, has_mean, mean_of, normal_from, positives, two_moments,
}

fn run_alone(model: Model, settings: Settings, step_limit: Count, take rng: Rng) -> Pair {
  run_pair(model, Plan(settings, model.dimensions, step_limit), rng)
}

fn settings_of(lag: Count, warm_up: Size, samples: Count) -> Settings {
  Settings { proposal: :step_size(2.0), lag, warm_up, samples }
}

fn corrected(pair: Pair) -> List<F64> {
  :met(_, estimate) = pair.outcome else panic("the pair should have met")
  estimate
}

// The estimate as the paper defines it, from both whole paths up to the step limit.
fn plain_estimate(
  model: Model,
  settings: Settings,
  step_limit: Count,
  take rng: Rng,
) -> (F64, F64) {
  lag = settings.lag
  var chains = Chains(model, settings.proposal, lag, rng)
  var xs = List<F64>(), ys = List<F64>()
  for time in 0..=step_limit {
    xs.push(chains.leader_point()[0])
    if time >= lag { ys.push(chains.follower_point()[0]) }
    chains.step()
  }

  (first, end) = (settings.warm_up, settings.warm_up + settings.samples)
  var sums = List<F64>()
  for sample in first..end {
    var sum = xs[sample]
    for time in sample + lag..xs.size by lag { sum += xs[time] - ys[time - lag] }
    sums.push(sum)
  }

  (mean_of(xs[first..end]), mean_of(sums))
}

test "the running sums agree with the definition" (
  seed: u32,
  lag: UpTo12,
  first: UpTo12,
  samples: UpTo12,
) {
  (model, settings) = (normal_from([12.0]), settings_of(lag, first - 1, samples))
  pair = run_alone(model, settings, 300, random.new(seed))
  (average, estimate) = plain_estimate(model, settings, 300, random.new(seed))
  expect pair.uncorrected[0].is_near(average, 1e-10) and corrected(pair)[0].is_near(estimate, 1e-10)
}

test "at every step limit, an unmet pair has all of the correction that it had reached" (
  seed: u32,
  lag: UpTo12,
  first: UpTo12,
  samples: UpTo12,
) {
  (model, settings) = (normal_from([30.0]), settings_of(lag, first - 1, samples))
  met_at = run_alone(model, settings, 1000, random.new(seed)).meeting_time()
    else panic("the pair should have met")
  for step_limit in settings.fewest_steps()..met_at {
    pair = run_alone(model, settings, step_limit, random.new(seed))
    :unmet([truncated]) = pair.outcome else panic("the pair shouldn't have met yet")
    (average, estimate) = plain_estimate(model, settings, step_limit, random.new(seed))
    expect pair.uncorrected[0].is_near(average, 1e-10) and truncated.is_near(estimate, 1e-10)
  }
}

test "the correction removes the bias of a bad start" {
  model = Model { ..exponential_from(5.0), quantities: two_moments }
  settings = each(settings_of(1, 0, 1), settings_of(3, 2, 7), settings_of(20, 1, 4))
  pairs = List.filled_by(8000, index => run_alone(model, settings, 1000, random.stream(1, index)))
  expect mean_of(pairs.map(pair => pair.uncorrected[0])) > 2.5
  expect has_mean(pairs.map(pair => corrected(pair)[0]), 1.0)
  expect has_mean(pairs.map(pair => corrected(pair)[1]), 2.0)
}

test "a pair may meet on its last step, and is unmet with one step fewer" (seed: u32) {
  (model, settings) = (normal_from([12.0]), settings_of(2, 0, 2))
  pair = run_alone(model, settings, 1000, random.new(seed))
  time = pair.meeting_time() else panic("the pair should have met")
  expect run_alone(model, settings, time, random.new(seed)) == pair
  if time > 2 {
    expect run_alone(model, settings, time - 1, random.new(seed)).outcome is :unmet(_)
  }
}

fn pair_averaging(take quantities: fn([F64]) -> List<F64>) -> Pair {
  run_alone(Model { ..normal_from([1.0]), quantities }, settings_of(1, 0, 100), 1000, random.new(1))
}

test "quantities that can't be averaged are an error" {
  expect pair_averaging(
    constant(_, each(F64.nan(), F64.infinity()))
  ) fails ModelError.quantity_not_finite(_)
  expect pair_averaging(constant(_, 1e308)) fails ModelError.quantities_too_large
  expect pair_averaging(positives) fails ModelError.uneven_quantities
}

fn inverse(point: [F64]) -> List<F64> { [1.0 / point[0]] }

test "a quantity that isn't finite at the start is an error, even with a warm-up" {
  model = Model { ..normal_from([0.0]), quantities: inverse }
  for seed in 0..20 {
    rng = random.new(seed)
    expect run_alone(model, settings_of(1, 2, 5), 1000, rng) fails ModelError.quantity_not_finite(_)
  }
}

// What one of the model's functions does between `low` and `low + 1`.
data Trap { is_in_density: Bool, low: F64, does_panic: Bool }

fn Trap.answer(self, x: F64, usual: F64) -> F64 {
  if not (@low <= x < @low + 1.0) { return usual }
  if @does_panic { panic("the model was asked about the trap") }
  F64.nan()
}

fn trapped_density(point: [F64], trap: Trap) -> F64 { trap.answer(point[0], -point[0].abs()) }
fn trapped_quantity(point: [F64], trap: Trap) -> List<F64> { [trap.answer(point[0], point[0])] }

fn run_past(trap: Trap, settings: Settings, seed: u32) -> Pair {
  var model = normal_from([6.0])
  if trap.is_in_density {
    model.log_density = trapped_density(_, trap)
  } else {
    model.quantities = trapped_quantity(_, trap)
  }

  run_alone(model, settings, 100, random.new(seed))
}

// A panic can't be ignored, so it shows whether the run asks about the trap.
test "a run fails just if the model gives it a NaN, whenever that is" (
  seed: u32,
  lag: UpTo12,
  first: UpTo12,
) {
  sim.allow_panics(1)
  settings = settings_of(lag, first - 1, 3)
  trap = Trap { is_in_density: each(true, false), low: F64(each(0..8)), does_panic: true }
  quiet = Trap { ..trap, does_panic: false }
  if tasks.isolated(() => run_past(trap, settings, seed)) succeeds {
    expect run_past(quiet, settings, seed) succeeds
  } else if trap.is_in_density {
    expect run_past(quiet, settings, seed) fails ModelError.bad_density(_)
  } else {
    expect run_past(quiet, settings, seed) fails ModelError.quantity_not_finite(_)
  }
}
