import ../tests/helpers { exponential_from, has_mean, normal_from }

type Lag = Int where 1 <= it <= 6

fn scattered_start(edit rng: Rng) -> List<F64> { [4.0 + rng.normal(), rng.normal()] }
fn scattered() -> Model { Model { ..normal_from([0.0, 0.0]), start: scattered_start } }

test "the leader's path is that of an uncoupled chain with the same generator" (
  seed: u32,
  lag: Lag,
) {
  model = scattered()
  var chains = Chains(model, :step_size(1.0), lag, random.new(seed))
  var alone = copy chains.leader, rng = copy chains.rng
  for _ in 0..100 {
    chains.step()
    _ = metropolis.step(model, chains.scale.value, edit alone, Draw(2, edit rng))
    expect chains.leader_point() == alone.point
  }
}

test "the follower has the law that the leader had, lag steps earlier" {
  model = scattered()
  (lag, steps) = (3, each(0, 1, 5, 20))
  var gaps = List<F64>(), square_gaps = List<F64>()
  for index in 0..4000 {
    var chains = Chains(model, :step_size(1.5), lag, random.stream(1, index))
    for _ in 0..steps { chains.step() }
    leader = chains.leader_point()[0]
    for _ in 0..lag { chains.step() }
    follower = chains.follower_point()[0]
    gaps.push(leader - follower)
    square_gaps.push(leader * leader - follower * follower)
  }

  expect has_mean(gaps, 0.0) and has_mean(square_gaps, 0.0)
}

test "chains meet, and then stay equal" (seed: u32, lag: Lag) {
  model = scattered()
  var chains = Chains(model, :step_size(1.5), lag, random.new(seed))
  while chains.meeting_time() is none {
    expect chains.leader_point() != chains.follower_point() and chains.time < 1000
    chains.step()
  }

  met_at = chains.time
  for _ in 0..50 {
    expect chains.leader_point() == chains.follower_point() and chains.meeting_time() == met_at
    chains.step()
  }
}

test "chains that are stuck at the same start haven't met" {
  model = exponential_from(1.0)
  size = each(1e12, 1e-30)  // Every proposal is rejected, or is lost in rounding.
  var chains = Chains(model, :step_size(size), 3, random.new(1))
  for _ in 0..20 {
    chains.step()
    expect chains.leader_point() == chains.follower_point() and chains.meeting_time() is none
  }
}

test "chains from one start meet just if their steps can move every coordinate" (
  seed: u32,
  lag: Lag,
  is_stuck: [Bool; 3],
) {
  model = normal_from([1.0, -2.0, 3.0])
  sizes = is_stuck.map(stuck => if stuck { 1e-30 } else { 1.0 })
  var chains = Chains(model, :step_sizes(sizes), lag, random.new(seed))
  for _ in 0..500 { chains.step() }
  expect (chains.meeting_time() is none) == is_stuck.has(true)

  // They're counted as apart, but they've coincided, and so they stay equal.
  expect chains.leader_point() == chains.follower_point()
}

test "chains that are still at the same start after the lag leave it together" (seed: u32) {
  model = exponential_from(1.0)
  var chains = Chains(model, :step_size(20.0), 1, random.new(seed))
  chains.step()
  if chains.leader_point() != [1.0] { return }

  while chains.leader_point() == [1.0] { chains.step() }
  expect chains.meeting_time() == chains.time
}

test "a pair counts its leader's moves, and one call for each point that's tried" (
  seed: u32,
  lag: Lag,
) {
  model = scattered()
  var chains = Chains(model, :step_size(1.5), lag, random.new(seed))
  var moves = 0
  expect chains.density_calls == 2
  for time in 0..100 {
    before = copy chains
    chains.step()
    if chains.leader_point() != before.leader_point() { moves += 1 }
    expect chains.accepted == moves

    calls = chains.density_calls - before.density_calls
    if time < lag or chains.meeting_time() is not none {
      expect calls == 1
    } else if chains.follower_point() != before.follower_point() {
      expect calls == 2 or chains.leader_point() == before.leader_point()
    }
  }
}

expect not is_same([0.0], [-0.0])
