import random
import ./proposal { Proposal }
import ../tests/helpers { exponential_from, has_chance, has_mean, normal_from }

// Two chains about to take a step. `step_density` is their proposal's density, written out by hand.
data Case {
  model: Model,
  proposal: Proposal,
  step_density: fn([F64]) -> F64,
  leader: List<F64>,
  follower: List<F64>,
}

fn on_a_line(model: Model, leader: F64, follower: F64) -> Case {
  Case {
    model,
    proposal: :step_size(1.5),
    step_density: line_density,
    leader: [leader],
    follower: [follower],
  }
}

fn line_density(by: [F64]) -> F64 { (-by[0].powi(2) / 4.5).exp() / (1.5 * math.tau.sqrt()) }

fn in_a_plane() -> Case {
  Case {
    model: normal_from([0.0, 0.0]),
    proposal: :covariance([[2.0, 1.0], [1.0, 1.0]]),
    step_density: plane_density,
    leader: [0.5, -0.5],
    follower: [1.5, 0.5],
  }
}

fn plane_density(by: [F64]) -> F64 {
  (x, y) = (by[0], by[1])
  (-(x * x - 2.0 * x * y + 2.0 * y * y) / 2.0).exp() / math.tau
}

fn cases() -> List<Case> {
  [
    on_a_line(normal_from([0.0]), 0.25, 2.0),
    on_a_line(normal_from([0.0]), 2.0, 0.25),
    on_a_line(normal_from([0.0]), -0.5, 0.5),
    on_a_line(exponential_from(1.0), 0.25, 1.5),
    in_a_plane(),
  ]
}

// Where the leader and the follower land in many tries of the same step.
fn Case.landings(self) -> List<(List<F64>, List<F64>)> {
  scale = Scale(@proposal, @leader.size)
  var rng = random.new(1), landings = List<(List<F64>, List<F64>)>()
  for _ in 0..50_000 {
    var leader = state_at(@model, @leader), follower = state_at(@model, @follower)
    step(@model, scale, edit leader, edit follower, Draw(@leader.size, edit rng))
    landings.push((leader.point, follower.point))
  }

  landings
}

// The density of an uncoupled chain's moves, from the textbook.
fn Case.move_density(self, from: [F64], to: [F64]) -> F64 {
  acceptance = min(1.0, (@model.log_density(to) - @model.log_density(from)).exp())
  @step_density(List.filled_by(to.size, i => to[i] - from[i])) * acceptance
}

// The mean of f after an uncoupled chain's step, which may be to stay where it is.
fn Case.mean_after_step(self, from: [F64], f: fn([F64]) -> F64) -> F64 {
  f(from) + integral(from.size, to => @move_density(from, to) * (f(to) - f(from)))
}

// The midpoint rule, from -8 to 8 in one or two dimensions.
fn integral(dimensions: Int, f: fn([F64]) -> F64) -> F64 {
  width = 0.05
  ticks = List.filled_by(320, i => (F64(i) + 0.5) * width - 8.0)
  width * math.sum_of(ticks, x => {
    if dimensions == 1 { f([x]) } else { width * math.sum_of(ticks, y => f([x, y])) }
  })
}

type Feature = first | last | product | right_tail

fn Feature.at(self, point: [F64]) -> F64 {
  match self {
    :first => point[0]
    :last => point[point.size - 1]
    :product => point[0] * point[point.size - 1]
    :right_tail => if point[0] > 1.0 { 1.0 } else { 0.0 }
  }
}

fn expect_uncoupled_law(case: Case, from: List<F64>, points: [List<F64>]) {
  chance_of_moving = integral(from.size, to => case.move_density(from, to))
  expect has_chance(points.map(point => point != from), chance_of_moving)
  for feature in Feature.all {
    expected = case.mean_after_step(from, point => feature.at(point))
    expect has_mean(points.map(point => feature.at(point)), expected)
  }
}

test "each chain's step has the law of an uncoupled one" {
  for case in cases() {
    landings = case.landings()
    expect_uncoupled_law(case, case.leader, landings.map(both => both.0))
    expect_uncoupled_law(case, case.follower, landings.map(both => both.1))
  }
}

// No coupling can do better than the overlap of the two laws.
test "the chains meet as often as any coupling could make them" {
  for case in cases() {
    overlap = integral(case.leader.size, to => {
      min(case.move_density(case.leader, to), case.move_density(case.follower, to))
    })

    expect has_chance(case.landings().map(both => both.0 == both.1), overlap)
  }
}

fn flat(_point: [F64]) -> F64 { 0.0 }

// A flat density accepts every proposal.
test "the proposals coincide as often as possible" {
  case = on_a_line(Model { ..normal_from([0.0]), log_density: flat }, 0.0, 3.0)
  expect has_chance(case.landings().map(both => both.0 == both.1), 0.5.sqrt().erfc())
}

test "equal chains take the same step" (seed: u32, x: i8, y: i8) {
  case = in_a_plane()
  var rng = random.new(seed)
  var leader = state_at(case.model, [F64(x), F64(y)]), follower = copy leader
  step(case.model, Scale(case.proposal, 2), edit leader, edit follower, Draw(2, edit rng))
  expect leader == follower
}
