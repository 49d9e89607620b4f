import random { Rng }
import ./proposal { Proposal }
import ../tests/helpers {
  chained_covariance, exponential_from, flat, has_chance, has_mean, normal_from,
}

// Two chains about to take a step. `step_density` is their proposal's density, written out by hand.
data Case {
  model: Model,
  proposal: Proposal,
  step_density: fn([F64]) -> F64,
  leader: List<F64>,
  follower: List<F64>,
}

fn on_a_line(model: Model, leader: F64, follower: F64) -> Case {
  Case {
    model,
    proposal: :step_size(1.5),
    step_density: line_density,
    leader: [leader],
    follower: [follower],
  }
}

fn line_density(by: [F64]) -> F64 { (-by[0].powi(2) / 4.5).exp() / (1.5 * math.tau.sqrt()) }

fn in_a_plane() -> Case {
  Case {
    model: normal_from([0.0, 0.0]),
    proposal: :covariance([[2.0, 1.0], [1.0, 1.0]]),
    step_density: plane_density,
    leader: [0.5, -0.5],
    follower: [1.5, 0.5],
  }
}

fn plane_density(by: [F64]) -> F64 {
  (x, y) = (by[0], by[1])
  (-(x * x - 2.0 * x * y + 2.0 * y * y) / 2.0).exp() / math.tau
}

fn cases() -> List<Case> {
  [
    on_a_line(normal_from([0.0]), 0.25, 2.0),
    on_a_line(normal_from([0.0]), 2.0, 0.25),
    on_a_line(normal_from([0.0]), -0.5, 0.5),
    on_a_line(exponential_from(1.0), 0.25, 1.5),
    in_a_plane(),
  ]
}

// Where the leader and the follower land in many tries of the same step.
fn Case.landings(self) -> List<(List<F64>, List<F64>)> {
  scale = Scale(@proposal, @leader.size)
  var rng = random.new(1), landings = List<(List<F64>, List<F64>)>()
  for _ in 0..50_000 {
    var leader = state_at(@model, @leader), follower = state_at(@model, @follower)
    _ = step(@model, scale, edit leader, edit follower, Draw(@leader.size, edit rng))
    landings.push((leader.point, follower.point))
  }

  landings
}

// The density of an uncoupled chain's moves, from the textbook.
fn Case.move_density(self, from: [F64], to: [F64]) -> F64 {
  acceptance = min(1.0, (@model.log_density(to) - @model.log_density(from)).exp())
  @step_density(List.filled_by(to.size, i => to[i] - from[i])) * acceptance
}

// The mean of f after an uncoupled chain's step, which may be to stay where it is.
fn Case.mean_after_step(self, from: [F64], f: fn([F64]) -> F64) -> F64 {
  f(from) + integral(from.size, to => @move_density(from, to) * (f(to) - f(from)))
}

// The midpoint rule, from -8 to 8 in one or two dimensions.
fn integral(dimensions: Int, f: fn([F64]) -> F64) -> F64 {
  width = 0.05
  ticks = List.filled_by(320, i => (F64(i) + 0.5) * width - 8.0)
  width * math.sum_of(ticks, x => {
    if dimensions == 1 { f([x]) } else { width * math.sum_of(ticks, y => f([x, y])) }
  })
}

type Feature = first | last | product | right_tail

fn Feature.at(self, point: [F64]) -> F64 {
  match self {
    :first => point[0]
    :last => point[point.size - 1]
    :product => point[0] * point[point.size - 1]
    :right_tail => if point[0] > 1.0 { 1.0 } else { 0.0 }
  }
}

fn expect_uncoupled_law(case: Case, from: List<F64>, points: [List<F64>]) {
  chance_of_moving = integral(from.size, to => case.move_density(from, to))
  expect has_chance(points.map(point => point != from), chance_of_moving)
  for feature in Feature.all {
    expected = case.mean_after_step(from, point => feature.at(point))
    expect has_mean(points.map(point => feature.at(point)), expected)
  }
}

test "each chain's step has the law of an uncoupled one" {
  for case in cases() {
    landings = case.landings()
    expect_uncoupled_law(case, case.leader, landings.map(both => both.0))
    expect_uncoupled_law(case, case.follower, landings.map(both => both.1))
  }
}

// No coupling can do better than the overlap of the two laws.
test "the chains meet as often as any coupling could make them" {
  for case in cases() {
    overlap = integral(case.leader.size, to => {
      min(case.move_density(case.leader, to), case.move_density(case.follower, to))
    })

    expect has_chance(case.landings().map(both => both.0 == both.1), overlap)
  }
}

// A flat density accepts every proposal.
test "the proposals coincide as often as possible" {
  case = on_a_line(Model { ..normal_from([0.0]), log_density: flat }, 0.0, 3.0)
  expect has_chance(case.landings().map(both => both.0 == both.1), 0.5.sqrt().erfc())
}

test "equal chains take the same step" (seed: u32, x: i8, y: i8) {
  case = in_a_plane()
  var rng = random.new(seed)
  var leader = state_at(case.model, [F64(x), F64(y)]), follower = copy leader
  _ = step(case.model, Scale(case.proposal, 2), edit leader, edit follower, Draw(2, edit rng))
  expect leader == follower
}

type Exponent = Int where -1074 <= it <= 1023

// The follower is at 0, so that rounding hides none of its step.
test "however far off the leader is, the follower takes its point or a step of the drawn length" (
  seed: u32,
  x: Exponent,
  y: Exponent,
) {
  model = Model { ..normal_from([0.0, 0.0]), log_density: flat }
  size = each(1e-150, 1e-10, 1.0, 1e150)
  variance = size * size
  proposal = each(Proposal.step_size(size), :covariance([[variance, 0.0], [0.0, variance]]))
  var rng = random.new(seed)
  var leader = state_at(model, [1.0.ldexp(x), (-1.0).ldexp(y)])
  var follower = state_at(model, [0.0, 0.0])
  draw = Draw(2, edit rng)
  _ = step(model, Scale(proposal, 2), edit leader, edit follower, draw)

  taken = follower.point.map(by => by / size)
  expect follower == leader
    or math.dot(taken, taken).is_near(math.dot(draw.noise, draw.noise), 1e-9)
}

// A step with `chained_covariance`, in which each coordinate leans on the one before it.
fn chained_step(dimensions: Size, edit rng: Rng) -> List<F64> {
  var step: List<F64> = [0.5 * rng.normal()]
  for i in 1..dimensions { step.push(0.6 * step[i - 1] + 0.4 * rng.normal()) }
  step
}

// The log of that step's density, plus a constant.
fn chained_log_density(by: [F64]) -> F64 {
  var squares = (by[0] / 0.5).powi(2)
  for i in 1..by.size { squares += ((by[i] - 0.6 * by[i - 1]) / 0.4).powi(2) }
  -squares / 2.0
}

fn chained_density(by: [F64]) -> F64 { chained_log_density(by).exp() }

fn plus(a: [F64], b: [F64]) -> List<F64> { List.filled_by(a.size, i => a[i] + b[i]) }
fn minus(a: [F64], b: [F64]) -> List<F64> { List.filled_by(a.size, i => a[i] - b[i]) }

fn in_six_dimensions() -> Case {
  Case {
    model: normal_from([0.0; 6]),
    proposal: :covariance(chained_covariance(6)),
    step_density: chained_density,
    leader: [0.5, -0.5, 1.0, 0.0, -1.0, 1.5],
    follower: [0.7, -0.3, 0.7, 0.2, -0.6, 1.2],
  }
}

// A grid is too slow in six dimensions, so this takes the textbook's step, with its own generator.
fn Case.textbook_landings(self, from: [F64], count: Size) -> List<List<F64>> {
  var rng = random.new(2)
  List.filled_by(count, _ => {
    to = plus(from, chained_step(from.size, edit rng))
    is_accepted = rng.chance((@model.log_density(to) - @model.log_density(from)).exp())
    if is_accepted { to } else { copy from }
  })
}

fn have_same_mean(a: [List<F64>], b: [List<F64>], f: fn([F64]) -> F64) -> Bool {
  has_mean(List.filled_by(a.size, i => f(a[i]) - f(b[i])), 0.0)
}

fn expect_textbook_law(case: Case, from: List<F64>, points: [List<F64>]) {
  textbook = case.textbook_landings(from, points.size)
  expect have_same_mean(points, textbook, point => F64(Int(point == from)))
  for i in 0..from.size {
    expect have_same_mean(points, textbook, point => point[i])
    expect have_same_mean(points, textbook, point => (point[i] - from[i]).powi(4))
    for j in 0..=i {
      expect have_same_mean(points, textbook, point => (point[i] - from[i]) * (point[j] - from[j]))
    }
  }
}

test "in six dimensions, each chain's step has the law of an uncoupled one" {
  case = in_six_dimensions()
  landings = case.landings()
  expect_textbook_law(case, case.leader, landings.map(both => both.0))
  expect_textbook_law(case, case.follower, landings.map(both => both.1))
}

test "in six dimensions, the chains meet as often as any coupling could make them" {
  case = in_six_dimensions()
  var rng = random.new(2), excesses = List<F64>()
  for (leader, follower) in case.landings() {
    // The mean of this share is the overlap of the two laws.
    by = chained_step(6, edit rng)
    to = plus(case.leader, by)
    share = min(case.move_density(case.leader, to), case.move_density(case.follower, to))
      / chained_density(by)
    excesses.push(F64(Int(leader == follower)) - share)
  }

  expect has_mean(excesses, 0.0)
}

// Distances here are measured by the proposal's density. The mirror image is the only other point
// that is as far from each chain as the leader's proposal is from the other, and that lies from
// that proposal along the line between the chains.
test "in any dimension, the follower proposes the leader's point if it can, or its mirror image" {
  dimensions = each(3, 4, 9, 33, 130)
  model = Model { ..normal_from(List.filled(dimensions, 0.0)), log_density: flat }
  scale = Scale(:covariance(chained_covariance(dimensions)), dimensions)
  var rng = random.new(1), shared = 0
  for _ in 0..100 {
    x = chained_step(dimensions, edit rng)
    gap = chained_step(dimensions, edit rng).map(by => 1.5 * by / F64(dimensions).sqrt())
    y = plus(x, gap)
    draw = Draw(dimensions, edit rng)
    var leader = state_at(model, x), follower = state_at(model, y)
    _ = step(model, scale, edit leader, edit follower, draw)

    own = chained_log_density(minus(leader.point, x))
    other = chained_log_density(minus(leader.point, y))
    expect own.is_near(-math.dot(draw.noise, draw.noise) / 2.0, 1e-9)
    expect (follower == leader) == (own + draw.log_height < other)
    if follower == leader {
      shared += 1
      continue
    }

    expect chained_log_density(minus(follower.point, y)).is_near(own, 1e-9)
    expect chained_log_density(minus(follower.point, x)).is_near(other, 1e-9)
    apart = minus(follower.point, leader.point)
    gaps = math.dot(apart, gap) / math.dot(gap, gap)
    for i, by in apart { expect by.is_near(gaps * gap[i], 1e-9) }
  }

  expect 20 <= shared <= 80
}
