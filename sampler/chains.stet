// A pair of chains, one of which lags the other.

import random { Rng }
import ./coupling
import ./metropolis { Draw }
import ./model { Count, Model, ModelError, State, draw_start, state_at }
import ./proposal { Proposal, ProposalError, Scale }

// Starting a pair calls the log density once for each chain.
pub const calls_to_start = 2

// After the chains meet there's only one state, so they can't part, and a step costs half as much.
type Follower = apart(State) | met_at(Count)

// The leader takes `lag` steps alone, and then both chains step together. So after `time` steps,
// the follower has taken `time - lag`.
pub type Chains {
  model: read Model,
  scale: Frozen<Scale>,
  rng: Rng,
  leader: State,
  follower: Follower,
  follower_start: List<F64>,
  pub readonly lag: Count,
  pub readonly time: Size,
  pub readonly accepted: Size,       // How many of the leader's proposals were accepted.
  pub readonly density_calls: Size,  // For both starts, and every step that succeeded.
}
  claim not @follower_start.is_empty() and @follower_start.all(x => x.is_finite())

  // The follower stays at its start until the lag is over, so the chains can't meet before then.
  claim match @follower {
    :apart(state) => @time > @lag or identical(state.point, @follower_start)
    :met_at(time) => @lag < time <= @time
  }

// Draws the two starting points independently.
pub fn Chains.new(model: Model, proposal: Proposal, lag: Count, take rng: Rng) -> Chains
    fails ModelError | ProposalError {
  claim state_at.calls.size <= 2
  claim if succeeds { result.has_just_started(lag) }

  start_chains(model, Frozen.of(Scale(proposal, model.dimensions)), lag, rng)
}

// This is how runs and trials start a pair, since they check a proposal once for all of theirs. A
// trial holds thousands of pairs at a time, which share one scale. A run gives each its own copy.
pub fn start_chains(model: Model, take scale: Frozen<Scale>, lag: Count, take rng: Rng) -> Chains
    fails ModelError {
  // The model's log density is only ever called by `state_at`.
  claim state_at.calls.size <= 2
  claim if succeeds { result.has_just_started(lag) }

  // So a trial pays just what a start costs.
  claim if succeeds { state_at.calls.size == calls_to_start }

  leader = draw_start(model, edit rng)
  follower = draw_start(model, edit rng)
  Chains {
    model,
    scale,
    rng,
    leader,
    follower: :apart(follower),
    follower_start: follower.point,
    lag,
    time: 0,
    accepted: 0,
    density_calls: calls_to_start,
  }
}

// No step has been taken, and every call of the log density so far has been counted.
spec fn Chains.has_just_started(self, lag: Count) -> Bool {
  @time == 0 and @lag == lag and @meeting_time() is none and @density_calls == state_at.calls.size
}

pub fn Chains.leader_point(self) -> [F64] { @leader.point }

pub fn Chains.follower_point(self) -> [F64] {
  match @follower {
    :apart(state) => state.point
    :met_at(_) => @leader.point
  }
}

// The first time when the chains were at the same point, or none until then. A point that has a
// coordinate of the follower's start doesn't count, or two chains that were stuck there would seem
// to need no warm-up.
pub fn Chains.meeting_time(self) -> Count? {
  if @follower is :met_at(time) { time } else { none }
}

spec fn Chains.are_equal(self) -> Bool { identical(@leader_point(), @follower_point()) }

// Where an uncoupled chain would go from the leader's point, with the same generator.
fn Chains.step_leader_alone(self) -> State fails ModelError {
  var state = @leader, rng = copy @rng
  _ = metropolis.step(@model, @scale.value, edit state, Draw(@model.dimensions, edit rng))
  state
}

pub fn Chains.step(edit self) fails ModelError {
  claim if succeeds { @time == old @time + 1 }

  // Every call of the log density is counted.
  claim state_at.calls.size <= 2
  claim if succeeds { @density_calls == old @density_calls + state_at.calls.size }

  // Wherever the follower is, the leader lands where it would have alone.
  claim if succeeds {
    (old self).step_leader_alone() returns alone and identical(@leader, alone)
  }

  // The follower waits for the leader to get ahead.
  claim if old @time < @lag and (old self).meeting_time() is none {
    identical(@follower_point(), (old self).follower_point())
  }

  // Once the chains have met, they stay exactly equal.
  claim if (old self).meeting_time() is some(time) { @meeting_time() == time and @are_equal() }

  // A meeting is noticed in the step where it happens, and chains that are stuck haven't met.
  claim if succeeds and (old self).meeting_time() is none {
    if @are_equal() and every i, start in @follower_start { @follower_point().get(i) != start } {
      @meeting_time() == @time
    } else {
      @meeting_time() is none
    }
  }

  // Chains never meet just because they began with the same value in some coordinate.
  claim if (old self).meeting_time() is none and @meeting_time() is not none {
    every i, start in old @follower_start { @follower_point().get(i) != start }
  }

  draw = Draw(@model.dimensions, edit @rng)
  step = if @time >= @lag and edit @follower is :apart(follower) {
    coupling.step(@model, @scale.value, edit @leader, edit follower, draw)
  } else {
    metropolis.step(@model, @scale.value, edit @leader, draw)
  }

  @time += 1
  @accepted += Int(step.is_accepted)
  @density_calls += step.density_calls
  if @follower is :apart(follower)
      and is_same(follower.point, @leader.point)
      and has_left(@follower_start, follower.point) {
    // Until the lag is over, the follower's first coordinate is still its starting one.
    prove follower.point.get(0) != @follower_start[0]
    prove @lag < @time
    @follower = :met_at(@time)
  }
}

// A step changes every coordinate, unless it's too small for one and is lost in rounding.
fn has_left(start: [F64], point: [F64]) -> Bool {
  every i, x in start { point.get(i) != x }
}

// Unlike ==, this tells 0 from -0, as the user's functions could.
fn is_same(a: [F64], b: [F64]) -> Bool {
  claim result == identical(a, b)

  a.size == b.size and every i, x in a { x.bits() == b[i].bits() }
}
