// Learns a proposal from a few uncoupled chains, which are then thrown away.
//
// Each round shortens the steps until enough are accepted, runs the chains, and fits the next
// round's steps to the spread of their points. In a direction where the steps are too short, the
// points spread over many of them, so those steps grow severalfold in each round.

import parallel
import random { Rng }
import ./budget { Budget }
import ./shape { Shape }
import ../sampler/metropolis { Draw }
import ../sampler/model { Count, Model, State, draw_start, state_at }
import ../sampler/proposal { Proposal, Scale }

// These chains have the first streams of tuning's seed, and the trials have the rest.
pub const walker_count = 16

// A round is steady if it leaves the steps close to what they were. The next is then twice as long.
const steady_rounds_needed = 4

// Steps that suit a normal target are accepted more than twice as often as this. The gap leaves
// room for steps that are long enough to cross from one hill to another.
const least_share_accepted = 0.1

// How many steps each chain takes to measure that share.
const probe_steps = 25

type Walker { state: State, rng: Rng }
type Walk { walker: Walker, points: List<List<F64>>, accepted: Size }
type Sample { points: List<List<F64>>, share_accepted: F64 }

pub fn learn(model: Model, seed: Int, edit budget: Budget) -> Proposal {
  pay_for_each_walker(1, edit budget)
  var walkers = parallel.filled_by(walker_count, index => {
    var rng = random.stream(seed, index)
    Walker { state: draw_start(model, edit rng), rng }
  })

  // It takes more points to fit more dimensions, and more steps to get from one to a fresh one.
  first_steps = first_points(model) * model.dimensions
  var shape = Shape.unit(model.dimensions), steps = first_steps, steady_rounds = 0
  loop {
    proposal = shorten_until_accepted(model, shape, edit walkers, edit budget)
    if steady_rounds == steady_rounds_needed { return proposal }

    sample = walk_all(model, proposal, steps, edit walkers, edit budget)
    fitted = Shape.suited_to(sample.points) else continue
    if fitted.is_close_to(shape) {
      steady_rounds += 1
      steps *= 2
    } else {
      steps += first_steps / 10  // The change may only be noise, which longer rounds reduce.
    }

    shape = fitted
  }
}

fn first_points(model: Model) -> Int { 25 + model.dimensions }

fn shorten_until_accepted(
  model: Model,
  take shape: Shape,
  edit walkers: List<Walker>,
  edit budget: Budget,
) -> Proposal {
  loop {
    proposal = shape.proposal()
    share = walk_all(model, proposal, probe_steps, edit walkers, edit budget).share_accepted
    if share >= least_share_accepted { return proposal }

    factor = if share < least_share_accepted / 10.0 { 0.3 } else { 0.8 }
    if shape.times(factor) is some(shorter) { shape = shorter }
  }
}

fn walk_all(
  model: Model,
  proposal: Proposal,
  steps: Count,
  edit walkers: List<Walker>,
  edit budget: Budget,
) -> Sample {
  pay_for_each_walker(steps, edit budget)
  scale = Scale(proposal, model.dimensions)
  walks = parallel.map(walkers, walker => walk(model, scale, steps, walker))
  walkers = walks.map(each => each.walker)
  Sample {
    points: walks.flat_map(each => each.points),
    share_accepted: F64(walks.sum(each => Int(each.accepted))) / F64(walker_count * steps),
  }
}

fn walk(model: Model, scale: Scale, steps: Count, take walker: Walker) -> Walk {
  // It makes just the density calls that were paid for.
  claim state_at.calls.size <= steps
  claim if succeeds { state_at.calls.size == steps }

  // Neighboring points add little, so a longer walk spaces them out and needs no more memory.
  spacing = steps.ceil_div(8 * first_points(model))
  var points = List<List<F64>>(), accepted = 0
  for time in 1..=steps {
    draw = Draw(model.dimensions, edit walker.rng)
    accepted += Int(metropolis.step(model, scale, edit walker.state, draw).is_accepted)
    if time % spacing == 0 { points.push(walker.state.point) }
  }

  Walk { walker, points, accepted }
}

fn pay_for_each_walker(calls: Count, edit budget: Budget) {
  if budget.left() < walker_count * calls { fail budget.ran_out(:still_learning) }
  budget.spend(walker_count * calls)
}
