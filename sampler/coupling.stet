// One step of two chains that share a draw.
//
// A draw is a uniform point under the leader's proposal curve. If it's under the follower's curve
// too, the follower takes that same point, and otherwise its mirror image in the plane halfway
// between the chains. Either way the follower's point is uniform under its own curve, so it takes
// an ordinary Metropolis step.
//
// The proposals then coincide as often as possible. Since the same height decides whether each is
// accepted, so do the chains, which isn't true if acceptance gets a new random number. See Wang,
// O'Leary and Jacob (2021), "Maximal couplings of the Metropolis-Hastings algorithm".

import math
import ./metropolis { Draw, Step, accepts }
import ./model { Model, ModelError, State, state_at }
import ./proposal { Scale }

pub fn step(
  model: Model,
  scale: Scale,
  edit leader: State,
  edit follower: State,
  draw: Draw,
) -> Step fails ModelError {
  proposed = state_at(model, scale.shifted(leader.point, draw.noise))
  var density_calls = 1
  gap = scale.noise_between(follower.point, leader.point)
  along_gap = math.dot(draw.noise, gap)
  gap_squared = math.dot(gap, gap)

  // The height of the follower's curve at the proposed point, as a share of the leader's.
  log_ratio = -along_gap - gap_squared / 2.0
  if draw.log_height < log_ratio {
    // The point is copied. Working it out again from the follower would round it differently.
    if accepts(follower, proposed, draw.log_height - log_ratio) { follower = proposed }
  } else if not gap_squared.is_finite() {
    // The gap overflowed. Curves that far apart don't overlap, so the draw needs no mirroring.
    density_calls += metropolis.step(model, scale, edit follower, draw).density_calls
  } else {
    factor = 2.0 * along_gap / gap_squared
    mirrored = List.filled_by(gap.size, i => draw.noise[i] - factor * gap[i])
    density_calls += metropolis.step(model, scale, edit follower, Draw {
      noise: mirrored,
      log_height: draw.log_height,
    }).density_calls
  }

  is_accepted = accepts(leader, proposed, draw.log_height)
  if is_accepted { leader = proposed }
  Step { is_accepted, density_calls }
}
