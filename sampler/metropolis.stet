// One step of an ordinary random-walk Metropolis chain.

import random { Rng }
import ./model { Model, ModelError, State, state_at }
import ./proposal { Scale }

// All the randomness in a step. Think of it as a uniform point under the proposal's bell curve:
// `noise` says where the point is, and `log_height` how far up, as a share of the curve's height.
pub data Draw { noise: List<F64>, log_height: F64 }

pub fn Draw.new(dimensions: Size, edit rng: Rng) -> Draw {
  noise = List.filled_by(dimensions, _ => rng.normal())
  Draw { noise, log_height: rng.float().ln() }
}

// What a step did. If it moved two chains, `is_accepted` is about the leader's proposal.
pub data Step { is_accepted: Bool, density_calls: Int where 1 <= it <= 2 }

pub fn step(model: Model, scale: Scale, edit state: State, draw: Draw) -> Step fails ModelError {
  proposed = state_at(model, scale.shifted(state.point, draw.noise))
  is_accepted = accepts(state, proposed, draw.log_height)
  if is_accepted { state = proposed }
  Step { is_accepted, density_calls: 1 }
}

pub fn accepts(current: State, proposed: State, log_height: F64) -> Bool {
  // A chain never moves to a point where the density is zero.
  claim if result { proposed.log_density > -F64.infinity() }

  log_height < proposed.log_density - current.log_density
}
