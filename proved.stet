// This file is only here for its proofs. The package's users can't import it.

import ./sampler/coupling
import ./sampler/metropolis { Draw }
import ./sampler/model { Model, State }
import ./sampler/proposal { Scale }

// Wherever the follower is, the leader takes the step that an uncoupled chain would.
pub fn step_both_ways(
  model: Model,
  scale: Scale,
  start: State,
  edit follower: State,
  draw: Draw,
) -> (State, State) {
  claim if succeeds { identical(result.0, result.1) }

  var coupled = start, uncoupled = start
  _ = coupling.step(model, scale, edit coupled, edit follower, draw)
  _ = metropolis.step(model, scale, edit uncoupled, draw)
  (coupled, uncoupled)
}
