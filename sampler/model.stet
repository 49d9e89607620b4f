// What the user brings: a density, a way to start and the quantities to average. The rest of the
// package calls those functions through this module, which checks their answers.

import random { Rng }

pub type Count = Size where it >= 1

// To give one of these functions your data, write it as in `log_posterior(_, measurements)`.
pub data Model {
  // Only batches with the same name are merged, so change it when the functions or the data change.
  name: Text,

  dimensions: Count,

  // The log of the target's density, plus any constant. Where the density is zero, it returns
  // -F64.infinity().
  log_density: fn([F64]) -> F64,

  // Draws a starting point, where the density mustn't be zero. It may ignore its generator.
  start: fn(edit Rng) -> List<F64>,

  // The numbers whose means are wanted, as many at one point as at any other.
  quantities: fn([F64]) -> List<F64> = coordinates,
}

// Each list is the point where it happened.
pub type ModelError =
  | wrong_dimensions(List<F64>)
  | impossible_start(List<F64>)
  | point_not_finite(List<F64>)
  | bad_density(List<F64>)
  | quantity_not_finite(List<F64>)
  | uneven_quantities
  | quantities_too_large

ModelError is Shown {
  fn text(self) -> Text {
    match self {
      :wrong_dimensions(point) => "the start {point} doesn't have the model's number of dimensions"
      :impossible_start(point) => "the density is zero at the start {point}"
      :point_not_finite(point) => "a chain tried the point {point}, which isn't finite"
      :bad_density(point) => "the log density is NaN or positive infinity at {point}"
      :quantity_not_finite(point) => "a quantity isn't finite at {point}"
      :uneven_quantities => "the model has more quantities at some points than at others"
      :quantities_too_large => "a quantity's sum is too large for an F64"
    }
  }
}

// A point with its log density, which is kept since it's usually the costly part of a step.
pub data State { point: List<F64>, log_density: F64 }

pub fn draw_start(model: Model, edit rng: Rng) -> State fails ModelError {
  point = model.start(edit rng)
  if point.size != model.dimensions { fail :wrong_dimensions(point) }

  state = state_at(model, point)
  if not state.log_density.is_finite() { fail :impossible_start(state.point) }
  state
}

// A NaN isn't taken as a rejection, since that would silently sample some other target.
pub fn state_at(model: Model, take point: List<F64>) -> State fails ModelError {
  if not point.all(x => x.is_finite()) { fail :point_not_finite(point) }

  log_density = model.log_density(point)
  if log_density.is_nan() or log_density == F64.infinity() { fail :bad_density(point) }
  State { point, log_density }
}

pub fn count_quantities(model: Model, point: [F64]) -> Size fails ModelError {
  finite_quantities(model, point).size
}

pub fn quantities_at(model: Model, point: [F64], count: Size) -> List<F64> fails ModelError {
  values = finite_quantities(model, point)
  if values.size != count { fail :uneven_quantities }
  values
}

fn finite_quantities(model: Model, point: [F64]) -> List<F64> fails ModelError {
  values = model.quantities(point)
  if not values.all(x => x.is_finite()) { fail :quantity_not_finite(point) }
  values
}

fn coordinates(point: [F64]) -> List<F64> { point }
