// Which covariances a proposal may have, as the package's users see it.

import meet { Batch, Chains, Precision, Proposal, ProposalError, Settings, Tuning }
import random
import ./helpers { normal_from, sample_covariance, short_settings, spread_normal }

fn long_settings(take proposal: Proposal) -> Settings {
  Settings { proposal, lag: 50, warm_up: 10, samples: 200 }
}

fn is_accepted(take rows: List<List<F64>>) -> Bool {
  model = normal_from(List.filled(rows.size, 0.0))
  _ = Chains(model, :covariance(rows), 1, random.new(1)) catch ProposalError(error) {
    expect "{error}" == "the covariance matrix has to be finite and positive definite"
    return false
  }

  true
}

test "a run refuses steps that stay on a line, whatever their size" {
  v = F64(each(1..=100))
  (model, settings) = (normal_from([3.0, -3.0]), long_settings(:covariance([[v, v], [v, v]])))
  expect Batch.run(model, settings, 1, 100, 1_000_000) fails ProposalError.not_positive_definite
}

test "a tuning and a run to a precision refuse them too" {
  (model, line) = (normal_from([3.0, -3.0]), Proposal.covariance([[2.0, 2.0], [2.0, 2.0]]))
  expect Tuning.run(model, 1, 1_000_000, proposal: line) fails ProposalError.not_positive_definite
  expect Precision.run(
    model,
    long_settings(line),
    1,
    [0.1, 0.1],
    500,
    1_000_000,
  ) fails ProposalError.not_positive_definite
}

// How many of 1,000 sample covariances are accepted.
fn accepted_estimates(points: Size, units: [F64]) -> Size {
  var rng = random.new(1)
  List.filled_by(1000, _ => sample_covariance(edit rng, points, units)).count(is_accepted)
}

test "a covariance that's estimated from too few points is refused, in any units" {
  expect accepted_estimates(3, each([1.0, 1.0, 1.0], [1e-9, 1.0, 1e9])) == 0
}

test "ten points in ten dimensions are too few, and twenty are enough" {
  expect accepted_estimates(10, [1.0; 10]) == 0
  expect accepted_estimates(20, [1.0; 10]) == 1000
}

test "the cut-off is 1e-13, in any units" {
  (a, b, sign) = (each(1e-150, 1.0, 3e150), each(7e-150, 1.0, 1e150), each(1.0, -1.0))
  gap = each(0.9e-13, 1.1e-13)
  between = sign * a * b * (1.0 - gap)
  expect is_accepted([[a * a, between], [between, b * b]]) == (gap > 1e-13)
}

test "a high correlation, or units that are far apart, don't make a covariance singular" {
  expect is_accepted([[1.0, 0.999_999_999], [0.999_999_999, 1.0]])
  expect is_accepted([[1e-18, 0.5], [0.5, 1e18]])
}

fn refusal(dimensions: Size, take rows: List<List<F64>>) -> Text {
  settings = Settings { ..short_settings(), proposal: :covariance(rows) }
  if Batch.run(spread_normal(dimensions), settings, 1, 10, 1000) fails ProposalError(error) {
    "{error}"
  } else {
    "none"
  }
}

test "a singular covariance is reported as that, even if it's asymmetric or of the wrong size" {
  singular = "the covariance matrix has to be finite and positive definite"
  expect refusal(2, [[2.0, 0.0], [1.0, 2.0]]) == "the covariance matrix isn't symmetric"
  expect refusal(2, [[2.0, 0.0], [2.0, 2.0]]) == singular
  expect refusal(3, [[2.0, 1.0], [1.0, 2.0]])
    == "the proposal's size isn't the model's number of dimensions"
  expect refusal(3, [[2.0, 2.0], [2.0, 2.0]]) == singular
}
