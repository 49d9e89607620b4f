// A target has two hills, and every chain starts on the smaller one. Averaging many short runs gets
// the larger hill's share badly wrong, and the same runs get it right once they're corrected.

import json
import meet { Batch, Estimate, Model, Settings }
import random { Rng }

// 30% of the mass is around -3, and 70% is around 3. The hills are added as logs, so that the
// density doesn't round to zero far from both.
fn log_density(point: [F64]) -> F64 {
  left = 0.3.ln() - (point[0] + 3.0).powi(2)
  right = 0.7.ln() - (point[0] - 3.0).powi(2)
  max(left, right) + (-(left - right).abs()).exp().log1p()
}

fn start(edit rng: Rng) -> List<F64> { [-3.0 + rng.normal()] }

fn is_on_larger_hill(point: [F64]) -> List<F64> {
  [if point[0] > 0.0 { 1.0 } else { 0.0 }]
}

fn main() {
  model = Model {
    name: "two hills",
    dimensions: 1,
    log_density,
    start,
    quantities: is_on_larger_hill,
  }

  settings = Settings { proposal: :step_size(2.0), lag: 100, warm_up: 10, samples: 90 }

  // Each of these could run on a machine of its own.
  var batch = Batch.run(model, settings, seed: 1, pairs: 2000, step_limit: 10_000)
  sent = json.encode(Batch.run(model, settings, seed: 2, pairs: 2000, step_limit: 10_000))
  batch.merge(json.decode<Batch>(sent))

  Console.print("The larger hill's true share is 0.700. From {batch.pairs.size} pairs:")
  print_share(batch)

  Console.print("\nHow far an ordinary chain may still be from the target:")
  print_warm_up(batch)

  Console.print("\nWith a limit of only 150 steps:")
  print_share(Batch.run(model, settings, seed: 1, pairs: 4000, step_limit: 150))
}

fn print_share(batch: Batch) {
  Console.print("  plain average  {shown(batch.uncorrected_means()[0])}")
  Console.print(match batch.means() {
    :unbiased(means) => "  unbiased       {shown(means[0])}"
    :biased(means, unmet) => "  still biased   {shown(means[0])}, since {unmet} pairs are unmet"
  })
}

fn print_warm_up(batch: Batch) {
  for steps in 0..=200 by 25 {
    bound = batch.warm_up_bound(steps)
    bar = "#".repeat((bound.mean * 50.0).ceil().to_int_clamped(0, 50))
    Console.print("  {"{steps}".pad_start(3)} steps      {shown(bound)}  {bar}")
  }

  Console.print("  It's within 0.01 after about {batch.warm_up_needed(0.01)} steps.")
}

fn shown(estimate: Estimate) -> Text {
  "{estimate.mean.to_fixed(3)} ± {estimate.standard_error.to_fixed(3)}"
}
