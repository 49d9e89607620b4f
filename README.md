# Chains That Meet

A Markov chain remembers where it started, so an average of many short runs can be confidently wrong. The Stet package `meet` runs random-walk Metropolis chains in pairs, one lagging the other, on shared randomness that makes them coincide. What they do before they meet is a correction that removes the start-up bias. How long they take shows how much warm-up an ordinary chain needs.

## Using it
Add this folder to your project with `stet add DIR local/meet`. Then bring a log density and a way to start, and let tuning choose the settings:

```stet
import local/meet { Batch, Model, Precision, Tuning }
import random { Rng }

// A normal target with a mean of 3, and chains that start far from it.
fn log_density(point: [F64]) -> F64 { -(point[0] - 3.0).powi(2) / 2.0 }
fn start(edit rng: Rng) -> List<F64> { [20.0 + 5.0 * rng.normal()] }

fn main() {
  model = Model { name: "normal", dimensions: 1, log_density, start }
  tuning = Tuning.run(model, seed: 1, budget: 5_000_000)
  Console.print("warm-up: {tuning.settings.warm_up} steps, found in {tuning.density_calls} calls")

  batch = Batch.run(model, tuning.settings, seed: 1, pairs: 1000, step_limit: tuning.step_limit)
  match batch.means() {
    :unbiased(means) => {
      Console.print("mean: {means[0].mean.to_fixed(3)} ± {means[0].standard_error.to_fixed(3)}")
    }
    :biased(_, unmet) => Console.print("{unmet} pairs didn't meet, so raise the step limit")
  }

  // Or ask for a standard error, and let it choose the number of pairs.
  precision = Precision.run(
    model,
    tuning.settings,
    seed: 1,
    figures: [0.001],
    cap: 100_000,
    step_limit: tuning.step_limit,
  )

  Console.print("reached ± 0.001: {precision.is_reached}, with {precision.batch.pairs.size} pairs")
}
```
```text
warm-up: 39 steps, found in 34716 calls
mean: 3.001 ± 0.003
reached ± 0.001: true, with 17052 pairs
```

By default it averages each coordinate. For anything else, such as a second moment or an event's probability, give the model a `quantities` function. To pass your data to any of the three, write it as in `log_density: log_posterior(_, measurements)`. Outside the target's support, return `-F64.infinity()`.

### Tuning
The `budget` is the most calls of your log density that tuning may make. You can also give a `tolerance` for the warm-up, which is 0.01 otherwise, and a `proposal` of your own, which is kept exactly. A run can use the same seed, since tuning has its own random numbers.

Tuning first learns a proposal from the spread of a few chains. With that fixed, it runs a trial of at least 200 pairs from your model's starts. The trial counts if every pair met, and its lag is at least the warm-up that it finds. Until then, slow pairs keep going and short lags are tried again longer.

| A tuning's | What it is |
|-|-|
| `settings` | The proposal, the trial's warm-up, a lag of the same length (at least 1), and ten times as many samples |
| `step_limit` | Room for the samples, and at least ten times the trial's slowest meeting time |
| `trial_lag`, `meeting_times` | Those of the trial that counted |
| `share_accepted` | The share of that trial's leaders' proposals that were accepted |
| `density_calls` | How many calls tuning made in all |

A normal target typically takes up to 40,000 calls in one or two dimensions, 500,000 in 20 and 5 million in 100. Distant starts and small tolerances take more. If the budget runs out, tuning fails with `OutOfBudget`, whose `shortfall` says what was missing:

| Shortfall | If a larger budget doesn't help |
|-|-|
| `:still_learning` | The density may have no finite total, or a scale outside about 1e-150 to 1e150 |
| `:unmet_pairs(count)` | The starts may be very far out, or on hills that a chain can't cross between. Or the tolerance may need too many pairs, since the count includes those that weren't started |
| `:no_long_enough_lag` | Your own steps may be far too small, or the tolerance may need too many pairs |

**What tuning can't promise**
- **That it finds a hill that no start is near.** If no chain gets there, the trial counts, and the run is confidently wrong. So spread the starts widely.
- **That it finds a narrow region, even with starts all around it.** See "A narrow region can be missed", below.
- **That the warm-up is enough.** It's an estimate from the trial's slowest few pairs, and varies with the seed. So long as the chains reach the whole target, one that's too short only makes a run noisier.
- **That every pair of your run meets.** A large run can have one that's far slower than any in the trial, so still look at whether the means are `:unbiased`.
- **That the proposal is the best one.** It's one covariance for the whole target, which suits a curved ridge poorly, and can keep the chains out of a funnel's neck altogether.
- **That it stays where your density is defined.** It tries long steps as it learns, so return `-F64.infinity()` there, and not a NaN.

### A narrow region can be missed
**Despite tuning and widely spread starts, the chains may never enter a narrow part of your target. The means, their standard errors and the warm-up are then all wrong, with no sign of it.** Every pair can meet, the means can be called unbiased, and a precision can be reached. No run can see a region that its chains never enter. Both of these were tuned, with starts from -2 to 2:
- **A funnel.** The eight schools in their centered form gave tau as 3.950 ± 0.030, with the precision reached. The truth is 3.598. The warm-up was too short as well. The chance that log tau is below -1 is 0.075, but after another seed's warm-up of 8,883 steps, none of 2,000 ordinary chains was there.
- **A narrow hill inside a wide one.** For an equal mix of two normals at 0 in 10 dimensions, with standard deviations of 1 and 0.1, the mean of x² came out as 1.00 ± 0.006. The truth is 0.505.

A funnel comes from a model in which one coordinate sets the scale of others. In the centered form, the coordinates are mu, log tau and each school's effect, which is normal with a mean of mu and a standard deviation of tau. Where tau is small, the effects are all squeezed close to mu. **Rewrite such a model in its non-centered form:** give each school a standard normal coordinate `z`, and work out its effect as `mu + tau * z`.

```stet
const results = [28.0, 8.0, -3.0, 7.0, -1.0, 1.0, 18.0, 12.0]
const errors = [15.0, 10.0, 16.0, 11.0, 9.0, 11.0, 10.0, 18.0]

// The coordinates are mu, log tau and each school's z.
fn non_centered(point: [F64]) -> F64 {
  (mu, tau) = (point[0], point[1].exp())

  // The priors are normal and half-Cauchy, with scales of 5. The last term is for taking tau's log.
  var total = -(mu / 5.0).powi(2) / 2.0 - (tau / 5.0).powi(2).log1p() + point[1]
  for i, z in point[2..] {
    // The centered form has the effect as the coordinate, and in place of these two lines:
    //     total -= ((effect - mu) / tau).powi(2) / 2.0 + tau.ln()
    effect = mu + tau * z
    total -= z.powi(2) / 2.0

    total -= ((results[i] - effect) / errors[i]).powi(2) / 2.0
  }

  total
}

fn spread(edit rng: Rng) -> List<F64> { List.filled_by(10, _ => 4.0 * rng.float() - 2.0) }
fn tau_of(point: [F64]) -> List<F64> { [point[1].exp()] }

fn eight_schools() -> Model {
  Model {
    name: "eight schools",
    dimensions: 10,
    log_density: non_centered,
    start: spread,
    quantities: tau_of,
  }
}
```

It's the same model, and with a figure of 0.1, seeds 1 to 5 each reach the precision and get tau right. To average the schools' effects too, work them out in `quantities`.

### Asking for a precision
`Precision.run` takes `figures` and a `cap` in place of a number of pairs. Give the standard error that you want for each quantity, or `F64.infinity()` for a constant or one that you don't care about. The cap is the most pairs that it may run in all, and has to be at least 500. A list of the wrong size fails with `WrongNumberOfFigures`, which says how many `quantities` the model has.

| A precision's | What it is |
|-|-|
| `batch` | What `Batch.run` gives for your seed and the number of pairs that was chosen, which is at least 100 |
| `is_reached` | Whether every pair of that batch met, each standard error is at most your figure, and the pairs don't all agree on a quantity whose figure is finite |

The number comes from a pilot of 200 pairs or more, which has its own random numbers and counts toward the cap. The batch is then run once. Adding pairs until it looked precise enough would bias the means, since a batch that lacks a quantity's rare large values also has a small standard error. To leave a margin, a batch typically has 1.3 to 2.1 times the pairs that it strictly needs.

- **It can miss, even when the cap has room.** That's likeliest when a few slow pairs hold much of the variance. For x² of a normal with distant starts, 2 or 3 runs in 100 missed.
- **If it misses, keep the batch.** Trying other seeds, or adding pairs, only after a miss brings some of that bias back. If a miss would matter, ask for smaller figures from the start.
- **If every pair gives a quantity the same estimate, a finite figure for it isn't reached.** A batch can't tell a rare event from a constant, so use `F64.infinity()` for a constant.
- **It can't plan for what no pair sees.** An event that's too rare for the pilot gets only 100 pairs, which will probably give 0 ± 0 and miss. Choose the number of pairs yourself for such a quantity.

### Results
[demo/main.stet](demo/main.stet) shows the bias and its correction, on a target with two hills. Build it with `stet build demo/main.stet -o tmp/demo`.

| A batch's | What it gives |
|-|-|
| `means()` | Each quantity's corrected mean and standard error. They're `:unbiased` if every pair met, and `:biased` if any reached the step limit first |
| `uncorrected_means()` | The plain averages of the same runs |
| `pairs` | Each pair's own independent estimate |
| `meeting_times()` | How many steps each leader had taken when its pair met, including the lag, or none |
| `warm_up_bound(steps)` | An estimated bound on how far off any probability is, for an ordinary chain after that many steps (the total variation distance) |
| `warm_up_needed(tolerance)` | The fewest steps that bring that bound within the tolerance. A tolerance of 1/n needs at least n pairs |
| `merge(other)` | Adds another batch's pairs |

The two warm-up calls fail if a pair is unmet. Past the slowest meeting, the bound is 0 ± 0, which only says that the error is too small for this many pairs to show. To watch one pair step by step, use [`Chains`](sampler/chains.stet).

### Several machines
Tune once, and send `json.encode(tuning)` to each machine, which reads it with `json.decode<Tuning>`. Give each machine its own seed, and have it send `json.encode(batch)`. Collect them with `batch.merge(json.decode<Batch>(sent))`, as the demo does. A merge fails if the model's name or the settings differ, if a seed is repeated, or if two seeds run some of the same pairs. Plain numbers such as 1, 2 and 3 make good seeds, and multiples of `0x9e3779b97f4a7c15` don't. Wait for every machine, since keeping only the quickest would favor pairs that met early.

### Choosing settings by hand
Write them as `Settings { proposal: :step_size(2.0), lag: 50, warm_up: 10, samples: 200 }`.

| Setting | What it is |
|-|-|
| `proposal` | A normal step, as `:step_size(2.0)`, `:step_sizes([0.5, 3.0])` or `:covariance([[2.0, 1.0], [1.0, 1.0]])`. A step size is a standard deviation |
| `lag` | How many steps the leading chain is ahead by |
| `warm_up` | How many steps it takes before its first sample |
| `samples` | How many of its points in a row are averaged |

A covariance that's singular, exactly or apart from rounding, fails with `:not_positive_definite`, since its steps can't reach the whole target. The cut-off is that **every eigenvalue of its correlation matrix has to be above 1e-13**, which doesn't depend on your units. In two dimensions, that's a correlation more than 1e-13 from ±1. To estimate a covariance, you need more points than dimensions.

So long as the chains reach the whole target, poor settings only make the estimates noisy or the pairs slow to meet. Run a small trial batch, set `lag` and `warm_up` to its `warm_up_needed(0.01)` and `samples` to ten times that, and then run with a new seed. Don't trust a trial whose lag is shorter than its answer, since with few pairs that can be far too low.

- **If a pair is unmet, raise the limit and keep the seed.** The pairs that met stay as they were. Trying seeds until every pair meets would bring the bias back.
- **Spread the starts widely.** Unbiased means right on average over all seeds. If no chain in your batch finds some part of the target, neither the standard error nor the warm-up bound can show it. Chains that share one start and take steps that are far too small can all meet close to it, and their means are then called unbiased. With spread starts, they'd be reported as unmet.

## What's proved
The proofs are about bookkeeping: which pairs are run, which are kept, and what's said of them. They hold for any model, since the prover takes your `log_density`, `start` and `quantities` as unknown functions. They don't show that a run or a tuning succeeds, that a precision is reached, or that a pair ever meets.

**Chains and runs**
- Once two chains have met, they stay exactly equal. They meet at the first step that leaves them at the same point, with no coordinate still at the follower's starting value.
- In every step, the leading chain lands exactly where an uncoupled one would with the same random numbers.
- A pair is reported as met just if its chains met, and a slow one is never started again. It never passes the step limit, and is reported as unmet only at the limit.
- A run has as many pairs as you asked for. Pair i is run with your settings and the random numbers of `random.stream(seed, i)`. The batch records that seed, those settings and the model's name.

**Results and merges**
- Means are called unbiased, and `warm_up_bound` answers, exactly when every pair met. Each mean is worked out from one value of every pair, met or not.
- `warm_up_bound(steps)` averages `max(0, ceil((meeting time - lag - steps) / lag))` over every pair.
- `warm_up_needed` answers exactly when every pair met and there are enough of them for the tolerance. One step before its answer, the bound isn't within the tolerance. At the answer it is, or else every pair has met by then.
- A merge keeps every pair of both batches, and a refused merge changes nothing. It refuses a repeated seed, and two seeds that would run some of the same pairs.
- No run or merge makes a batch with a seed twice, more seeds than pairs, or a pair that met before its follower moved.

**Tuning**
- The settings come from a trial that was given their proposal, has a meeting time for every pair, and has a lag of at least their warm-up. That those are the times when its pairs really met is only tested.
- The warm-up is what `warm_up_needed` would give for that trial, and the trial's bound is then within the tolerance. The lag, the samples and the step limit are as the table under "Tuning" says, and your own proposal is kept.
- Tuning is given a seed that shares no random numbers with a run of your seed. That it draws from nowhere else is only tested.
- Each chain tries no more points than its share of the budget allows, even if it fails. The rest of keeping to the budget is only tested: that a point costs one density call, and that the starts and the shares add up.

**Asking for a precision**
- The pilot and the batch together never have more pairs than the cap, even if the run fails. That neither runs extra pairs and drops them is only tested.
- The precision is said to be reached exactly when every pair of the batch met, each standard error in `means()` is at most its figure, and no quantity with a finite figure has the same corrected estimate in every pair.
- The batch has at least 100 pairs, and is the one that `Batch.run` gives for your seed and that many. The number comes from a pilot that shares no random numbers with it. That it's a good number is only tested.

**These rules rest on two things that are only tested.**
- That the numbers are right. That means that chains take Metropolis steps with your proposal, that a pair averages the right points and adds the right correction, and that means and standard errors are worked out properly. Of the correction, only its whole-number weights are proved.
- That `random.stream` follows the formula in [seeds.stet](estimates/seeds.stet), which is how the proofs tell whether two seeds share pairs or random numbers.

Stet doesn't carry a package's proofs over to your program. To have one of these rules proved of the code that you ship, claim it on a function of your own, and run `stet prove`. For example, add these to the program under "Using it":

```stet
fn step(edit chains: meet.Chains) {
  claim if (old chains).meeting_time() is not none {
    identical(chains.leader_point(), chains.follower_point())
  }

  chains.step()
}

fn run(model: Model, settings: meet.Settings) -> Batch {
  claim if succeeds { result.pairs.size == 1000 }
  claim if succeeds and result.means() is :unbiased(_) {
    every pair in result.pairs { pair.outcome is :met(time, _) and time <= 100_000 }
  }

  Batch.run(model, settings, seed: 1, pairs: 1000, step_limit: 100_000)
}
```

## What's only tested
Everything about probability, and the floating-point arithmetic, which includes taking each average. These tests use the package's own targets, and not yours.
- Each chain has an uncoupled chain's law, and in one step they meet as often as any coupling could make them. Both are compared with numerical integrals in one and two dimensions, and with a textbook sampler in six. The noise is tested in 40 dimensions, and its mirroring in up to 130. The follower's step is tested with the leader at any finite distance.
- Equal chains that don't count as having met, since a coordinate is at its starting value, stay equal too.
- The corrected means match known targets in up to five dimensions. A pair's estimate, met or not, matches a plain version that keeps whole paths. The standard errors cover the truth about as often as they should. Adding a large constant to a quantity moves its means by that constant, apart from their last few bits.
- The warm-up bound never rises. It's above the true distance, which is worked out on a grid, and a chain really is within the tolerance after the warm-up that's said to be needed.
- A run's streams differ, and `random.stream` follows the formula that a merge relies on. Seeds that are counted off, as 1, 2, 3, aren't refused.
- A run fails as its earliest bad pair does, on one core and on four, and doesn't go much more than twice as far as that pair.
- A batch and a tuning read back exactly from JSON.
- A singular covariance is refused, whatever its rank and its units, in up to 40 dimensions. One that's just past the cut-off is accepted, and so is what tuning learns.
- Tuning learns scales from 1e-9 to 1e9, a correlation of 0.999 and the eight schools, and runs with its settings get the right means. A trial has as many pairs as its tolerance needs, and its share accepted matches a known one.
- Counted from outside a built program, tuning makes just the density calls that it reports and stays within its budget, however it ends. It ends the same way on one core and on four.
- A trial holds at most 4,096 pairs of chains at a time, and only a few numbers for each pair that has met. With a million pairs in 100 dimensions, it runs out of budget within 200 MB.
- Tuning and a pilot share no stream with runs whose seeds are within 1,000 of their own.
- A precision is reached on a normal target and the eight schools, with a standard error of at least half the hardest figure. The non-centered model above gets tau right. A rare event's chance is right on average over 1,000 seeds. Counted from outside a built program, the starts that are drawn stay within the cap, and the result is the same on one core and on four.

## What's checked at run time
The proposal, and every answer from your functions, are checked. A NaN fails the run, after a wait that depends on how early its pair comes, and not on how many follow. To allow that, pairs run in rounds that double in size. Each round waits for its slowest pair, so a few that run to a very high step limit can leave cores idle.

A batch that's read from JSON is refused if it has a seed twice, more seeds than pairs, a meeting at or before the lag, a number that isn't finite or a proposal that no chain could use. That can't show whether its pairs really came from its model and seeds, so don't edit the JSON, or take it from a machine that you don't trust. A tuning is refused if its proposal couldn't be used, it has fewer than 200 meeting times or one at or before its trial's lag, that lag is below its warm-up, or its lag, samples or step limit break the rules above. It doesn't record its model, and its warm-up isn't worked out again.

Nothing checks the theory's conditions on your target: that long meeting times are rare enough, and that your quantities have a little more than a finite variance.

The methods are from Jacob, O'Leary and Atchadé (2020), Biswas, Jacob and Vanetti (2019), Wang, O'Leary and Jacob (2021), and Stein (1945). The source cites each where it's used.
