# Chains That Meet

The Stet package `meet` estimates means under a distribution whose log density you can write down, which is called the *target*. It uses Markov chains that take random-walk Metropolis steps. A chain remembers where it started, so an average of many short runs can be confidently wrong. This package removes that bias, and estimates how many steps of *warm-up* an ordinary chain needs to forget its start.

It runs the chains in pairs. One chain, the *leader*, gets a head start of some steps, called the *lag*. Then it steps together with the other, the *follower*, on shared random numbers, until they land on the same point and have *met*. Their differences until then correct the leader's average. Each pair gives an independent estimate, and a *batch* is many pairs. A pair that hasn't met by the *step limit* is reported as *unmet*.

**No run can see a part of the target that its chains never enter, so read [Limits](#limits) before you trust a result.**

## Running a batch
Add this folder to your project with `stet add DIR local/meet`. Bring a log density and a way to draw a start, let tuning choose the settings, and run the pairs. You can give their number, or ask for a *precision*, which is the standard error that you want:

```stet
import local/meet { Batch, Model, Precision, Tuning }
import random { Rng }

// A normal target with a mean of 3, and chains that start far from it.
fn log_density(point: [F64]) -> F64 { -(point[0] - 3.0).powi(2) / 2.0 }
fn start(edit rng: Rng) -> List<F64> { [20.0 + 5.0 * rng.normal()] }

fn main() {
  model = Model { name: "normal", dimensions: 1, log_density, start }
  tuning = Tuning.run(model, seed: 1, budget: 5_000_000)
  Console.print("warm-up: {tuning.settings.warm_up} steps, found in {tuning.density_calls} calls")

  batch = Batch.run(model, tuning.settings, seed: 1, pairs: 1000, step_limit: tuning.step_limit)
  match batch.means() {
    :unbiased(means) => {
      Console.print("mean: {means[0].mean.to_fixed(3)} ± {means[0].standard_error.to_fixed(3)}")
    }
    :biased(_, unmet) => Console.print("{unmet} pairs didn't meet, so raise the step limit")
  }

  // Or ask for a standard error, and let it choose the number of pairs.
  precision = Precision.run(
    model,
    tuning.settings,
    seed: 1,
    figures: [0.001],
    cap: 100_000,
    step_limit: tuning.step_limit,
  )

  Console.print("reached ± 0.001: {precision.is_reached}, with {precision.batch.pairs.size} pairs")
}
```
```text
warm-up: 39 steps, found in 34716 calls
mean: 3.001 ± 0.003
reached ± 0.001: true, with 17052 pairs
```

The log density should return `-F64.infinity()` wherever the density is zero, since a NaN fails the run. A batch averages each coordinate, unless you give the model a `quantities` function that returns other numbers. To pass your data to any of these functions, write it as in `log_density: log_posterior(_, measurements)`.

| A batch's | What it gives |
|-|-|
| `means()` | Each quantity's corrected mean and standard error. They're `:unbiased` if every pair met, and otherwise `:biased` |
| `uncorrected_means()` | The plain averages of the same runs |
| `pairs` | Each pair's own estimate |
| `meeting_times()` | How many steps each leader had taken when its pair met, including the lag, or none |
| `warm_up_bound(steps)` | An estimated bound on how far off any probability is, for an ordinary chain after that many steps |
| `warm_up_needed(tolerance)` | The fewest steps that bring that bound within the tolerance. A tolerance of 1/n needs at least n pairs |

The two warm-up calls fail if a pair is unmet. **In that case, raise the step limit and keep the seed,** since trying seeds until every pair meets would bring the bias back.

[demo/main.stet](demo/main.stet) shows the bias and its correction on a target with two hills, and `stet build demo/main.stet -o tmp/demo` builds it. To watch one pair step by step, use [`Chains`](sampler/chains.stet).

## Limits

### A narrow region can be missed
**Despite tuning and widely spread starts, the chains may never enter a narrow part of your target. The means, their standard errors and the warm-up are then all wrong, with no sign of it.** Both of these were tuned, with starts from -2 to 2:
- For a narrow hill inside a wide one, in 10 dimensions, the mean of x² came out as 1.00 ± 0.006. The truth is 0.505.
- The eight schools model, in its usual centered form, gave tau as 3.950 ± 0.030, with the precision reached. The truth is 3.598.

The second is a *funnel*, in which one coordinate sets the scale of others. Each school's effect is normal with a mean of mu and a standard deviation of tau, so a small tau squeezes them all together. **Rewrite such a model in its non-centered form:** give each school a standard normal coordinate `z`, and work out its effect as `mu + tau * z`. This version gets tau right:

```stet
const results = [28.0, 8.0, -3.0, 7.0, -1.0, 1.0, 18.0, 12.0]
const errors = [15.0, 10.0, 16.0, 11.0, 9.0, 11.0, 10.0, 18.0]

// The coordinates are mu, log tau and each school's z.
fn non_centered(point: [F64]) -> F64 {
  (mu, tau) = (point[0], point[1].exp())

  // The priors are normal and half-Cauchy, with scales of 5. The last term is for taking tau's log.
  var total = -(mu / 5.0).powi(2) / 2.0 - (tau / 5.0).powi(2).log1p() + point[1]
  for i, z in point[2..] {
    // The centered form has the effect as the coordinate, and in place of these two lines:
    //     total -= ((effect - mu) / tau).powi(2) / 2.0 + tau.ln()
    effect = mu + tau * z
    total -= z.powi(2) / 2.0

    total -= ((results[i] - effect) / errors[i]).powi(2) / 2.0
  }

  total
}

fn spread(edit rng: Rng) -> List<F64> { List.filled_by(10, _ => 4.0 * rng.float() - 2.0) }
fn tau_of(point: [F64]) -> List<F64> { [point[1].exp()] }

fn eight_schools() -> Model {
  Model {
    name: "eight schools",
    dimensions: 10,
    log_density: non_centered,
    start: spread,
    quantities: tau_of,
  }
}
```

### Other ways to get a wrong answer
- **A hill that no start is near can be left out, so spread the starts widely.** Chains that share one start and take far too small steps can also all meet close to it. In both cases the means are still called unbiased.
- **The warm-up is only an estimate,** from the slowest few pairs. A bound of 0 ± 0 just says that the error is too small for this many pairs to show. So long as the chains reach the whole target, a short warm-up or other poor settings only make a run noisy or slow.
- **Nothing checks the theory's conditions,** which are that long meeting times are rare enough, and that your quantities have a little more than a finite variance.

### Tuning can fail or fall short
- **It may not learn to cross between far hills.** Hills at -30 and 30 didn't tune in 50 million density calls, but did in under 71,000 when given a step size of 60 as the `proposal`.
- **Ordinary starts can be very far out.** A line fitted against Unix time didn't tune from starts in -2 to 2, but did from 0.
- **It learns one covariance for the whole target,** which suits a curved ridge or a funnel poorly. It can't learn a scale outside about 1e-150 to 1e150.
- **A large run can have a pair that's far slower than any that tuning saw,** so still check that the means are `:unbiased`.

### A precision can be missed
- **Heavy tails miss often,** even when the cap has room. A lognormal missed in 48 runs of 300, and Student's t with 3 degrees of freedom in 77 of 200. For x² of a normal, 2 or 3 runs in 100 missed.
- **A very rare event gets only 100 pairs,** which will probably give 0 ± 0 and miss. Choose the number of pairs yourself for one.

## Choosing settings
`Tuning.run` learns a proposal, which says how far a chain tries to step. It then runs a *trial* of at least 200 pairs from your starts, and tries longer lags until one is at least the warm-up that it finds. You can give it a `tolerance` for that warm-up, in place of 0.01, and a `proposal` of your own, which it keeps. A run may use the same seed.

| Setting | What it is | What tuning chooses |
|-|-|-|
| `proposal` | A normal step, as `:step_size(2.0)`, `:step_sizes([0.5, 3.0])` or `:covariance([[2.0, 1.0], [1.0, 1.0]])`. A step size is a standard deviation | A covariance |
| `warm_up` | The leader's steps before its first sample | What the trial needed |
| `lag` | The leader's head start | The warm-up, but at least 1 |
| `samples` | How many of the leader's points in a row are averaged | Ten times the lag |

A tuning's `step_limit` leaves room for the samples, and is at least ten times the trial's slowest meeting time. It also has that trial's `trial_lag`, `meeting_times` and `share_accepted`, and its own total of `density_calls`.

The `budget` is the most density calls that tuning may make. A normal target typically takes up to 40,000 in one or two dimensions, 500,000 in 20 and 5 million in 100. If it runs out, tuning fails with `OutOfBudget`, which has a `shortfall`:

| Shortfall | If a larger budget doesn't help |
|-|-|
| `:still_learning` | The density may have no finite total, or an extreme scale |
| `:unmet_pairs(count)` | The starts may be far out or on separate hills, or the tolerance may need too many pairs |
| `:no_long_enough_lag` | Your own steps may be far too small, or the tolerance may need too many pairs |

To choose by hand, write `Settings { proposal: :step_size(2.0), lag: 50, warm_up: 10, samples: 200 }`. Run a small batch whose lag is at least its `warm_up_needed(0.01)`, follow the table of settings, and then use a new seed. A covariance is refused as singular unless every eigenvalue of its correlation matrix is above 1e-13, so estimate one from more points than dimensions.

## Asking for a precision
`Precision.run` takes `figures`, which has the standard error that you want for each quantity, and a `cap` of at least 500 on the pairs to run. It chooses a number of pairs from a separate *pilot* run, which counts toward the cap, and then runs its `batch` once.

`is_reached` says whether every pair met and each standard error is within its figure. Pairs that all agree can't tell a constant from a rare event, so they reach no finite figure. Use `F64.infinity()` for a constant, or a quantity that you don't care about.

**If it misses, keep the batch.** Trying other seeds or adding pairs only after a miss would bias the means. If a miss would matter, ask for smaller figures from the start.

## Using several machines
Tune once, and send `json.encode(tuning)` to each machine, which reads it with `json.decode<Tuning>`. Give each its own plain seed, such as 1, 2 or 3, and have it send back `json.encode(batch)`. Collect those with `batch.merge(json.decode<Batch>(sent))`, which fails if the models' names or the settings differ, or if a pair would be counted twice. Wait for every machine, since the quickest are those whose pairs met early.

Reading JSON checks that it makes sense, but not that its pairs really came from your model. So don't edit it, or take it from a machine that you don't trust.

## What's proved
The proofs are about bookkeeping, and hold for any model. They don't show that a call succeeds, that a pair ever meets or that a precision is reached.
- **Chains.** The leader always lands where an uncoupled chain would with the same random numbers. Two chains meet at the first step that leaves them equal, with no coordinate still at the follower's starting value, and they then stay exactly equal.
- **Runs.** A run has as many pairs as you asked for, and pair i runs with your settings and `random.stream(seed, i)`. A pair is reported as met just if its chains met. It's never started again, never passes the step limit, and is only given up at that limit.
- **Results.** Means are called unbiased, and there's a warm-up bound, exactly when every pair met. Each mean takes one value from every pair, and the bound averages `max(0, ceil((meeting time - lag - steps) / lag))` over them all. At the warm-up that's said to be needed, the bound is within the tolerance or every pair has met, and one step earlier it isn't within it.
- **Merges.** A merge keeps every pair of both batches, or else changes nothing. It refuses seeds that would run some of the same pairs.
- **Tuning.** The warm-up is what `warm_up_needed` would give for a trial, and that trial's bound is then within the tolerance. The lag, the samples and the step limit are as described above, and your own proposal is kept. The trial was given the settings' proposal, has a meeting time for every pair, and has a lag of at least the warm-up. Tuning is given a seed that shares no random numbers with yours, and no chain tries more points than its share of the budget allows.
- **Precision.** The pilot and the batch together never have more pairs than the cap, and share no random numbers. The batch has at least 100 pairs, and is the one that `Batch.run` gives for your seed. The precision is said to be reached exactly when every pair met, each standard error is within its figure, and the pairs don't all agree on a quantity whose figure is finite.

Stet doesn't carry a package's proofs over to your program. To have a rule proved of the code that you ship, claim it on a function of your own, and run `stet prove`. For example, add these to the first program:

```stet
fn step(edit chains: meet.Chains) {
  claim if (old chains).meeting_time() is not none {
    identical(chains.leader_point(), chains.follower_point())
  }

  chains.step()
}

fn run(model: Model, settings: meet.Settings) -> Batch {
  claim if succeeds { result.pairs.size == 1000 }
  claim if succeeds and result.means() is :unbiased(_) {
    every pair in result.pairs { pair.outcome is :met(time, _) and time <= 100_000 }
  }

  Batch.run(model, settings, seed: 1, pairs: 1000, step_limit: 100_000)
}
```

## What's only tested
Everything about probability and floating-point arithmetic is only tested, on the package's own targets. That includes some things that the proofs rest on.
- Each chain takes Metropolis steps with your proposal and has an uncoupled chain's law, and the two meet as often as any coupling could make them. Equal chains that don't yet count as met stay equal too.
- A pair averages the right points and adds the right correction, so the means are unbiased. Their standard errors cover the truth about as often as they should.
- The warm-up bound never rises, and doesn't understate the error that's left, apart from sampling noise.
- A run's streams differ, and `random.stream` follows the formula in [seeds.stet](estimates/seeds.stet), which is how the proofs tell whether two seeds share random numbers.
- Tuning learns a good proposal, reports the times when its pairs really met, and draws only from its own seed. Its density calls add up to what it reports, within the budget, and a large trial holds only a few thousand pairs of chains at a time.
- A pilot chooses a good number of pairs, and no pair is run and then dropped to get around the cap.
- Each call checks the proposal and the model's answers, refuses a singular covariance, and fails soon after a bad answer. The number of cores changes no result.
- A batch and a tuning read back exactly from JSON.

[NOTES.md](NOTES.md) has the finer rules, and [AGENTS.md](AGENTS.md) says where the tests are. The methods are from Jacob, O'Leary and Atchadé (2020), Biswas, Jacob and Vanetti (2019), Wang, O'Leary and Jacob (2021), and Stein (1945). The source cites each where it's used.
