# Reviews

## 2027-01-09, at 461625d
I found one bug, which costs time. I found no wrong answer outside the gaps that README.md names.

### What I tried
All of it went through built callers that aren't committed, on four cores.
- Tuning and then a precision, on about 30 targets with known means: bounded, skewed, heavy-tailed, curved and two-hilled ones, fixed and distant starts, and scales from 1e-149 to 1e149. Some had up to 1,000 seeds.
- Caps of 500, around 8,000 and the largest Int, figures from 5e-324 to infinity, and models with no quantities and with 2,000.
- JSON with extreme seeds, -0, subnormal numbers and an odd name, cut short at every byte, and sent twice. A batch of 3 million pairs read back and merged, and so did 50,000 batches of one pair.
- A rare NaN in a run, a tuning and a precision, which each gave the same failure on one core as on four.

### Bug: a run that has already failed goes on for minutes before it says so
**Input.** A coin's chance of heads, from 5,000 tosses. The density forgets to return `-F64.infinity()` below 0, and a step seldom goes there: a run of 500 pairs succeeds, in 3.5 s.

```stet
import local/meet { Batch, Model, Settings }
import random { Rng }

fn log_density(point: [F64], tosses: [Bool]) -> F64 {
  tosses.sum(is_head => if is_head { point[0].ln() } else { (1.0 - point[0]).ln() })
}

fn start(edit rng: Rng) -> List<F64> { [0.015 + 0.01 * rng.float()] }

fn main() {
  tosses = List.filled_by(5000, i => i % 50 == 0)
  model = Model { name: "coin", dimensions: 1, log_density: log_density(_, tosses), start }
  settings = Settings { proposal: :step_size(0.004), lag: 100, warm_up: 100, samples: 1000 }
  _ = Batch.run(model, settings, seed: 1, pairs: 40_000, step_limit: 10_000)
}
```

**Right answer.** It fails with "the log density is NaN or positive infinity at [-0.000856538987634322]" in about 6 s. That's what the same call does with 1,000 pairs. The bad pair is among those, and one bad answer fails the whole batch, so no later pair can change the result.

**What it did.** It gave that same failure after 201 s (800 s of CPU). The wait grows with the number of pairs. `Precision.run` does it too when its pilot misses the NaN: with a cap of a million and a cheap density, it failed after 16 s, where a good run of a million pairs took 19 s.

### Gaps for the owner to decide
README.md or NOTES.md names each of these, so I don't count them as bugs. But each could hurt a user, and the first three give a wrong mean that's called unbiased, with the precision reached. Unless it says otherwise, the settings are tuned, and the cap is 100,000.
1. **A rare event is "0 ± 0, reached".** The chance that a standard normal is above 4 is 0.000032. With starts from -2 to 2 and a figure of 0.000003, seeds 1 to 4 each ran 100 pairs and gave 0 ± 0. Should a standard error of 0 count as reached?
2. **A hill that no start is near is left out.** Unit normals at 20 and -20, with weights of 0.3 and 0.7, have a mean of -8. With starts from 15 to 25, seed 1 and a figure of 0.01, it gave 20.005 ± 0.008.
3. **Chains that barely move look exact.** A standard normal, with every start at 3, a step size of 1e-6, a lag of 1, no warm-up, 10 samples, a step limit of a million, seed 1 and a figure of 0.01, gave 2.9993 ± 0.0008 for a mean of 0.
4. **Only the name keeps two models apart.** Batches of a normal and of an exponential, with the same name and settings, merged to a mean of 0.54 ± 0.03, which is right for neither.
5. **Heavy tails miss far more often than README.md's "2 or 3 runs in 100", and can overshoot.** With a figure of 0.01, a standard lognormal (starts from 0.1 to 1.9) missed on 48 of 300 seeds, and Student's t with 3 degrees of freedom (starts from 1 to 5) on 77 of 200. The lognormal's seed 44 ran 96,800 pairs, 25 times what its batch needed.
6. **Tuning can give up with most of its budget left.** Neal's funnel in two dimensions, with starts from -2 to 2, typically takes 100,000 calls. With a budget of a million, seed 282 (the only one of 300) "ran out" after 106,542. With 2 million, it found a warm-up of just 160.

### What's called proved
In a scratch copy, each of these slips left all 83 claims proved. README.md now says that those jobs are only tested.
- Chains ignore the caller's proposal, and use a step size of 1.
- A pair averages its warm-up too, or leaves the weights out of its correction.
- A standard error is divided by the number of pairs once too often.
- A trial reports `lag + 1` as every meeting time.
- A batch runs an extra pair and drops it, which would pass the cap.
- Each point costs two density calls, which would pass the budget.

## 2027-01-09, a second review, at ffc1d33
I found two more bugs. The first review's bug and gaps are still open, since no code has changed.

### What I tried
I looked where the first review didn't, through built callers that aren't committed, on four cores with 24 GB.
- Tuning in up to 100 dimensions: cubes, a simplex, starts in a corner, rings, heavy tails, scales from 1e-6 to 1e6 in one target, and a line fitted to raw timestamps.
- Tolerances from 5e-324 to 1e300, with the memory that they take. Every budget from 1 to 50,000 on one normal: none reported more calls than its budget, and none failed where a smaller one had succeeded.
- Covariance proposals that are singular.
- 5,120 pairs, met and unmet, against estimates worked out from `Chains` that were copied at each step, over 256 mixes of lag, warm-up, samples and step limit. All agreed.
- A batch's JSON rewritten by Python, with keys sorted, added or repeated, and with values out of range. A batch merged with itself, a density that runs a batch of its own, and `stet release` of a caller.

### Bug 1: a singular covariance is often accepted, and can give a wrong mean that's called unbiased
**Input.** A standard normal in two dimensions, and a proposal whose determinant is exactly 0.

```stet
import local/meet { Batch, Model, Settings }
import math
import random { Rng }

fn log_density(point: [F64]) -> F64 { -math.dot(point, point) / 2.0 }
fn start(edit _rng: Rng) -> List<F64> { [3.0, -3.0] }

fn main() {
  model = Model { name: "normal", dimensions: 2, log_density, start }
  settings = Settings {
    proposal: :covariance([[2.0, 2.0], [2.0, 2.0]]),
    lag: 50,
    warm_up: 10,
    samples: 200,
  }

  batch = Batch.run(model, settings, seed: 1, pairs: 100, step_limit: 1_000_000)
  if batch.means() is :unbiased(means) {
    for mean in means { Console.print("{mean.mean} ± {mean.standard_error}") }
  }
}
```

**Right answer.** It fails with "the covariance matrix has to be finite and positive definite", as it does with 1.0 in place of each 2.0. Such steps stay on a line, so no chain can cover the target, and README.md says that the proposal is checked.

**What it did.** It gave 2.972 ± 0.023 and -3.028 ± 0.023, called unbiased, for means of 0. That takes a shared start, which README.md warns about. With starts from -2 to 2, it ran all 100 pairs to the limit and called them unmet, for which README.md's advice is to raise the limit.

It isn't one odd matrix. `[[v, v], [v, v]]` was accepted for 25 of the whole numbers from 1 to 100. So were 392 of 1,000 sample covariances of three points in three dimensions, which are all singular apart from rounding. `Tuning.run` and `json.decode<Batch>` accept the matrix above too.

### Bug 2: with a small tolerance, tuning takes many gigabytes for a trial that it can't pay for
**Input.** A standard normal in 100 dimensions, with starts from -2 to 2, and `Tuning.run(model, seed: 1, budget: 10_000_000, tolerance: 0.000001)`.

**Right answer.** It fails with `OutOfBudget`, in seconds and with little memory. README.md says that it fails that way when the tolerance needs too many pairs, and NOTES.md that it doesn't begin work that it can't pay for. What's left after learning is about 6 calls for each pair, and these pairs take thousands of steps to meet.

**What it did.** It had taken 15 GB after 7.5 s, when I killed it to spare the machine. The other rows suggest that it needs 50 GB, so it would crash in place of failing, though I didn't let it get that far.

| Tolerance | Peak memory | How it ended |
|-|-|-|
| 0.01 | 52 MB | Tuned, in 5.2 million calls |
| 0.0001 | 505 MB | Out of budget, with 9,074 pairs unmet |
| 0.00001 | 5 GB | Out of budget, with all 100,000 pairs unmet |
| 0.000005 | 10 GB | Out of budget, with all 200,000 pairs unmet |
| 0.000001 | Over 15 GB | I killed it |
| 0.0000001 | 51 MB | Out of budget, in 1 s |

In 20 dimensions, a tolerance of 0.000001 and a budget of 5 million took 3.5 GB to fail.

### More gaps for the owner to decide
README.md names each of these in general terms, so I don't count them as bugs. The first two are wrong answers with tuned settings and widely spread starts, which is all that README.md asks of a user.
1. **Eight schools, in its textbook (centered) form, gives a wrong mean with the precision reached.** It's the tests' model, with the schools' own effects as coordinates, and starts from -2 to 2. By numerical integration, tau's mean is 3.598. I used seeds 1 to 20, a budget of 100 million, a figure of 0.1 for tau and a cap of 1,000.
   - Eight runs reached the precision, and all gave 3.84 to 3.98. Seed 18 gave 3.950 ± 0.030, which is 12 standard errors off. Four more missed, and eight tunings failed, three of them with over 90% of the budget left.
   - The warm-up is too short as well. The chance that log tau is below -1 is 0.075, but after seed 2's warm-up of 8,883 steps, none of 2,000 ordinary chains was there. The tolerance was 0.01.
   - README.md only says that the proposal suits a funnel poorly, and that poor settings add no bias. Should it warn that a funnel can be confidently wrong?
2. **A narrow hill is left out even with starts all around it.** Take an equal mix of two normals at 0 in 10 dimensions, with standard deviations of 1 and 0.1, so that x² has a mean of 0.505. With starts from -2 to 2 and 1,000 pairs, seeds 1 to 6 all gave 0.99 to 1.00 ± 0.006, called unbiased.
3. **Tuning fails on two hills that a chain can easily cross between.** With unit normals at -30 and 30, in one dimension, and starts from -30 to 30, seeds 1 to 3 each spent 50 million calls and had unmet pairs. With a step size of 60 as my own proposal, each tuned in under 71,000. README.md blames the hills, and doesn't suggest that.
4. **Ordinary starts can be "very far out".** A straight line through 100 daily readings, against Unix time, failed to tune in 100 million calls with starts from -2 to 2. With every start at 0, it took 286,000.
