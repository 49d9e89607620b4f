# Reviews

## 2027-01-09, at 461625d
I found one bug, which costs time. I found no wrong answer outside the gaps that README.md names.

### What I tried
All of it went through built callers that aren't committed, on four cores.
- Tuning and then a precision, on about 30 targets with known means: bounded, skewed, heavy-tailed, curved and two-hilled ones, fixed and distant starts, and scales from 1e-149 to 1e149. Some had up to 1,000 seeds.
- Caps of 500, around 8,000 and the largest Int, figures from 5e-324 to infinity, and models with no quantities and with 2,000.
- JSON with extreme seeds, -0, subnormal numbers and an odd name, cut short at every byte, and sent twice. A batch of 3 million pairs read back and merged, and so did 50,000 batches of one pair.
- A rare NaN in a run, a tuning and a precision, which each gave the same failure on one core as on four.

### Bug: a run that has already failed goes on for minutes before it says so
**Input.** A coin's chance of heads, from 5,000 tosses. The density forgets to return `-F64.infinity()` below 0, and a step seldom goes there: a run of 500 pairs succeeds, in 3.5 s.

```stet
import local/meet { Batch, Model, Settings }
import random { Rng }

fn log_density(point: [F64], tosses: [Bool]) -> F64 {
  tosses.sum(is_head => if is_head { point[0].ln() } else { (1.0 - point[0]).ln() })
}

fn start(edit rng: Rng) -> List<F64> { [0.015 + 0.01 * rng.float()] }

fn main() {
  tosses = List.filled_by(5000, i => i % 50 == 0)
  model = Model { name: "coin", dimensions: 1, log_density: log_density(_, tosses), start }
  settings = Settings { proposal: :step_size(0.004), lag: 100, warm_up: 100, samples: 1000 }
  _ = Batch.run(model, settings, seed: 1, pairs: 40_000, step_limit: 10_000)
}
```

**Right answer.** It fails with "the log density is NaN or positive infinity at [-0.000856538987634322]" in about 6 s. That's what the same call does with 1,000 pairs. The bad pair is among those, and one bad answer fails the whole batch, so no later pair can change the result.

**What it did.** It gave that same failure after 201 s (800 s of CPU). The wait grows with the number of pairs. `Precision.run` does it too when its pilot misses the NaN: with a cap of a million and a cheap density, it failed after 16 s, where a good run of a million pairs took 19 s.

### Gaps for the owner to decide
README.md or NOTES.md names each of these, so I don't count them as bugs. But each could hurt a user, and the first three give a wrong mean that's called unbiased, with the precision reached. Unless it says otherwise, the settings are tuned, and the cap is 100,000.
1. **A rare event is "0 ± 0, reached".** The chance that a standard normal is above 4 is 0.000032. With starts from -2 to 2 and a figure of 0.000003, seeds 1 to 4 each ran 100 pairs and gave 0 ± 0. Should a standard error of 0 count as reached?
2. **A hill that no start is near is left out.** Unit normals at 20 and -20, with weights of 0.3 and 0.7, have a mean of -8. With starts from 15 to 25, seed 1 and a figure of 0.01, it gave 20.005 ± 0.008.
3. **Chains that barely move look exact.** A standard normal, with every start at 3, a step size of 1e-6, a lag of 1, no warm-up, 10 samples, a step limit of a million, seed 1 and a figure of 0.01, gave 2.9993 ± 0.0008 for a mean of 0.
4. **Only the name keeps two models apart.** Batches of a normal and of an exponential, with the same name and settings, merged to a mean of 0.54 ± 0.03, which is right for neither.
5. **Heavy tails miss far more often than README.md's "2 or 3 runs in 100", and can overshoot.** With a figure of 0.01, a standard lognormal (starts from 0.1 to 1.9) missed on 48 of 300 seeds, and Student's t with 3 degrees of freedom (starts from 1 to 5) on 77 of 200. The lognormal's seed 44 ran 96,800 pairs, 25 times what its batch needed.
6. **Tuning can give up with most of its budget left.** Neal's funnel in two dimensions, with starts from -2 to 2, typically takes 100,000 calls. With a budget of a million, seed 282 (the only one of 300) "ran out" after 106,542. With 2 million, it found a warm-up of just 160.

### What's called proved
In a scratch copy, each of these slips left all 83 claims proved. README.md now says that those jobs are only tested.
- Chains ignore the caller's proposal, and use a step size of 1.
- A pair averages its warm-up too, or leaves the weights out of its correction.
- A standard error is divided by the number of pairs once too often.
- A trial reports `lag + 1` as every meeting time.
- A batch runs an extra pair and drops it, which would pass the cap.
- Each point costs two density calls, which would pass the budget.
