# Notes

## Rules that must always hold
1. Each chain, looked at alone, behaves just as an uncoupled chain would.
2. In each step, my two chains land on the same state as often as any coupling could make them.
3. Once two chains have met, they stay exactly equal.
4. Where my chains started doesn't bias the corrected estimate.
5. A pair that reaches the step limit is reported as unmet, and no result that includes it is called unbiased.
6. When I combine work from several machines, no pair is lost or counted twice.
7. The warm-up bound doesn't understate the error that's left, apart from sampling noise.
8. Tuning never biases a run: no chain whose results I average adapts as it goes, or reuses the tuning's random numbers.
9. Tuning never calls my density more often than the budget allows, even when it fails.
10. I never get settings from a trial that had an unmet pair, or a lag shorter than the warm-up that it found.
11. A run to a precision never runs more pairs than my cap, counting those that it only uses to choose.
12. It says that the precision was reached just when the batch that I get shows that it was, and pairs that all agree don't show it.
13. Asking for a precision doesn't bias a mean: the batch's own pairs have no say in how many it has.
14. No chain ever runs on a covariance that's singular, exactly or apart from rounding.

## Other rules
These are the ones that neither SPEC.md nor README.md gives.

### Any call
- The same inputs give the same batch, tuning or precision, or the same failure, on any number of cores.
- A lag, a number of samples, pairs or dimensions, a step limit or a budget below 1 is the caller's mistake, and panics. So does a negative number of steps, a tolerance or a figure that isn't positive (which includes NaN), or a cap below 500.
- A bad answer from the model fails the whole run, tuning or run to a precision, and no pair is skipped. That's a NaN, a log density of positive infinity, a point or a quantity that isn't finite, a list of the wrong size, or a start where the density is zero. The quantities are checked at each leader's start, even if it's never sampled, and in a trial also where each pair meets.
- A singular covariance fails with `:not_positive_definite`. A covariance may be asymmetric by up to 1e-6 in a correlation, and its lower triangle is used.

### Runs
- With the same seed, a smaller run has the first pairs of a larger one, and a higher step limit changes only those that were unmet.
- In each step, no other coupling would make the two proposals more likely to coincide, either.
- The step limit counts the leader's steps, including the lag, and a pair may meet on the last one. A limit that leaves no room for the lag or the samples is refused before anything runs.
- A sampler that never moves, even in just one coordinate, ends as unmet. So a tiny step size can't be used to hold a coordinate fixed.
- An unmet pair counts in the biased means, and in a pilot, with as much of its correction as it had reached. A pilot doesn't report it.
- A run fails with the bad answer of its earliest bad pair. It runs 256 pairs, and then doubles them in each round, so it goes no further than 256 pairs or twice as far as the bad one. Each round waits for its slowest pair, so a few very slow pairs may lengthen a run.
- Pairs that differ only in their number of quantities are found at the end of a run, so any other bad answer is reported in their place, even from a later pair.

### Results and merges
- One pair's standard error is infinite, and the warm-up bound can be above 1.
- Only the name and the number of quantities tell two models apart.
- Two different seeds can run some of the same pairs, as multiples of `0x9e3779b97f4a7c15` do. A merge supposes that each seed of a merged batch ran as many pairs as that whole batch has. So it may also refuse two seeds that only come close to that.
- The order of merges doesn't change a mean or a bound, even in its last digit.

### Saved JSON
- A batch is refused if it has no seeds or no pairs, a seed twice, more seeds than pairs, a meeting at or before the lag, estimates of different sizes, a number that isn't finite or a proposal that no chain could use. No run or merge makes such a batch. It isn't checked for seeds that run the same pairs.
- A tuning is refused if its proposal couldn't be used, it has fewer than 200 meeting times or one at or before its trial's lag, that lag is below its warm-up, or its lag, samples or step limit break README.md's rules. It doesn't record its model, and its warm-up isn't worked out again.

### Tuning
- A proposal of my own is checked as for a run, whatever the budget.
- A trial has 200 pairs, or the fewest that the tolerance needs if that's more.
- The tuned step limit is the least that leaves room for the samples and is ten times the slowest meeting time or more.
- The share accepted counts each trial leader's proposals from its start until its pair met.
- Tuning doesn't begin work that it can't pay for, so it may run out of budget with calls to spare. If the budget is short, it tries a shorter lag than it otherwise would, so the settings can depend on the budget.
- A trial runs 4,096 pairs at a time, and starts no more until those have all met. So a short budget can leave later pairs unstarted, and a bad answer that only they would get isn't found.
  - If it runs out while a started pair hasn't met, the shortfall is `:unmet_pairs`, and the unstarted ones count as unmet too.
  - If no started pair is unmet, but it can't pay for the starts of all the rest, the shortfall is `:no_long_enough_lag`. That includes having started no pair at all, or having too little left to try a longer lag.

### Asking for a precision
- The pilot shares no random numbers with the tuning for that seed.
- The pilot has 200 pairs. It doubles while it's under an eighth of the batch that it calls for, but never to more than a twentieth of the cap.
- The batch has as many pairs as the pilot says that the hardest figure needs, times 1.25 + 12 / sqrt(the pilot's pairs). If the cap doesn't leave that many, it has all that are left.
- A list of figures of the wrong size fails with `WrongNumberOfFigures`, which says how many quantities the model has. That's found after the pilot's first 200 pairs, so whatever fails those is reported first.
