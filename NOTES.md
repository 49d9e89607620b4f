# Notes

## Open questions
- **May a run with a few very slow pairs take longer, so that a failure is reported early?** It does today. A parallel loop can't be stopped from inside, so a run goes in rounds, and each waits for its slowest pair. Slow pairs in different rounds then don't overlap. With 3 of 4,000 pairs stuck until a step limit of 10 million, a run takes 5 s on four cores, where one loop took 2 s. Runs of up to 256 pairs, of similar pairs or of many slow ones aren't affected.
- **Should pairs that disagree on the number of quantities stop a run early?** If each is consistent by itself, they don't today. Any other bad answer is reported in their place, even from a later pair, so stopping would change the failure.

## Rules that must always hold
1. Each chain, looked at alone, behaves just as an uncoupled chain would.
2. In each step, my two chains land on the same state as often as any coupling could make them.
3. Once two chains have met, they stay exactly equal.
4. Where my chains started doesn't bias the corrected estimate.
5. A pair that reaches the step limit is reported as unmet, and no result that includes it is called unbiased.
6. When I combine work from several machines, no pair is lost or counted twice.
7. The warm-up bound doesn't understate the error that's left, apart from sampling noise.
8. Tuning never biases a run: no chain whose results I average adapts as it goes, or reuses the tuning's random numbers.
9. Tuning never calls my density more often than the budget allows, even when it fails.
10. I never get settings from a trial that had an unmet pair, or a lag shorter than the warm-up that it found.
11. A run to a precision never runs more pairs than my cap, counting those that it only uses to choose.
12. It says that the precision was reached just when the batch that I get shows that it was, and pairs that all agree don't show it.
13. Asking for a precision doesn't bias a mean: the batch's own pairs have no say in how many it has.
14. No chain ever runs on a covariance that's singular, exactly or apart from rounding.

## Other rules
- The only sampler is random-walk Metropolis on real vectors, with normal steps.
- "As often as possible" covers both the proposals and the chains: in each step, no other coupling makes either more likely to coincide.
- A batch is called unbiased if every pair met, even if its chains barely moved.
- A batch doesn't record how many pairs each seed ran, or its model's dimensions. So JSON isn't checked for overlapping seeds, and only the name and the number of quantities tell two models apart.
- The step limit counts the leader's steps, including the lag. A pair that meets on the last step that's allowed has met.
- A step limit that leaves no room for the lag or the samples is refused before anything runs.
- Two equal chains haven't met while any coordinate is at the follower's starting value. So a sampler that never moves, even in just one coordinate, ends as unmet, and not as a perfect one. A tiny step size can't be used to hold a coordinate fixed.
- An unmet pair stays in the biased means, with as much of its correction as it had reached.
- A bad answer from the model fails the whole batch, and no pair is skipped. That's a NaN, a log density of positive infinity, a point or a quantity that isn't finite, a list of the wrong size, or a start where the density is zero. The quantities have to be finite at the leader's start too, even if it's never sampled.
- A run fails with the bad answer of its earliest bad pair, on any number of cores. It runs 256 pairs, and then doubles them in each round, so it goes no further than 256 pairs or twice as far as the bad one.
- A lag, a number of samples, pairs or dimensions, a step limit or a budget below 1 is the caller's mistake, and panics. So does a negative number of steps, a tolerance or a wanted standard error that isn't positive (which includes NaN), or a cap below 500.
- One pair's standard error is infinite.
- The warm-up bound isn't capped at 1.
- A covariance matrix may be asymmetric by up to 1e-6 in a correlation, and its lower triangle is used.
- Besides what README.md lists, a batch that's read from JSON is refused if it has no seeds, no pairs, or estimates of different sizes.
- When a merge looks for seeds that run the same pairs, it supposes that each seed of a merged batch ran as many pairs as that whole batch has. So it may refuse two seeds that only come close to overlapping.
- The order of merges doesn't change a mean or a bound, even in its last digit.
- Tuning's trial pairs start from the model's own starts, with a proposal that no longer changes. A proposal of my own is checked as for a run, whatever the budget, and is kept exactly.
- A trial has 200 pairs, or the fewest that the tolerance needs if that's more.
- A trial runs 4,096 pairs at a time, and starts no more until those have all met. So a budget that runs out can leave later pairs unstarted. They count as unmet, and a bad answer that only they would get isn't found.
- Tuned settings have the warm-up that the trial found, that as their lag (but at least 1), and ten times the lag as their samples. The step limit is the least that leaves room for the samples and is ten times the slowest meeting time or more.
- The share accepted counts each trial leader's proposals from its start until its pair met.
- Tuning doesn't begin work that it can't pay for, so it may run out of budget with calls to spare. The failure says whether it was still learning, had unmet trial pairs, or had no trial yet with a long enough lag. The last includes having had no trial at all.
- If the budget is short, tuning tries a shorter lag than it otherwise would, so the settings can depend on the budget.
- Tuning checks the quantities at each trial leader's start and where each pair meets, and a bad one fails it.
- The same inputs give the same tuning on any number of cores, and it reads back exactly from JSON.
- A run to a precision chooses its number of pairs from a pilot, which shares no random numbers with the batch or with the tuning for that seed. A batch that then misses isn't added to, even if the cap has room.
- The pilot has 200 pairs. It doubles while it's under an eighth of the batch that it calls for, but never to more than a twentieth of the cap.
- The batch has as many pairs as the pilot says that the hardest figure needs, times 1.25 + 12 / sqrt(the pilot's pairs). If the cap doesn't leave that many, it has all that are left.
- A bad answer from the model in the pilot fails the run. An unmet pilot pair counts with the estimate that it had reached, and isn't reported.
- A list of figures of the wrong size is found after the pilot's first 200 pairs, so whatever fails those is reported first.
- The same inputs give the same run to a precision on any number of cores.
