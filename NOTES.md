# Notes

## Open questions
- SPEC.md doesn't say which samplers "ordinary proposal settings" covers. We take it to mean random-walk Metropolis on real vectors, with normal steps.
- "As often as possible" could be about the proposals or about the chains. We do both: in each step, no other coupling makes either more likely to coincide.
- Should a batch whose chains barely moved be called unbiased? Today it is, if every pair met. With one fixed start at 3, a standard normal target and steps of 1e-6, 100 pairs usually all meet, and give about 2.999 ± 0.001. Only much larger batches see the slow pairs that would correct that. The alternative is to refuse a fixed start, or a batch that has too few pairs for its spread of meeting times, and either would refuse some good runs too.
- Should a batch record how many pairs each seed ran, and its model's dimensions? Today it doesn't, so a merge can refuse seeds that only come close to overlapping, JSON isn't checked for overlapping seeds, and only the name and the number of quantities tell two models apart. Recording them would change the JSON.

## Rules that must always hold
1. Each chain, looked at alone, behaves just as an uncoupled chain would.
2. In each step, my two chains land on the same state as often as any coupling could make them.
3. Once two chains have met, they stay exactly equal.
4. Where my chains started doesn't bias the corrected estimate.
5. A pair that reaches the step limit is reported as unmet, and no result that includes it is called unbiased.
6. When I combine work from several machines, no pair is lost or counted twice.
7. The warm-up bound doesn't understate the error that's left, apart from sampling noise.

## Other rules
- The step limit counts the leader's steps, including the lag. A pair that meets on the last step that's allowed has met.
- A step limit that leaves no room for the lag or the samples is refused before anything runs.
- Two equal chains haven't met while any coordinate is at the follower's starting value. So a sampler that never moves, even in just one coordinate, ends as unmet, and not as a perfect one. A tiny step size can't be used to hold a coordinate fixed.
- An unmet pair stays in the biased means, with as much of its correction as it had reached.
- A bad answer from the model fails the whole batch, and no pair is skipped. That's a NaN, a log density of positive infinity, a point or a quantity that isn't finite, a list of the wrong size, or a start where the density is zero. The quantities have to be finite at the leader's start too, even if it's never sampled.
- A lag, a number of samples, pairs or dimensions, or a step limit below 1 is the caller's mistake, and panics. So does a negative number of steps, or a tolerance that isn't positive.
- One pair's standard error is infinite.
- The warm-up bound isn't capped at 1.
- A covariance matrix may be asymmetric by up to 1e-6 in a correlation, and its lower triangle is used.
- Besides what README.md lists, a batch that's read from JSON is refused if it has no seeds, no pairs, or estimates of different sizes.
- When a merge looks for seeds that run the same pairs, it supposes that each seed of a merged batch ran as many pairs as that whole batch has. So it may refuse two seeds that only come close to overlapping.
- The order of merges doesn't change a mean or a bound, even in its last digit.
