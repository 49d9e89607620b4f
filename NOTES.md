# Notes

## Open questions
- SPEC.md doesn't say which samplers "ordinary proposal settings" covers. We take it to mean random-walk Metropolis on real vectors, with normal steps.
- "As often as possible" could be about the proposals or about the chains. We do both: in each step, no other coupling makes either more likely to coincide.

## Rules that must always hold
1. Each chain, looked at alone, behaves just as an uncoupled chain would.
2. In each step, my two chains land on the same state as often as any coupling could make them.
3. Once two chains have met, they stay exactly equal.
4. Where my chains started doesn't bias the corrected estimate.
5. A pair that reaches the step limit is reported as unmet, and no result that includes it is called unbiased.
6. When I combine work from several machines, no pair is lost or counted twice.
7. The warm-up bound doesn't understate the error that's left, apart from sampling noise.
