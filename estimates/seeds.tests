import random

type UpTo8 = Int where 1 <= it <= 8

fn after_increments(seed: Int, count: Int) -> Int {
  Int.wrap(u64.wrap(seed) +% u64.wrap(count) *% 0x9e37_79b9_7f4a_7c15)
}

// Two numbers tell one generator from another.
fn first_numbers(seed: Int, index: Int) -> (u64, u64) {
  var rng = random.stream(seed, index)
  (rng.next(), rng.next())
}

test "runs share pairs just if a search of their generators finds one in both" (
  first: Int,
  first_pairs: UpTo8,
  second_pairs: UpTo8,
  unrelated: Int,
) {
  generators = List.filled_by(first_pairs, index => first_numbers(first, index))
  for second in [unrelated] + List.filled_by(81, i => after_increments(first, i - 40)) {
    others = List.filled_by(second_pairs, index => first_numbers(second, index))
    expect share_pairs(first, first_pairs, second, second_pairs)
      == others.any(other => generators.has(other))
  }
}

test "a run that starts at the very end of a long one shares a pair with it" (
  seed: Int,
  last: u32,
) {
  later = after_increments(seed, 4 * Int(last) + 4)
  expect first_numbers(later, 0) == first_numbers(seed, Int(last) + 1)
  expect share_pairs(seed, Int(last) + 2, later, 1)
    and not share_pairs(seed, Int(last) + 1, later, 1)
}

test "seeds that are counted off share nothing, even in runs of a trillion pairs" {
  trillion = 1_000_000_000_000
  for seed in 1..=100_000 { expect not share_pairs(0, trillion, seed, trillion) }
}

test "tuning shares nothing with runs of a billion pairs whose seeds are near its own" (seed: i32) {
  billion = 1_000_000_000
  for step in -1000..=1000 {
    for other in [
      Int(seed) + step,
      after_increments(seed, step),
      Int(seed) ^ (1 << step.floor_mod(63)),
    ] {
      expect not share_pairs(tuning_seed(seed), billion, other, billion)
    }
  }
}

test "a pilot's round shares nothing with its other rounds, its tuning or nearby seeds" (
  seed: i32,
) {
  billion = 1_000_000_000
  round = each(0, 1, 2, 50)
  var others: List<Int> = [tuning_seed(seed)]
  for earlier in 0..round { others.push(pilot_seed(seed, earlier)) }
  for step in -1000..=1000 {
    others.extend([Int(seed) + step, after_increments(seed, step)])
  }

  for other in others {
    expect not share_pairs(pilot_seed(seed, round), billion, other, billion)
  }
}
