// Different seeds can run the same pairs.
//
// `random.stream(seed, i)` is `random.new(seed + 4 * i * golden)`, modulo 2^64. Seeds that are
// small or random are almost never that far apart. But multiplying a machine's number by that same
// constant is a common way to make a seed, and machines whose numbers differ by four then run
// nearly all the same pairs.

import ../sampler/model { Count }

const golden: u64 = 0x9e37_79b9_7f4a_7c15  // SplitMix64's increment.

// Multiplying by this divides by `golden`, modulo 2^64.
const inverse_of_golden: u64 = 0xf1de_83e1_9937_733d

// Whether runs with these seeds and these numbers of pairs have a generator in common.
pub fn share_pairs(first: Int, first_pairs: Count, second: Int, second_pairs: Count) -> Bool {
  // None is missed. That `random.stream` works as is said above is only tested.
  claim every i in 0..first_pairs {
    every j in 0..second_pairs {
      if stream_seed(first, i) == stream_seed(second, j) { result }
    }
  }

  prove every i in 0..first_pairs {
    every j in 0..second_pairs {
      if stream_seed(first, i) == stream_seed(second, j) {
        if i <= j {
          increments(first, second) == 4 * (j - i)
        } else {
          increments(second, first) == 4 * (i - j)
        }
      }
    }
  } by {
    increments_are_found(first, i, second, j)
    increments_are_found(second, j, first, i)  // Either seed may be the one that's ahead.
  }

  starts_within(first, second, second_pairs) or starts_within(second, first, first_pairs)
}

// Any number would do that nobody's seeds are likely to differ by. This is "tuning!!" in ASCII.
const tuning_offset: u64 = 0x7475_6e69_6e67_2121

// The seed whose streams tuning draws from, so that the caller's own is left for their runs.
pub fn tuning_seed(seed: Int) -> Int {
  // No run with the same seed has a generator of tuning's, however many either uses.
  claim every pairs: Count {
    every streams: Count { not share_pairs(seed, pairs, result, streams) }
  }

  Int.wrap(u64.wrap(seed) +% tuning_offset)
}

// This is "piloting" in ASCII. A seed's streams are a multiple of four apart, so what matters is
// that its remainder by four is neither 0 nor that of tuning's offset.
const pilot_offset: u64 = 0x7069_6c6f_7469_6e67

// The seed for one round of the pilot that chooses how many pairs to run with the caller's own.
pub fn pilot_seed(seed: Int, round: Size) -> Int {
  // Neither a run nor a tuning with the same seed has a generator of the pilot's.
  claim every pairs: Count {
    every streams: Count {
      not share_pairs(seed, pairs, result, streams)
        and not share_pairs(tuning_seed(seed), pairs, result, streams)
    }
  }

  pilot = Int.wrap(u64.wrap(seed) +% pilot_offset +% 4 * u64(round))
  proof remainders_keep_apart(seed, pilot)
  proof remainders_keep_apart(tuning_seed(seed), pilot)
  pilot
}

// Whether this seed's first pair is one of the other's.
fn starts_within(seed: Int, other: Int, other_pairs: Count) -> Bool {
  count = increments(seed, other)
  count % 4 == 0 and count / 4 < other_pairs
}

// How many times `golden` has to be added to `from` to reach `to`.
fn increments(to: Int, from: Int) -> u64 { (u64.wrap(to) -% u64.wrap(from)) *% inverse_of_golden }

spec fn stream_seed(seed: Int, index: Int) -> Int { (seed + 4 * index * golden).floor_mod(1 << 64) }

proof fn remainders_keep_apart(first: Int, second: Int) {
  require Int.min_value() <= first <= Int.max_value(), Int.min_value() <= second <= Int.max_value()
  require u64.wrap(first) % 4 != u64.wrap(second) % 4
  claim increments(first, second) % 4 != 0 and increments(second, first) % 4 != 0

  inverse_keeps_remainder(u64.wrap(first) -% u64.wrap(second))
  inverse_keeps_remainder(u64.wrap(second) -% u64.wrap(first))
}

proof fn inverse_keeps_remainder(gap: u64) { claim (gap *% inverse_of_golden) % 4 == gap % 4 }

proof fn increments_are_found(to: Int, i: Size, from: Int, j: Size) {
  require Int.min_value() <= to <= Int.max_value(), Int.min_value() <= from <= Int.max_value()
  claim if i <= j and stream_seed(to, i) == stream_seed(from, j) {
    increments(to, from) == 4 * (j - i)
  }

  if i <= j and stream_seed(to, i) == stream_seed(from, j) {
    gap = u64.wrap(to) -% u64.wrap(from)
    laps = (gap - 4 * (j - i) * golden) / (1 << 64)
    inverse_divides(gap, u64(4 * (j - i)), laps)
  }
}

proof fn inverse_divides(gap: u64, count: u64, laps: Int) {
  require gap == count * golden + laps * (1 << 64)
  claim gap *% inverse_of_golden == count

  carried = count * (golden * inverse_of_golden / (1 << 64)) + laps * inverse_of_golden

  // The constants' product is 1 plus a multiple of 2^64, and wrapping drops every such multiple.
  prove gap * inverse_of_golden == count + carried * (1 << 64)
  prove gap * inverse_of_golden / (1 << 64) == carried
  prove gap *% inverse_of_golden == gap * inverse_of_golden % (1 << 64)
}
