test pairs_needed {
  F64.infinity() => 200
  0.01           => 200
  0.005          => 200
  0.00499        => 201
  0.001          => 1000
  0.0003         => 3334
  1e-18          => none
  5e-324         => none
}

test "a tolerance of 1/n needs just n pairs, however it rounds" {
  for pairs in 200..20_000 {
    tolerance = 1.0 / F64(pairs)
    expect pairs_needed(tolerance) == pairs
    expect pairs_needed(F64.from_bits(tolerance.bits() - 1)) == pairs + 1
  }
}
