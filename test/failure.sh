#!/bin/sh
# Checks that a built program is soon told of a rare NaN, however many pairs follow it, and that the
# number of cores doesn't change which one.
. test/caller.sh

cat > src/main.stet <<'END'
import local/meet { Batch, Model, Settings }
import random { Rng }

// 100 heads in 5,000 tosses. It forgets to return -F64.infinity() below 0.
fn log_density(point: [F64]) -> F64 { 100.0 * point[0].ln() + 4900.0 * (1.0 - point[0]).ln() }
fn start(edit rng: Rng) -> List<F64> { [0.015 + 0.01 * rng.float()] }

fn main() {
  [pairs] = Env.args() else panic("it takes a number of pairs")
  model = Model { name: "coin", dimensions: 1, log_density, start }
  settings = Settings { proposal: :step_size(0.004), lag: 100, warm_up: 100, samples: 1000 }
  _ = Batch.run(model, settings, 1, pairs.to_int() else panic("not a number"), 10_000)
}
END
stet build src/main.stet -o run

for pairs in 1000 40000 1000000000000; do
  for cores in 1 4; do
    if STET_CORES=$cores timeout 60 ./run $pairs 2> failure; then exit 1; fi
    grep -F "NaN or positive infinity at [-0.000856538987634322]" failure
  done
done
