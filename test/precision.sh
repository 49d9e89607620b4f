#!/bin/sh
# Counts the starts that a built program draws from outside, where no pilot can hide any, and checks
# that the number of cores changes nothing.
. test/caller.sh

cat > src/main.stet <<'END'
import json
import local/meet { Model, Precision, Tuning }
import random { Rng }

fn log_density(point: [F64]) -> F64 { -point[0].powi(2) / 2.0 }
fn start(edit rng: Rng) -> List<F64> { [15.0 + 10.0 * rng.float()] }

fn counted_start(edit rng: Rng) -> List<F64> {
  trace("drawn")
  start(edit rng)
}

// Prints whether the precision was reached and the number of pairs, and then the batch.
fn main() {
  [seed, figure, cap] = Env.args() else panic("it takes three numbers")
  model = Model { name: "normal", dimensions: 1, log_density, start }
  tuning = Tuning.run(model, seed.to_int() else panic("not a seed"), 5_000_000)
  precision = Precision.run(
    Model { ..model, start: counted_start },
    tuning.settings,
    seed.to_int() else panic("not a seed"),
    [if figure == "NaN" { 0.0 / 0.0 } else { figure.to_float() else panic("not a figure") }],
    cap.to_int() else panic("not a cap"),
    tuning.step_limit,
  )

  Console.print("{precision.is_reached} {precision.batch.pairs.size}")
  Console.print(json.encode(precision.batch))
}
END
stet build src/main.stet -o run

# Takes a seed, a figure, a cap, whether it should be reached and the most pairs to run in all.
check() {
  for cores in 1 4; do
    STET_CORES=$cores ./run "$1" "$2" "$3" > "result$cores" 2> starts
    starts=$(grep -c drawn starts)
    read -r is_reached pairs < "result$cores"
    echo "seed $1, figure $2, cap $3, $cores cores: $starts starts, for a batch of $pairs"
    test "$is_reached" = "$4"
    test "$starts" -gt $((2 * pairs))
    test "$starts" -le $((2 * $5))
  done

  cmp result1 result4
}

for seed in 1 2 3 4 5; do check $seed 0.00001 2000 false 2000; done
check 1 0.00001 500 false 500
check 1 0.00001 100000 false 100000
check 1 1 500 true 300

# This takes about 2,500 pairs.
check 1 0.002 3500 true 3500
check 1 0.002 9223372036854775807 true 6000

# Takes a figure, a cap and a part of the panic, which has to come before any start is drawn.
check_mistake() {
  if ./run 1 "$1" "$2" 2> starts; then exit 1; fi
  grep -q "stopped: $3" starts
  if grep -q drawn starts; then exit 1; fi
}

for figure in 0 -1 NaN; do check_mistake $figure 100000 ".*each figure has to be positive"; done
for cap in 499 -1; do check_mistake 1 $cap Requires; done
