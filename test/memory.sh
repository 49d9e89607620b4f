#!/bin/sh
# Measures the peak memory of a built program that tunes with more pairs than it can pay for.
. test/caller.sh

cat > src/main.stet <<'END'
import local/meet { Model, OutOfBudget, Tuning }
import math
import random { Rng }
import unix { Process }

fn log_density(point: [F64]) -> F64 { -math.dot(point, point) / 2.0 }

fn start(edit rng: Rng, dimensions: Size) -> List<F64> {
  List.filled_by(dimensions, _ => 4.0 * rng.float() - 2.0)
}

fn tune(dimensions: Size, budget: Int, tolerance: F64) -> Text {
  model = Model { name: "normal", dimensions, log_density, start: start(_, dimensions) }
  tuning = Tuning.run(model, 1, budget, tolerance) catch OutOfBudget(failure) {
    return "{failure}"
  }

  "a warm-up of {tuning.settings.warm_up} in {tuning.density_calls} calls"
}

// Prints its peak memory in megabytes, and then how tuning ended.
fn main() {
  [dimensions, budget, tolerance] = Env.args() else panic("it takes three numbers")
  ending = tune(
    dimensions.to_int() else panic("not a number of dimensions"),
    budget.to_int() else panic("not a budget"),
    tolerance.to_float() else panic("not a tolerance"),
  )

  :ok(_, _, peak) = Process.resource_usage() else panic("the peak memory isn't known")
  Console.print("{peak / 1_000_000} {ending}")
}
END
stet build src/main.stet -o tune

# Takes the dimensions, a budget, a tolerance and a part of how tuning should end.
check() {
  STET_CORES=4 ./tune "$1" "$2" "$3" > ending
  read -r megabytes ending < ending
  echo "$1 dimensions, budget $2, tolerance $3: $megabytes MB, $ending"
  test "$megabytes" -le 200
  echo "$ending" | grep -q "$4"
}

check 100 10000000 0.01 "a warm-up of 3859 in 5241903 calls"
check 20 5000000 0.000001 "out of budget"
check 100 10000000 0.00001 "out of budget"
check 100 10000000 0.000001 "out of budget"

# However a large trial ends, it takes little more than one of 200 pairs does. But a million meeting
# times take 32 MB more, while a warm-up is worked out from them.
for dimensions in 1 3 10 40; do
  for budget in 2500000 8000000; do
    check $dimensions $budget 0.01 "a warm-up"
    usual=$megabytes
    for tolerance in 0.0003 0.00001 0.000001 0.0000001; do
      check $dimensions $budget $tolerance "a warm-up\|out of budget"
      if [ $tolerance = 0.000001 ]; then times=32; else times=0; fi
      test "$megabytes" -le $((usual + 30 + times))
    done
  done
done
