#!/bin/sh
# Counts a built program's density calls from outside, where tuning's own count can't hide any, and
# checks that the number of cores changes nothing.
. test/caller.sh

cat > src/main.stet <<'END'
import json
import local/meet { Model, ModelError, OutOfBudget, Tuning }
import random { Rng }

// A standard normal, which is NaN below the edge. It writes a line for each call.
fn log_density(point: [F64], edge: F64) -> F64 {
  trace("called")
  if point[0] < edge { 0.0 / 0.0 } else { -point[0].powi(2) / 2.0 }
}

fn start(edit rng: Rng) -> List<F64> { [15.0 + 10.0 * rng.float()] }

// Prints the number of calls that tuning reports, or "bad", and then how it ended.
fn main() {
  [budget, tolerance, edge] = Env.args().map(arg => arg.to_float() else panic("not a number"))
    else panic("it takes three numbers")

  model = Model { name: "normal", dimensions: 1, log_density: log_density(_, edge), start }
  tuning = Tuning.run(model, 1, budget.to_int() else panic("not a budget"), tolerance) catch e {
    Console.print(match e {
      OutOfBudget(failure) => "{failure.density_calls} {failure}"
      else => "bad {e}"
    })

    return
  }

  Console.print("{tuning.density_calls} {json.encode(tuning)}")
}
END
stet build src/main.stet -o tune

# Takes a budget, an edge and a part of how tuning should end.
check() {
  for cores in 1 4; do
    STET_CORES=$cores ./tune "$1" 0.01 "$2" > "ending$cores" 2> calls
    calls=$(grep -c called calls || true)
    read -r reported ending < "ending$cores"
    echo "budget $1, $cores cores: $calls calls, and it reported $reported"
    test "$calls" -le "$1"
    test "$reported" = bad || test "$reported" -eq "$calls"
    echo "$ending" | grep -q "$3"
  done

  cmp ending1 ending4
}

check 1 -100 "still learning"
check 100 -100 "still learning"
check 5000 -100 "still learning"
check 12000 -100 "hadn't met"
check 19000 -100 "long enough lag"
check 5000000 -100 '"settings"'
check 5000 -1 NaN

# A budget below 1, or a tolerance that isn't positive, panics before any call.
for mistake in "0 0.01" "-1 0.01" "100 0" "100 -1"; do
  if ./tune $mistake -100 2> calls; then exit 1; fi
  grep -q "stopped: Requires" calls
  if grep -q called calls; then exit 1; fi
done
