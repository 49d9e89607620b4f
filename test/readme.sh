#!/bin/sh
# Puts the README's code in a new project, as a user would. Its claims have to be proved there, with
# that program's own model, and it has to print what the README shows.
. test/caller.sh

# Prints the README's code blocks that are in this language.
blocks() {
  awk -v opening="\`\`\`$1" '/^```/ { inside = ($0 == opening); next } inside' "$package/README.md"
}

blocks stet > src/main.stet
blocks text > expected.txt

# The summary's count includes some of the package's claims, so this counts the listed ones.
stet prove --thorough --list-claims > claims.txt || { cat claims.txt; exit 1; }
test "$(grep -c '=> proved' claims.txt)" -eq 3

stet build src/main.stet -o example
./example | diff expected.txt -

# The README's eight schools have to get tau right, where the centered form doesn't.
cat > src/main.tests <<'END'
test "the non-centered form reaches its precision, and is right" {
  set_time_limit(120s)
  (model, seed) = (eight_schools(), each(1..=5))
  tuning = Tuning.run(model, seed, budget: 100_000_000)
  precision = Precision.run(model, tuning.settings, seed, [0.1], cap: 1000, tuning.step_limit)
  expect precision.is_reached
  expect precision.batch.means() is :unbiased([tau])
    and tau.mean.is_near(3.598, 4.0 * tau.standard_error)
}
END
stet test src/main.tests
