#!/bin/sh
# Puts the README's code in a new project, as a user would. Its claims have to be proved there, with
# that program's own model, and it has to print what the README shows.
set -eu

package=$(pwd)
project=$(mktemp -d)
trap 'rm -rf "$project"' EXIT

# Prints the README's code blocks that are in this language.
blocks() {
  awk -v opening="\`\`\`$1" '/^```/ { inside = ($0 == opening); next } inside' "$package/README.md"
}

cd "$project"
mkdir src
cp "$package/package.stet" .
blocks stet > src/main.stet
blocks text > expected.txt
stet add "$package" local/meet

# The summary's count includes some of the package's claims, so this counts the listed ones.
stet prove --thorough --list-claims > claims.txt || { cat claims.txt; exit 1; }
test "$(grep -c '=> proved' claims.txt)" -eq 3

stet build src/main.stet -o example
./example | diff expected.txt -
