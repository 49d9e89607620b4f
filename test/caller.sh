# Each script here begins by sourcing this file. It moves to a new, empty project that has added the
# package, as a caller's would, and sets $package to the package's folder. The project is removed
# when the script ends. This file has no #! line, so it isn't run as a test itself.
set -eu

package=$(pwd)
project=$(mktemp -d)
trap 'rm -rf "$project"' EXIT

cd "$project"
mkdir src
cp "$package/package.stet" .
stet add "$package" local/meet
