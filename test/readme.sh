#!/bin/sh
# In a project of its own, each of README.md's programs has no warnings, prints what's shown
# there, and is proved.
set -eu

package=$PWD
work=$(mktemp -d)
trap 'rm -rf "$work"' EXIT

cd "$work"
stet new user tool empty
cd user
stet add "$package" local/chains
rm -f src/main.tests

# Prints README.md's block of this language and number.
block() {
  awk -v fence='```'"$1" -v wanted="$2" '
    /^```/ { is_inside = ($0 == fence && ++count == wanted); next }
    is_inside
  ' "$package/README.md"
}

test "$(grep -c '^```stet$' "$package/README.md")" = 2
for number in 1 2; do
  block stet "$number" > src/main.stet

  stet check > "$work/checked" 2>&1
  if grep warning: "$work/checked"; then exit 1; fi

  stet run src/main.stet > "$work/printed"
  block text "$number" | diff - "$work/printed"

  stet prove --thorough
done
