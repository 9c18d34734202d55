#!/bin/sh
# Runs and proves README.md's example in a project of its own. An importer proves each of our
# `proved require` lines again, and that can fail even though it passes here.
set -eu

package=$PWD
work=$(mktemp -d)
trap 'rm -rf "$work"' EXIT

cd "$work"
stet new user tool empty
cd user
stet add "$package" local/chains
rm -f src/main.tests
awk '/^```/ { is_code = ($0 == "```stet"); next } is_code' "$package/README.md" > src/main.stet

stet run src/main.stet > "$work/printed"
diff - "$work/printed" <<'END'
run split
  on the caller's in
run blur
  with a radius of 2
  on output 0 of split
run mix
  on output 1 of split
  on output 0 of blur
END

stet prove --thorough
