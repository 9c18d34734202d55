#!/bin/sh
# In a project of its own, README.md's example has no warnings, runs, and is proved.
set -eu

package=$PWD
work=$(mktemp -d)
trap 'rm -rf "$work"' EXIT

cd "$work"
stet new user tool empty
cd user
stet add "$package" local/chains
rm -f src/main.tests

awk '/^```/ { is_code = ($0 == "```stet"); next } is_code' "$package/README.md" > src/main.stet

stet check > "$work/checked" 2>&1
if grep warning: "$work/checked"; then exit 1; fi

stet run src/main.stet > "$work/printed"
diff - "$work/printed" <<'END'
run split
  on the caller's in
run blur
  with a radius of 2
  on output 0 of split
run mix
  on output 1 of split
  on output 0 of blur
take out from output 0 of mix
END

stet prove --thorough
