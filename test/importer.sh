#!/bin/sh
# Uses the package from a project of its own. An importer proves each of our `proved require` lines
# again, and each claim that it relies on, and that can fail even though it passes here.
set -eu

package=$PWD
work=$(mktemp -d)
trap 'rm -rf "$work"' EXIT

cd "$work"
stet new user tool empty
cd user
stet add "$package" local/chains
rm -f src/main.tests

# README.md's example runs, and is proved.
awk '/^```/ { is_code = ($0 == "```stet"); next } is_code' "$package/README.md" > src/main.stet

stet run src/main.stet > "$work/printed"
diff - "$work/printed" <<'END'
run split
  on the caller's in
run blur
  with a radius of 2
  on output 0 of split
run mix
  on output 1 of split
  on output 0 of blur
END

stet prove --thorough

# A caller can build its own proofs on the package's.
cat > src/main.stet <<'END'
import local/chains { Catalog, Place }

pub fn blamed(known: Catalog, text: Str) -> List<Place> {
  claim result.all(place => place.end <= text.size)

  _ = chains.parse(known, text) catch refusal {
    proof chains.refusals_are_inside_the_text(known, text, chains.default_max_ports)
    return refusal.places
  }

  []
}

fn main() {}
END

stet prove --thorough
