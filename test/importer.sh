#!/bin/sh
# Uses the package from a project of its own. An importer proves each of our `proved require` lines
# again, and each claim that it relies on, and that can fail even though it passes here.
set -eu

package=$PWD
work=$(mktemp -d)
trap 'rm -rf "$work"' EXIT

cd "$work"
stet new user tool empty
cd user
stet add "$package" local/chains
rm -f src/main.tests

# A caller can prove what it's promised about a plan and a refusal, for its own code. Calling the
# package doesn't leave it with a guard that it can't prove.
cat > src/main.stet <<'END'
must only panic explicitly

import local/chains { Catalog, Declaration, Place, Plan, StageSpec }

pub fn describe(take entry: StageSpec, words: Str) -> Text {
  var known = Catalog.new()
  known.add(entry)
  known.allow("mask", "image")
  text = "title={chains.quote(words)}"
  plan = chains.parse(known, text) catch refusal { return refusal.explain(text) }
  plan.stages.map(stage => "{stage.text("words") else ""}").join(" ")
}

pub fn planned(known: Catalog, text: Str) -> Plan? {
  claim if result is some(plan) {
    every link in plan.connections {
      link.from.stage < link.to.stage
        and plan.output(link.from).peer == link.to
        and known.is_compatible(plan.output(link.from).type, plan.input(link.to).type)
    }
  }

  chains.parse(known, text) catch _ { none }
}

pub fn open_ports(known: Catalog, text: Str) -> List<Text> {
  claim never panics

  plan = chains.parse(known, text) catch _ { return [] }
  plan.open_inputs.map(id => plan.input(id).name)
    + plan.open_outputs.map(id => plan.output(id).name)
}

pub fn blamed(known: Catalog, text: Str) -> List<Place> {
  claim result.all(place => place.end <= text.size)

  _ = chains.parse(known, text) catch refusal {
    proof chains.refusals_are_inside_the_text(known, text, chains.default_max_ports)
    return refusal.places
  }

  []
}

pub fn attached(known: Catalog, text: Str, declared: Declaration) -> Plan? {
  claim if result is some(plan) and declared.entries(:output) is some(entries) {
    every name, entry in entries {
      entry.is_optional or plan.attached_outputs.ports_of(name).size == 1
    }
  }

  chains.parse(known, text, declared: declared) catch _ { none }
}

pub fn misfits(known: Catalog, text: Str, declared: Declaration) -> List<Place> {
  claim result.all(place => place.end <= text.size)

  _ = chains.parse(known, text, 1000, declared) catch refusal {
    proof chains.declared_refusals_are_inside_the_text(known, text, 1000, declared)
    return refusal.places
  }

  []
}

pub fn unchanged(known: Catalog, text: Str, declared: Declaration) -> Bool {
  claim result

  plan = chains.parse(known, text, 1000, declared) catch _ { return true }
  proof chains.declaring_changes_nothing_else(known, text, 1000, declared)
  bare = chains.parse(known, text, 1000) catch _ { return false }
  plan.connections == bare.connections
}

fn main() {}
END

stet prove --thorough
