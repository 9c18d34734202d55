// What the caller supplies to a chain, and what it takes from it.
import ./side { Side }
import ./syntax
import ./terminal

// One of the caller's inputs or outputs. A single-use input, such as a pipe, can feed only one
// port. An output never has more than one, so marking it changes nothing.
pub data Entry { name: Text, type: Text, is_optional: Bool = false, is_single_use: Bool = false }

pub type EntryFlaw = bad_name | repeated_name

// Why some entries couldn't be declared. It's the caller's mistake, and not a chain string's.
pub data BadEntry { name: Text, flaw: EntryFlaw }

pub BadEntry is Shown {
  fn text(self) -> Text {
    why = match @flaw {
      :bad_name => "a label can't spell its name"
      :repeated_name => "another input or output has that name"
    }

    terminal.blank_controls("can't declare '{@name}': {why}")
  }
}

// The entries of one side by their names, in the order that they were declared.
pub type Entries = Map<Text, Entry>

pub type Declaration { inputs: Entries?, outputs: Entries? }

pub const nothing = Declaration { inputs: none, outputs: none }

// A side with no list isn't declared, and may have any open ports. An empty list allows none.
pub fn Declaration.new(inputs: [Entry]? = none, outputs: [Entry]? = none) -> Declaration
    fails BadEntry {
  spec listed = (inputs else []) + (outputs else [])

  claim succeeds == are_well_named(listed)
  claim if succeeds {
    holds(result.entries(:input), inputs) and holds(result.entries(:output), outputs)
  }

  claim if fails bad { blames_a_name(listed, bad) }

  check_names((inputs else []) + (outputs else []))
  Declaration { inputs: inputs.map(by_name), outputs: outputs.map(by_name) }
}

// Returns none if this side isn't declared.
pub fn Declaration.entries(self, side: Side) -> read Entries? {
  if side is :input { @inputs } else { @outputs }
}

pub fn Declaration.get(self, side: Side, name: Str) -> read Entry? {
  (try @entries(side)).get(name)
}

fn check_names(entries: [Entry]) {
  claim succeeds == are_well_named(entries)
  claim if fails bad { blames_a_name(entries, bad) }

  var names = Set<Text>()
  for at, entry in entries {
    invariant every name: Text {
      names.has(name) == any earlier in 0..at { entries[earlier].name == name }
    }

    if not syntax.is_label(entry.name) { fail BadEntry { name: entry.name, flaw: :bad_name } }
    if names.has(entry.name) { fail BadEntry { name: entry.name, flaw: :repeated_name } }
    names.add(entry.name)
  }
}

fn by_name(entries: [Entry]) -> Entries { Map.of(entries, entry => (entry.name, entry)) }

// The claims above are written in terms of these definitions.

spec fn are_well_named(entries: [Entry]) -> Bool {
  (every entry in entries { syntax.is_spellable(entry.name) })
    and entries.all_distinct(entry => entry.name)
}

spec fn blames_a_name(entries: [Entry], bad: BadEntry) -> Bool {
  any at, entry in entries {
    entry.name == bad.name and match bad.flaw {
      :bad_name => not syntax.is_spellable(bad.name)
      :repeated_name => any earlier in 0..at { entries[earlier].name == bad.name }
    }
  }
}

// The side has just the entries that were listed for it, in their order.
spec fn holds(side: Entries?, listed: [Entry]?) -> Bool {
  entries = side else return listed is none
  listed is some(list) and entries.size == list.size and every at, entry in list {
    entries.key_at(at) == entry.name and entries.value_at(at) == entry
  }
}
