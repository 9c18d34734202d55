// Which of the caller's entries the open ports on one side of a plan are attached to.
//
// An output is final if its stage feeds no other, and is otherwise a leftover.
import ./catalog { Catalog }
import ./declaration { Declaration, Entries }
import ./pairing { Candidate, Round }
import ./rules
import ./side { Side }
import ./stage { PortId, Stage }

// If the side isn't declared, nothing is attached and nothing is unused.
pub type Attachments {
  entries: Map<PortId, Text> = Map(),
  ports: Map<Text, List<PortId>> = Map(),

  // The names of the entries that have no port, in declared order. Only an optional entry can be.
  pub readonly unused: List<Text> = [],
}

pub Attachments is Equal

// Returns the name of a port's entry, or none if the port is connected or its side isn't declared.
pub fn Attachments.entry_of(self, id: PortId) -> Str? { try @entries.get(id) }

// Returns the ports that are attached to the entry of this name, in written order.
pub fn Attachments.ports_of(self, name: Str) -> [PortId] { @ports.get(name) else [] }

// Attaches each of the open ports that there's an entry for.
pub fn attach(
  catalog: Catalog,
  declared: Declaration,
  stages: [Stage],
  side: Side,
  open: [PortId],
) -> Attachments {
  proved require every id in open { rules.has_port(stages, side, id) }
  proved require open.all_distinct(id => id)
  claim never panics
  claim result.is_index_of(open)
  claim follows_the_pairing(catalog, declared, stages, side, open, result)

  entries = declared.entries(side) else return Attachments {}
  rounds = stages.map(each => round_of(each, side))
  ports = open.map(id => {
    port = stages[id.stage].ports(side)[id.port]
    Candidate { type: port.type, label: port.label, round: rounds[id.stage] }
  })

  record(open, entries, pairing.pair(catalog, side, ports, entries))
}

// Inputs and final outputs choose in the first round, and leftovers in the second.
fn round_of(stage: Stage, side: Side) -> Round {
  if side is :output and stage.outputs.any(output => output.peer is not none) {
    :second
  } else {
    :first
  }
}

// There's a choice for each open port, which is the position of its entry.
fn record(open: [PortId], declared: Entries, choices: [Size?]) -> Attachments {
  proved require choices.size == open.size and open.all_distinct(id => id)
  proved require every choice in choices {
    if choice is some(at) { at < declared.size }
  }

  claim never panics
  claim result.is_index_of(open) and records(result, open, declared, choices)
  claim result.unused == declared.keys().filter(name => result.ports_of(name).size == 0)

  var entries = Map<PortId, Text>()
  for index, choice in choices {
    invariant every id, _ in entries { open[..index].has(id) }
    invariant every done in 0..index {
      entries.get(open[done]) == choices[done].map(at => declared.key_at(at))
    }

    if choice is some(at) { entries[open[index]] = declared.key_at(at) }
  }

  var ports = Map<Text, List<PortId>>()
  for index, id in open {
    invariant every name: Text {
      (ports.get(name) else []) == open[..index].filter(each => entries.get(each) == name)
    }

    invariant every _, ids in ports { ids.size > 0 }

    if entries.get(id) is some(name) { ports.get_or_insert(name, []).push(id) }
  }

  Attachments { unused: declared.keys().filter(name => not ports.has(name)), entries, ports }
}

// The claims above are written in terms of these definitions.

// Only these ports are attached, and each entry lists just its own, in the same order.
pub spec fn Attachments.is_index_of(self, open: [PortId]) -> Bool {
  (every id: PortId { @entry_of(id) is none or open.has(id) })
    and every name: Text { @ports_of(name) == open.filter(id => @entry_of(id) == name) }
}

// Each open port has the entry that the pairing gives it, and the other entries are unused.
pub spec fn follows_the_pairing(
  catalog: Catalog,
  declared: Declaration,
  stages: [Stage],
  side: Side,
  open: [PortId],
  found: Attachments,
) -> Bool {
  entries = declared.entries(side)
    else return found.unused.size == 0 and every id: PortId { found.entry_of(id) is none }

  (every id in open { rules.has_port(stages, side, id) })
    and found.unused == entries.keys().filter(name => found.ports_of(name).size == 0)
    and any ports: List<Candidate> {
      are_candidates(ports, stages, side, open) and any choices: List<Size?> {
        pairing.is_pairing(catalog, side, ports, entries, choices)
          and records(found, open, entries, choices)
      }
    }
}

// There's a candidate for each open port. Building them here with `map` would be shorter, and this
// package's proofs would pass, but an importer's give up on it. test/importer.sh would show that.
spec fn are_candidates(ports: [Candidate], stages: [Stage], side: Side, open: [PortId]) -> Bool {
  require every id in open { rules.has_port(stages, side, id) }

  ports.size == open.size and every index, id in open {
    ports[index].type == stages[id.stage].ports(side)[id.port].type
      and ports[index].label == stages[id.stage].ports(side)[id.port].label
      and (ports[index].round is :second)
        == (side is :output and rules.feeds_another(stages[id.stage]))
  }
}

spec fn records(found: Attachments, open: [PortId], entries: Entries, choices: [Size?]) -> Bool {
  choices.size == open.size and every index, id in open {
    if choices[index] is some(at) {
      at < entries.size and found.entry_of(id) == entries.key_at(at)
    } else {
      found.entry_of(id) is none
    }
  }
}

// What the rounds are for: an unlabeled leftover never takes an entry from an unlabeled final
// output.
pub spec fn favors_final_outputs(
  catalog: Catalog,
  declared: Declaration,
  stages: [Stage],
  open: [PortId],
  found: Attachments,
) -> Bool {
  require every id in open { rules.has_port(stages, :output, id) }

  entries = declared.entries(:output) else return true

  every final in open {
    every leftover in open {
      output = stages[final.stage].outputs[final.port]
      if output.label is none
          and stages[leftover.stage].outputs[leftover.port].label is none
          and not rules.feeds_another(stages[final.stage])
          and rules.feeds_another(stages[leftover.stage])
          and found.entry_of(leftover) is some(name)
          and entries.position(name) is some(taken) {
        has_better_entry(catalog, entries, output.type, found.entry_of(final), taken)
      }
    }
  }
}

// If an output of this type fits the entry that's taken, the one that it holds is declared earlier,
// or is a closer match for its type.
spec fn has_better_entry(
  catalog: Catalog,
  entries: Entries,
  type: Str,
  held: Str?,
  taken: Size,
) -> Bool {
  require taken < entries.size

  not catalog.is_compatible(type, entries.value_at(taken).type)
    or (held is some(name)
      and entries.position(name) is some(own)
      and (own < taken
        or (entries.value_at(own).type == type and entries.value_at(taken).type != type)))
}
