// Which of the caller's entries the open ports on one side of a plan are attached to.
import ./catalog { Catalog }
import ./declaration { Declaration }
import ./node { Side }
import ./pairing
import ./stage { PortId, Stage }

// If the side isn't declared, nothing is attached and nothing is unused.
pub type Attachments {
  entries: Map<PortId, Text> = Map(),
  ports: Map<Text, List<PortId>> = Map(),

  // The names of the entries that have no port, in declared order. Only an optional entry can be.
  pub readonly unused: List<Text> = [],
}

pub Attachments is Equal

// Returns the name of a port's entry, or none if the port is connected or its side isn't declared.
pub fn Attachments.entry_of(self, id: PortId) -> Str? { try @entries.get(id) }

// Returns the ports that are attached to the entry of this name, in written order.
pub fn Attachments.ports_of(self, name: Str) -> [PortId] { @ports.get(name) else [] }

// Attaches each of the open ports that there's an entry for.
pub fn attach(
  catalog: Catalog,
  declared: Declaration,
  stages: [Stage],
  side: Side,
  open: [PortId],
) -> Attachments {
  entries = declared.entries(side) else return Attachments {}
  ports = open.map(id => stages[id.stage].ports(side)[id.port])

  var found = Attachments {}
  for index, choice in pairing.pair(catalog, side, ports, entries) {
    name = entries.key_at(choice else continue)
    found.entries[open[index]] = name
    found.ports.get_or_insert(name, []).push(open[index])
  }

  found.unused = entries.keys().filter(name => not found.ports.has(name))
  found
}
