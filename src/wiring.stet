// Decides which ports are connected: first by their labels, and then between neighbors.
import ./catalog { Catalog }
import ./node { Node, Side }
import ./refusal { Place, Refusal }
import ./stage { Port, PortId, Stage }

// Returns a stage for each node, in the same order.
pub fn wire(nodes: [Node]) -> List<Stage> {
  producers = index_labels(nodes, :output, _ => true)

  // A label that nothing produces comes from outside, and any number of inputs may ask for it.
  consumers = index_labels(nodes, :input, label => producers.has(label))

  List.filled_by(nodes.size, at => Stage {
    name: nodes[at].name.text,
    place: nodes[at].name.place,
    settings: nodes[at].settings,
    inputs: wire_side(nodes, at, :input, producers),
    outputs: wire_side(nodes, at, :output, consumers),
  })
}

// Finds the port that has each wanted label on this side, and fails if several have it.
fn index_labels(nodes: [Node], side: Side, is_wanted: fn(Str) -> Bool) -> Map<Text, PortId> {
  var found = Map<Text, PortId>()
  for at, each in nodes {
    for port, label in each.ports(side).labels {
      if not is_wanted(label.text) { continue }
      if found.has(label.text) { fail repeated_label(nodes, side, label.text) }
      found[label.text] = PortId { stage: at, port }
    }
  }

  found
}

fn repeated_label(nodes: [Node], side: Side, label: Str) -> Refusal {
  var places = List<Place>()
  for each in nodes {
    for word in each.ports(side).labels {
      if word.text == label { places.push(word.place) }
    }
  }

  match side {
    :output => Refusal {
      reason: :label_produced_twice,
      message: "[{label}] is produced more than once",
      places,
    }
    :input => Refusal {
      reason: :label_consumed_twice,
      message: "[{label}] can only feed one input",
      places,
    }
  }
}

// Makes the ports on one side of a node. The partners are the labeled ports of the other side.
fn wire_side(nodes: [Node], at: Size, side: Side, partners: Map<Text, PortId>) -> List<Port> {
  ports = nodes[at].ports(side)
  List.filled_by(ports.specs.size, port => {
    name = ports.specs[port].name
    type = ports.specs[port].type
    if ports.labels.get(port) is some(label) {
      Port { name, type, label: label.text, place: label.place, peer: partners.get(label.text) }
    } else {
      peer = implied_peer(nodes, side, PortId { stage: at, port })
      Port { name, type, label: none, place: nodes[at].name.place, peer }
    }
  })
}

// Across a comma, the first unlabeled output feeds the first unlabeled input, and so on until one
// side runs out.
fn implied_peer(nodes: [Node], side: Side, id: PortId) -> PortId? {
  neighbor = if side is :input { id.stage - 1 } else { id.stage + 1 }
  if not (0 <= neighbor < nodes.size and nodes[max(neighbor, id.stage)].follows_comma) {
    return none
  }

  facing = nodes[neighbor].ports(side.opposite())
  port = facing.labels.size + (id.port - nodes[id.stage].ports(side).labels.size)
  if port < facing.specs.size { PortId { stage: neighbor, port } } else { none }
}

// Fails at the first connection whose output can't feed its input.
pub fn check_types(catalog: Catalog, stages: [Stage]) {
  for each in stages {
    for input in each.inputs {
      from = input.peer else continue
      source = stages[from.stage]
      output = source.outputs[from.port]
      if not catalog.is_compatible(output.type, input.type) {
        message = "{source.name} gives {output.type}, but {each.name} takes {input.type}"
        fail Refusal { reason: :incompatible_types, message, places: [output.place, input.place] }
      }
    }
  }
}
