// Decides which ports are connected: those that have the same label.
import ./node { Node, Side }
import ./refusal { Place, Refusal }
import ./stage { Port, PortId, Stage }

// Returns a stage for each node, in the same order.
pub fn wire(nodes: [Node]) -> List<Stage> {
  producers = index_labels(nodes, :output, _ => true)

  // A label that nothing produces comes from outside, and any number of inputs may ask for it.
  consumers = index_labels(nodes, :input, label => producers.has(label))

  List.filled_by(nodes.size, at => Stage {
    name: nodes[at].name.text,
    place: nodes[at].name.place,
    settings: nodes[at].settings,
    inputs: wire_side(nodes, at, :input, producers),
    outputs: wire_side(nodes, at, :output, consumers),
  })
}

// Finds the port that has each wanted label on this side, and fails if several have it.
fn index_labels(nodes: [Node], side: Side, is_wanted: fn(Str) -> Bool) -> Map<Text, PortId> {
  var found = Map<Text, PortId>()
  for at, each in nodes {
    for port, label in each.ports(side).labels {
      if not is_wanted(label.text) { continue }
      if found.has(label.text) { fail repeated_label(nodes, side, label.text) }
      found[label.text] = PortId { stage: at, port }
    }
  }

  found
}

fn repeated_label(nodes: [Node], side: Side, label: Str) -> Refusal {
  var places = List<Place>()
  for each in nodes {
    for word in each.ports(side).labels {
      if word.text == label { places.push(word.place) }
    }
  }

  match side {
    :output => Refusal {
      reason: :label_produced_twice,
      message: "[{label}] is produced more than once",
      places,
    }
    :input => Refusal {
      reason: :label_consumed_twice,
      message: "[{label}] can only feed one input",
      places,
    }
  }
}

// Makes the ports on one side of a node. The partners are the labeled ports of the other side.
fn wire_side(nodes: [Node], at: Size, side: Side, partners: Map<Text, PortId>) -> List<Port> {
  ports = nodes[at].ports(side)
  List.filled_by(ports.specs.size, port => {
    name = ports.specs[port].name
    type = ports.specs[port].type
    if ports.labels.get(port) is some(label) {
      Port { name, type, label: label.text, place: label.place, peer: partners.get(label.text) }
    } else {
      Port { name, type, label: none, place: nodes[at].name.place, peer: none }
    }
  })
}
