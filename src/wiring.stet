// Decides which ports are connected: first by their labels, and then between neighbors.
import ./catalog { Catalog }
import ./node { Node, Ports }
import ./refusal { Place, Refusal }
import ./rules
import ./side { Side }
import ./stage { Port, PortId, Stage }
import ./syntax { Word }

// Returns a stage for each node, in the same order.
pub fn wire(nodes: [Node]) -> List<Stage> {
  claim fails
    == not (has_distinct_labels(nodes, :output, _ => true)
      and has_distinct_labels(nodes, :input, label => is_produced(nodes, label)))
  claim if fails refusal { blames_a_label(nodes, refusal) }
  claim if succeeds { is_wiring_of(nodes, result) }
  claim if succeeds { rules.is_paired(result) }
  claim if succeeds { rules.peers_exist(result) }
  claim if succeeds { rules.honors_labels(result) }
  claim if succeeds { rules.produces_labels_once(result) }

  producers = index_labels(nodes, :output, _ => true)

  // A label that nothing produces comes from outside, and any number of inputs may ask for it.
  consumers = index_labels(nodes, :input, label => producers.has(label))

  List.filled_by(nodes.size, at => Stage {
    name: nodes[at].name.text,
    place: nodes[at].name.place,
    settings: nodes[at].settings,
    inputs: wire_side(nodes, at, :input, producers),
    outputs: wire_side(nodes, at, :output, consumers),
  })
}

// Finds the port that has each wanted label on this side, and fails if several have it.
fn index_labels(nodes: [Node], side: Side, is_wanted: fn(Str) -> Bool) -> Map<Text, PortId> {
  claim fails == not has_distinct_labels(nodes, side, is_wanted)
  claim if fails refusal {
    any label: Text {
      is_wanted(label) and blames_every_use(nodes, side, label, refusal)
    }
  }

  claim if succeeds {
    every label, id in result { is_wanted(label) and label_of(nodes, side, id) == label }
  }

  claim if succeeds {
    every id: PortId {
      if label_of(nodes, side, id) is some(label) and is_wanted(label) { result.get(label) == id }
    }
  }

  var found = Map<Text, PortId>()
  for at, each in nodes {
    for port, label in each.ports(side).labels {
      invariant every text, id in found {
        is_wanted(text) and label_of(nodes, side, id) == text and id.is_before(at, port)
      }

      invariant every id: PortId {
        if id.is_before(at, port) and label_of(nodes, side, id) is some(text) and is_wanted(text) {
          found.get(text) == id
        }
      }

      prove label_of(nodes, side, PortId { stage: at, port }) == label.text
      if not is_wanted(label.text) { continue }
      if found.has(label.text) { fail repeated_label(nodes, side, label.text) }
      found[label.text] = PortId { stage: at, port }
    }
  }

  found
}

fn repeated_label(nodes: [Node], side: Side, label: Str) -> Refusal {
  claim result.places == uses(nodes, side, label)
  claim result.reason == if side is :output { :label_produced_twice } else { :label_consumed_twice }

  var places = List<Place>()
  for at, each in nodes {
    invariant places == uses(nodes[..at], side, label)

    for port, word in each.ports(side).labels {
      invariant places
        == uses(nodes[..at], side, label) + places_of(each.ports(side).labels[..port], label)

      if word.text == label { places.push(word.place) }
    }
  }

  match side {
    :output => Refusal {
      reason: :label_produced_twice,
      message: "[{label}] is produced more than once",
      places,
    }
    :input => Refusal {
      reason: :label_consumed_twice,
      message: "[{label}] can only feed one input",
      places,
    }
  }
}

// Makes the ports on one side of a node. The partners are the labeled ports of the other side.
fn wire_side(nodes: [Node], at: Size, side: Side, partners: Map<Text, PortId>) -> List<Port> {
  ports = nodes[at].ports(side)
  List.filled_by(ports.specs.size, port => {
    name = ports.specs[port].name
    type = ports.specs[port].type
    if ports.labels.get(port) is some(label) {
      Port { name, type, label: label.text, place: label.place, peer: partners.get(label.text) }
    } else {
      peer = implied_peer(nodes, side, PortId { stage: at, port })
      Port { name, type, label: none, place: nodes[at].name.place, peer }
    }
  })
}

// Across a comma, the first unlabeled output feeds the first unlabeled input, and so on until one
// side runs out.
fn implied_peer(nodes: [Node], side: Side, id: PortId) -> PortId? {
  neighbor = if side is :input { id.stage - 1 } else { id.stage + 1 }
  if not (0 <= neighbor < nodes.size and nodes[max(neighbor, id.stage)].follows_comma) {
    return none
  }

  facing = nodes[neighbor].ports(side.opposite())
  port = facing.labels.size + (id.port - nodes[id.stage].ports(side).labels.size)
  if port < facing.specs.size { PortId { stage: neighbor, port } } else { none }
}

// Fails at the first connection whose output can't feed its input.
pub fn check_types(catalog: Catalog, stages: [Stage]) {
  proved require rules.peers_exist(stages)
  claim never panics
  claim succeeds == rules.has_compatible_types(catalog, stages)
  claim if fails refusal { blames_a_connection(catalog, stages, refusal) }

  for each in stages {
    for input in each.inputs {
      from = input.peer else continue
      source = stages[from.stage]
      output = source.outputs[from.port]
      if not catalog.is_compatible(output.type, input.type) {
        message = "{source.name} gives {output.type}, but {each.name} takes {input.type}"
        fail Refusal { reason: :incompatible_types, message, places: [output.place, input.place] }
      }
    }
  }
}

// The claims above are written in terms of these definitions.

// There's a stage for each node, and these are all of their connections, and the only ones.
pub spec fn is_wiring_of(nodes: [Node], stages: [Stage]) -> Bool {
  stages.size == nodes.size
    and (every at, each in nodes { is_made_from(stages[at], each) })
    and (every from: PortId {
      every to: PortId {
        rules.has_peer(stages, :input, to, from) == belong_together(nodes, from, to)
      }
    })
    and every from: PortId {
      every to: PortId {
        rules.has_peer(stages, :output, from, to) == belong_together(nodes, from, to)
      }
    }
}

// An output and an input belong together if they have the same label, or if they're equally far
// into the unlabeled ports on the two sides of a comma.
pub spec fn belong_together(nodes: [Node], from: PortId, to: PortId) -> Bool {
  if not (has_port(nodes, :output, from) and has_port(nodes, :input, to)) { return false }
  if label_of(nodes, :output, from) is some(label) { return label_of(nodes, :input, to) == label }

  to.stage == from.stage + 1
    and nodes[to.stage].follows_comma
    and to.port - nodes[to.stage].inputs.labels.size
      == from.port - nodes[from.stage].outputs.labels.size
}

// The refusal is for a label that two outputs have, or that an output and two inputs have.
pub spec fn blames_a_label(nodes: [Node], refusal: Refusal) -> Bool {
  any label: Text {
    blames_every_use(nodes, :output, label, refusal)
      or (is_produced(nodes, label) and blames_every_use(nodes, :input, label, refusal))
  }
}

spec fn blames_every_use(nodes: [Node], side: Side, label: Str, refusal: Refusal) -> Bool {
  refusal.reason == (if side is :output { :label_produced_twice } else { :label_consumed_twice })
    and refusal.places == uses(nodes, side, label)
    and any a: PortId {
      any b: PortId {
        a != b and label_of(nodes, side, a) == label and label_of(nodes, side, b) == label
      }
    }
}

// Each place where the label is written on this side, from left to right.
spec fn uses(nodes: [Node], side: Side, label: Str) -> List<Place> {
  claim every place in result {
    any each in nodes {
      any word in each.ports(side).labels { word.place == place }
    }
  }

  nodes.flat_map(each => places_of(each.ports(side).labels, label))
}

spec fn places_of(labels: [Word], label: Str) -> List<Place> {
  claim every place in result {
    any word in labels { word.place == place }
  }

  labels.filter(word => word.text == label).map(word => word.place)
}

// The refusal is at the two ends of a connection whose types don't fit.
pub spec fn blames_a_connection(catalog: Catalog, stages: [Stage], refusal: Refusal) -> Bool {
  refusal.reason == :incompatible_types and any each in stages {
    any input in each.inputs {
      input.peer is some(from)
        and rules.has_port(stages, :output, from)
        and not catalog.is_compatible(stages[from.stage].outputs[from.port].type, input.type)
        and refusal.places == [stages[from.stage].outputs[from.port].place, input.place]
    }
  }
}

spec fn has_port(nodes: [Node], side: Side, id: PortId) -> Bool {
  id.stage < nodes.size and id.port < nodes[id.stage].ports(side).specs.size
}

spec fn label_of(nodes: [Node], side: Side, id: PortId) -> Text? {
  if id.stage < nodes.size and id.port < nodes[id.stage].ports(side).labels.size {
    nodes[id.stage].ports(side).labels[id.port].text
  } else {
    none
  }
}

spec fn is_produced(nodes: [Node], label: Str) -> Bool {
  any id: PortId { label_of(nodes, :output, id) == label }
}

spec fn has_distinct_labels(nodes: [Node], side: Side, is_wanted: fn(Str) -> Bool) -> Bool {
  every a: PortId {
    every b: PortId {
      if label_of(nodes, side, a) is some(label) and is_wanted(label) {
        a == b or label_of(nodes, side, b) != label
      }
    }
  }
}

pub spec fn is_made_from(made: Stage, from: Node) -> Bool {
  made.name == from.name.text
    and made.place == from.name.place
    and identical(made.settings, from.settings)
    and are_made_from(made.inputs, from.inputs, from.name.place)
    and are_made_from(made.outputs, from.outputs, from.name.place)
}

spec fn are_made_from(made: [Port], from: Ports, stage_place: Place) -> Bool {
  made.size == from.specs.size and every at, port in made {
    port.name == from.specs[at].name
      and port.type == from.specs[at].type
      and port.label == from.labels.get(at)?.text
      and port.place == (from.labels.get(at)?.place else stage_place)
  }
}
