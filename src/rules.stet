// What it means for stages to be connected correctly. Only claims use these definitions.
import ./catalog { Catalog }
import ./side { Side }
import ./stage { PortId, Stage }

pub spec fn has_port(stages: [Stage], side: Side, id: PortId) -> Bool {
  id.stage < stages.size and id.port < stages[id.stage].ports(side).size
}

pub spec fn peer_of(stages: [Stage], side: Side, id: PortId) -> PortId? {
  if has_port(stages, side, id) { stages[id.stage].ports(side)[id.port].peer } else { none }
}

// There is such a port, and this is its peer.
pub spec fn has_peer(stages: [Stage], side: Side, id: PortId, peer: PortId?) -> Bool {
  has_port(stages, side, id) and stages[id.stage].ports(side)[id.port].peer == peer
}

pub spec fn feeds_another(stage: Stage) -> Bool {
  any output in stage.outputs { output.peer is not none }
}

pub spec fn is_wired(stages: [Stage]) -> Bool {
  is_paired(stages) and honors_labels(stages) and produces_labels_once(stages)
}

// Both ends of every connection exist and name each other, so no port has two partners.
pub spec fn is_paired(stages: [Stage]) -> Bool {
  every from: PortId {
    every to: PortId {
      has_peer(stages, :output, from, to) == has_peer(stages, :input, to, from)
    }
  }
}

pub spec fn peers_exist(stages: [Stage]) -> Bool {
  every each in stages {
    (every input in each.inputs {
      if input.peer is some(from) { has_port(stages, :output, from) }
    })
      and every output in each.outputs {
        if output.peer is some(to) { has_port(stages, :input, to) }
      }
  }
}

pub spec fn honors_labels(stages: [Stage]) -> Bool {
  every from: PortId {
    every to: PortId { honors_label(stages, from, to) }
  }
}

// If either port has a label, the two are connected exactly when their labels are the same.
pub spec fn honors_label(stages: [Stage], from: PortId, to: PortId) -> Bool {
  if not (has_port(stages, :output, from) and has_port(stages, :input, to)) { return true }

  output = stages[from.stage].outputs[from.port]
  input = stages[to.stage].inputs[to.port]
  (output.label is none and input.label is none)
    or (input.peer == from) == (output.label == input.label)
}

pub spec fn produces_labels_once(stages: [Stage]) -> Bool {
  every a: PortId {
    every b: PortId { not clash(stages, a, b) }
  }
}

// Two different outputs have the same label.
pub spec fn clash(stages: [Stage], a: PortId, b: PortId) -> Bool {
  a != b
    and has_port(stages, :output, a)
    and has_port(stages, :output, b)
    and stages[a.stage].outputs[a.port].label is some(label)
    and stages[b.stage].outputs[b.port].label == label
}

pub spec fn has_compatible_types(catalog: Catalog, stages: [Stage]) -> Bool {
  every each in stages {
    every input in each.inputs {
      if input.peer is some(from) {
        has_port(stages, :output, from)
          and catalog.is_compatible(stages[from.stage].outputs[from.port].type, input.type)
      }
    }
  }
}

// Each stage comes after all that feed it, so there's no loop.
pub spec fn is_runnable(stages: [Stage]) -> Bool {
  every at, each in stages {
    every input in each.inputs {
      if input.peer is some(from) { from.stage < at }
    }
  }
}
