// What it means for stages to be connected correctly. Only claims use these definitions.
import ./catalog { Catalog }
import ./node { Side }
import ./stage { PortId, Stage }

pub spec fn has_port(stages: [Stage], side: Side, id: PortId) -> Bool {
  id.stage < stages.size and id.port < stages[id.stage].ports(side).size
}

// There is such a port, and this is its peer.
pub spec fn has_peer(stages: [Stage], side: Side, id: PortId, peer: PortId?) -> Bool {
  has_port(stages, side, id) and stages[id.stage].ports(side)[id.port].peer == peer
}

// There is such a port, and this is its label.
pub spec fn has_label(stages: [Stage], side: Side, id: PortId, label: Text?) -> Bool {
  has_port(stages, side, id) and stages[id.stage].ports(side)[id.port].label == label
}

// Both ends of every connection exist and name each other, so no port has two partners.
pub spec fn is_paired(stages: [Stage]) -> Bool {
  every from: PortId {
    every to: PortId {
      has_peer(stages, :output, from, to) == has_peer(stages, :input, to, from)
    }
  }
}

// Ports with the same label are connected, and a labeled port is connected to no other kind.
pub spec fn honors_labels(stages: [Stage]) -> Bool {
  every from: PortId {
    every to: PortId {
      if has_port(stages, :output, from) and has_port(stages, :input, to) {
        output = stages[from.stage].outputs[from.port]
        input = stages[to.stage].inputs[to.port]
        if output.label is not none or input.label is not none {
          (input.peer == from) == (output.label == input.label)
        }
      }
    }
  }
}

pub spec fn produces_labels_once(stages: [Stage]) -> Bool {
  every a: PortId {
    every b: PortId {
      if has_port(stages, :output, a) and stages[a.stage].outputs[a.port].label is some(label) {
        a == b or not has_label(stages, :output, b, label)
      }
    }
  }
}

pub spec fn has_compatible_types(catalog: Catalog, stages: [Stage]) -> Bool {
  every each in stages {
    every input in each.inputs {
      if input.peer is some(from) {
        has_port(stages, :output, from)
          and catalog.is_compatible(stages[from.stage].outputs[from.port].type, input.type)
      }
    }
  }
}

// Each stage comes after all that feed it, so there's no loop.
pub spec fn is_runnable(stages: [Stage]) -> Bool {
  every at, each in stages {
    every input in each.inputs {
      if input.peer is some(from) { from.stage < at }
    }
  }
}
