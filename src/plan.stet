// What a chain string is parsed into.
import ./node { Side }
import ./stage { Port, PortId, Stage }

// From an output to the input that it feeds.
pub data Connection { from: PortId, to: PortId }

// The stages are in an order in which they can run, and the connections are in the order of the
// inputs that they feed. The open ports are in the order that they're written, so a caller can
// match them with a list of files.
pub type Plan {
  pub readonly stages: List<Stage>,
  pub readonly connections: List<Connection>,
  pub readonly open_inputs: List<PortId>,
  pub readonly open_outputs: List<PortId>,
}

pub Plan is Equal

// Returns the input that has this id. It panics if the id isn't that of an input of this plan.
pub fn Plan.input(self, id: PortId) -> read Port { @stages[id.stage].inputs[id.port] }

// Returns the output that has this id. It panics if the id isn't that of an output of this plan.
pub fn Plan.output(self, id: PortId) -> read Port { @stages[id.stage].outputs[id.port] }

pub fn assemble(take stages: List<Stage>) -> Plan {
  Plan {
    connections: list_connections(stages),
    open_inputs: list_open(stages, :input),
    open_outputs: list_open(stages, :output),
    stages,
  }
}

fn list_connections(stages: [Stage]) -> List<Connection> {
  var found = List<Connection>()
  for at, each in stages {
    for port, input in each.inputs {
      from = input.peer else continue
      found.push(Connection { from, to: PortId { stage: at, port } })
    }
  }

  found
}

fn list_open(stages: [Stage], side: Side) -> List<PortId> {
  var found = List<PortId>()
  for at, each in stages {
    for port, candidate in each.ports(side) {
      if candidate.peer is none { found.push(PortId { stage: at, port }) }
    }
  }

  found.sort_by(id => stages[id.stage].place.start)
  found
}
