// What a chain string is parsed into.
import ./attachments { Attachments }
import ./catalog { Catalog }
import ./declaration { Declaration }
import ./rules
import ./side { Side }
import ./stage { Port, PortId, Stage }

// From an output to the input that it feeds.
pub data Connection { from: PortId, to: PortId }

// The stages are in an order in which they can run, and the connections are in the order of the
// inputs that they feed. The open ports are in the order that they're written, so a caller can
// match them with a list of files. A port that's attached to a declared entry is still open.
pub type Plan {
  pub readonly stages: List<Stage>,
  pub readonly connections: List<Connection>,
  pub readonly open_inputs: List<PortId>,
  pub readonly open_outputs: List<PortId>,
  pub readonly attached_inputs: Attachments,
  pub readonly attached_outputs: Attachments,
}
  // Each port is connected once or listed as open, and nothing else is listed.
  claim every id: PortId {
    @connections.count(each => each.to == id) + @open_inputs.count_of(id)
      == Int(rules.has_port(@stages, :input, id))
  }
  claim every id: PortId {
    @connections.count(each => each.from == id) + @open_outputs.count_of(id)
      == Int(rules.has_port(@stages, :output, id))
  }

  // The lists agree with the ports' peers.
  claim rules.is_paired(@stages)
  claim every each in @connections { rules.has_peer(@stages, :input, each.to, each.from) }
  claim every id in @open_inputs { rules.has_peer(@stages, :input, id, none) }
  claim every id in @open_outputs { rules.has_peer(@stages, :output, id, none) }

  claim follows_the_inputs(@connections)
  claim is_in_written_order(@stages, @open_inputs) and is_in_written_order(@stages, @open_outputs)

  claim @attached_inputs.is_index_of(@open_inputs) and @attached_outputs.is_index_of(@open_outputs)

  claim rules.is_runnable(@stages)
  claim rules.honors_labels(@stages) and rules.produces_labels_once(@stages)

pub Plan is Equal

// Returns the input that has this id. It panics if the id isn't that of an input of this plan.
pub fn Plan.input(self, id: PortId) -> read Port { @stages[id.stage].inputs[id.port] }

// Returns the output that has this id. It panics if the id isn't that of an output of this plan.
pub fn Plan.output(self, id: PortId) -> read Port { @stages[id.stage].outputs[id.port] }

pub fn Plan.attached(self, side: Side) -> read Attachments {
  if side is :input { @attached_inputs } else { @attached_outputs }
}

pub fn assemble(catalog: Catalog, declared: Declaration, take stages: List<Stage>) -> Plan {
  proved require rules.is_wired(stages) and rules.is_runnable(stages)
  claim identical(result.stages, old stages)
  claim is_attached(catalog, declared, result)

  open_inputs = list_open(stages, :input)
  open_outputs = list_open(stages, :output)
  Plan {
    connections: list_connections(stages),
    attached_inputs: attachments.attach(catalog, declared, stages, :input, open_inputs),
    attached_outputs: attachments.attach(catalog, declared, stages, :output, open_outputs),
    open_inputs,
    open_outputs,
    stages,
  }
}

fn list_connections(stages: [Stage]) -> List<Connection> {
  proved require rules.is_paired(stages)
  claim follows_the_inputs(result)
  claim every link in result { rules.has_peer(stages, :input, link.to, link.from) }
  claim every id: PortId {
    result.count(link => link.to == id) == Int(rules.peer_of(stages, :input, id) is not none)
  }

  claim every id: PortId {
    result.count(link => link.from == id) == Int(rules.peer_of(stages, :output, id) is not none)
  }

  var found = List<Connection>()
  for at, each in stages {
    invariant lists_connections_before(stages, found, at, 0)

    for port, input in each.inputs {
      invariant lists_connections_before(stages, found, at, port)

      from = input.peer else continue
      found.push(Connection { from, to: PortId { stage: at, port } })
    }
  }

  found
}

fn list_open(stages: [Stage], side: Side) -> List<PortId> {
  claim is_in_written_order(stages, result)
  claim every id: PortId {
    result.count_of(id) == Int(rules.has_peer(stages, side, id, none))
  }

  var found = List<PortId>()
  for at, each in stages {
    invariant is_in_plan_order(found) and every id in found { id.is_before(at, 0) }

    for port, candidate in each.ports(side) {
      invariant every id: PortId {
        found.count_of(id) == Int(id.is_before(at, port) and rules.has_peer(stages, side, id, none))
      }

      if candidate.peer is none { found.push(PortId { stage: at, port }) }
    }
  }

  found.sort_by(id => stages[id.stage].place.start)
  found
}

// On each declared side, the open ports have the entries that their labels and types give them.
pub spec fn is_attached(catalog: Catalog, declared: Declaration, plan: Plan) -> Bool {
  attachments.follows_the_pairing(
    catalog, declared, plan.stages, :input, plan.open_inputs, plan.attached_inputs,
  )
    and attachments.follows_the_pairing(
      catalog, declared, plan.stages, :output, plan.open_outputs, plan.attached_outputs,
    )
}

spec fn follows_the_inputs(links: [Connection]) -> Bool {
  every later, link in links {
    every earlier in 0..later { links[earlier].to.is_before(link.to.stage, link.to.port) }
  }
}

spec fn is_in_plan_order(ids: [PortId]) -> Bool {
  every later, id in ids {
    every earlier in 0..later { ids[earlier].is_before(id.stage, id.port) }
  }
}

// They go by where their stages are written, and within a stage by their own order.
spec fn is_in_written_order(stages: [Stage], ids: [PortId]) -> Bool {
  (every id in ids { id.stage < stages.size }) and every later, id in ids {
    every earlier in ids[..later] {
      stages[earlier.stage].place.start <= stages[id.stage].place.start
        and (earlier.stage != id.stage or earlier.port < id.port)
    }
  }
}

// The list has one connection for each connected input before this one, and no others.
spec fn lists_connections_before(stages: [Stage], found: [Connection], at: Int, port: Int) -> Bool {
  (every link in found { rules.has_peer(stages, :input, link.to, link.from) })
    and (every link in found { link.to.is_before(at, port) })
    and follows_the_inputs(found)
    and (every id: PortId {
      found.count(link => link.to == id)
        == Int(id.is_before(at, port) and rules.peer_of(stages, :input, id) is not none)
    })
    and every id: PortId {
      found.count(link => link.from == id)
        == Int(rules.peer_of(stages, :output, id) is some(to) and to.is_before(at, port))
    }
}
