// Puts stages in an order in which they can run.
import graph { Graph }
import ./refusal { Refusal }
import ./stage { Port, PortId, Stage }

// Returns the stages with each after all that feed it, and their peers renumbered to match.
pub fn runnable(stages: [Stage]) -> List<Stage> {
  order = feeders_first(stages)

  var position = List<Size>.filled(stages.size, 0)
  for at, written in order { position[written] = at }

  order.map(written => {
    each = stages[written]
    Stage { ..each, inputs: moved(each.inputs, position), outputs: moved(each.outputs, position) }
  })
}

fn moved(ports: [Port], position: [Size]) -> List<Port> {
  ports.map(port => Port {
    ..port,
    peer: port.peer.map(id => PortId { stage: position[id.stage], port: id.port }),
  })
}

// Returns the index of each stage, after those of the stages that feed it.
fn feeders_first(stages: [Stage]) -> List<u32> {
  var needs = List<(Int, Int)>()
  for at, each in stages {
    for input in each.inputs {
      if input.peer is some(from) { needs.push((at, from.stage)) }
    }
  }

  feeders = Graph.from_edges(stages.size, needs) else {
    panic("memory runs out long before a plan has 2^30 stages or connections")
  }

  feeders.reverse_toposort() catch cycle { fail loop_refusal(stages, cycle.nodes) }
}

// In the cycle, each stage is fed by the next. The refusal follows the data instead, from the stage
// that's written first.
fn loop_refusal(stages: [Stage], cycle: [u32]) -> Refusal {
  flow = cycle.reversed()
  first = flow.find_min_by(at => at) else panic("a cycle has at least one stage")
  members = flow[first..] + flow[..first]
  names = members.map(at => stages[at].name)
  message = "the stages form a loop: {names.join(" -> ")} -> {names[0]}"
  Refusal { reason: :stage_loop, message, places: members.map(at => stages[at].place) }
}
