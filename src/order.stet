// Puts stages in an order in which they can run.
part order_proofs

import graph { Graph }
import ./catalog { Catalog }
import ./node { Side }
import ./refusal { Refusal }
import ./rules
import ./stage { Port, PortId, Stage }

// Returns the stages with each after all that feed it, and their peers renumbered to match.
pub fn runnable(stages: [Stage]) -> List<Stage> {
  proved require rules.is_wired(stages)
  claim if succeeds { rules.is_runnable(result) and rules.is_wired(result) }
  claim if succeeds {
    every known: Catalog {
      if rules.has_compatible_types(known, stages) { rules.has_compatible_types(known, result) }
    }
  }

  claim if succeeds {
    any moves: Moves { is_rearranged(stages, result, moves) }
  }

  moves = moves_for(feeders_first(stages))
  rearranged = rearrange(stages, moves)
  proof feeders_end_up_first(stages, rearranged, moves)
  proof keeps_the_rules(stages, rearranged, moves)
  rearranged
}

// Where each stage goes, and where the stage at each new position comes from.
pub type Moves { destination: List<Size>, origin: List<Size> }
  claim @destination.size == @origin.size
  claim every from, to in @destination { to < @origin.size and @origin[to] == from }
  claim every to, from in @origin { from < @destination.size and @destination[from] == to }

fn moves_for(order: [u32]) -> Moves {
  proved require lists_each_once(order)
  claim result.origin.size == order.size and every to, from in order { result.origin[to] == from }

  var destination = List<Size>.filled(order.size, 0)
  for to, from in order {
    invariant destination.size == order.size
      and every done in 0..to { destination[order[done]] == done }

    destination[from] = to
  }

  Moves { destination, origin: order.map(from => Size(from)) }
}

fn rearrange(stages: [Stage], moves: Moves) -> List<Stage> {
  proved require moves.origin.size == stages.size
  claim is_rearranged(stages, result, moves)

  moves.origin.map(from => {
    each = stages[from]
    Stage { ..each, inputs: renumber(each.inputs, moves), outputs: renumber(each.outputs, moves) }
  })
}

fn renumber(ports: [Port], moves: Moves) -> List<Port> {
  claim is_renumbered(ports, result, moves)

  ports.map(port => Port {
    ..port,
    peer: port.peer.map(id => PortId { stage: moves.destination[id.stage], port: id.port }),
  })
}

// Returns the index of each stage, after those of the stages that feed it.
fn feeders_first(stages: [Stage]) -> List<u32> {
  claim if succeeds { result.size == stages.size and lists_each_once(result) }
  claim if succeeds {
    every at, written in result {
      every id: PortId {
        if id.stage == written and feeder(stages, id) is some(from) {
          any earlier in 0..at { result[earlier] == from }
        }
      }
    }
  }

  feeders = Graph.from_edges(stages.size, needs(stages)) else {
    panic("memory runs out long before a plan has 2^30 stages or connections")
  }

  order = feeders.reverse_toposort() catch cycle { fail loop_refusal(stages, cycle.nodes) }
  proof leaves_no_room_for_repeats(order)
  order
}

// Pairs each stage with each stage that feeds it.
fn needs(stages: [Stage]) -> List<(Int, Int)> {
  claim every id: PortId {
    if feeder(stages, id) is some(from) { result.has((id.stage, from)) }
  }

  var found = List<(Int, Int)>()
  for at, each in stages {
    for port, input in each.inputs {
      invariant every id: PortId {
        if id.is_before(at, port) and feeder(stages, id) is some(from) {
          found.has((id.stage, from))
        }
      }

      if input.peer is some(from) { found.push((at, from.stage)) }
    }
  }

  found
}

// In the cycle, each stage is fed by the next. The refusal follows the data instead, from the stage
// that's written first.
fn loop_refusal(stages: [Stage], cycle: [u32]) -> Refusal {
  flow = cycle.reversed()
  first = flow.find_min_by(at => at) else panic("a cycle has at least one stage")
  members = flow[first..] + flow[..first]
  names = members.map(at => stages[at].name)
  message = "the stages form a loop: {names.join(" -> ")} -> {names[0]}"
  Refusal { reason: :stage_loop, message, places: members.map(at => stages[at].place) }
}
