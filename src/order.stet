// Puts stages in an order in which they can run.
import graph { Graph }
import ./catalog { Catalog }
import ./node { Side }
import ./refusal { Refusal }
import ./rules
import ./stage { Port, PortId, Stage }

// Returns the stages with each after all that feed it, and their peers renumbered to match.
pub fn runnable(stages: [Stage]) -> List<Stage> {
  proved require rules.is_wired(stages)
  claim if succeeds { rules.is_runnable(result) and rules.is_wired(result) }
  claim if succeeds {
    every known: Catalog {
      if rules.has_compatible_types(known, stages) { rules.has_compatible_types(known, result) }
    }
  }

  claim if succeeds {
    any moves: Moves { is_rearranged(stages, result, moves) }
  }

  moves = moves_for(feeders_first(stages))
  rearranged = rearrange(stages, moves)
  prove is_rearranged(stages, rearranged, moves)
  proof feeders_end_up_first(stages, rearranged, moves)
  proof keeps_the_rules(stages, rearranged, moves)
  rearranged
}

// Where each stage goes, and where the stage at each new position comes from.
pub type Moves { destination: List<Size>, origin: List<Size> }
  claim @destination.size == @origin.size
  claim every from, to in @destination { to < @origin.size and @origin[to] == from }
  claim every to, from in @origin { from < @destination.size and @destination[from] == to }

fn moves_for(order: [u32]) -> Moves {
  proved require lists_each_once(order)
  claim result.origin.size == order.size and every to, from in order { result.origin[to] == from }

  var destination = List<Size>.filled(order.size, 0)
  for to, from in order {
    invariant destination.size == order.size
      and every done in 0..to { destination[order[done]] == done }

    destination[from] = to
  }

  Moves { destination, origin: order.map(from => Size(from)) }
}

fn rearrange(stages: [Stage], moves: Moves) -> List<Stage> {
  proved require moves.origin.size == stages.size
  claim is_rearranged(stages, result, moves)

  moves.origin.map(from => {
    each = stages[from]
    Stage { ..each, inputs: renumber(each.inputs, moves), outputs: renumber(each.outputs, moves) }
  })
}

fn renumber(ports: [Port], moves: Moves) -> List<Port> {
  claim is_renumbered(ports, result, moves)

  ports.map(port => Port {
    ..port,
    peer: port.peer.map(id => PortId { stage: moves.destination[id.stage], port: id.port }),
  })
}

// Returns the index of each stage, after those of the stages that feed it.
fn feeders_first(stages: [Stage]) -> List<u32> {
  claim if succeeds { result.size == stages.size and lists_each_once(result) }
  claim if succeeds {
    every at, written in result {
      every id: PortId {
        if id.stage == written and feeder(stages, id) is some(from) {
          any earlier in 0..at { result[earlier] == from }
        }
      }
    }
  }

  feeders = Graph.from_edges(stages.size, needs(stages)) else {
    panic("memory runs out long before a plan has 2^30 stages or connections")
  }

  order = feeders.reverse_toposort() catch cycle { fail loop_refusal(stages, cycle.nodes) }
  proof leaves_no_room_for_repeats(order)
  order
}

// Pairs each stage with each stage that feeds it.
fn needs(stages: [Stage]) -> List<(Int, Int)> {
  claim every id: PortId {
    if feeder(stages, id) is some(from) { result.has((id.stage, from)) }
  }

  var found = List<(Int, Int)>()
  for at, each in stages {
    invariant every id: PortId {
      if id.stage < at and feeder(stages, id) is some(from) { found.has((id.stage, from)) }
    }

    for port, input in each.inputs {
      invariant every id: PortId {
        if id.is_before(at, port) and feeder(stages, id) is some(from) {
          found.has((id.stage, from))
        }
      }

      if input.peer is some(from) { found.push((at, from.stage)) }
    }
  }

  found
}

// In the cycle, each stage is fed by the next. The refusal follows the data instead, from the stage
// that's written first.
fn loop_refusal(stages: [Stage], cycle: [u32]) -> Refusal {
  flow = cycle.reversed()
  first = flow.find_min_by(at => at) else panic("a cycle has at least one stage")
  members = flow[first..] + flow[..first]
  names = members.map(at => stages[at].name)
  message = "the stages form a loop: {names.join(" -> ")} -> {names[0]}"
  Refusal { reason: :stage_loop, message, places: members.map(at => stages[at].place) }
}

// The claims above are written in terms of these definitions.

spec fn lists_each_once(order: [u32]) -> Bool {
  (every from in order { from < order.size })
    and (every from in 0..order.size {
      any to in 0..order.size { order[to] == from }
    })
    and every a in 0..order.size {
      every b in 0..a { order[a] != order[b] }
    }
}

// No stage is lost, repeated or changed, and every port is still connected to the same one.
pub spec fn is_rearranged(before: [Stage], after: [Stage], moves: Moves) -> Bool {
  after.size == before.size
    and moves.origin.size == before.size
    and every to, from in moves.origin {
      after[to].name == before[from].name
        and after[to].place == before[from].place
        and identical(after[to].settings, before[from].settings)
        and is_renumbered(before[from].inputs, after[to].inputs, moves)
        and is_renumbered(before[from].outputs, after[to].outputs, moves)
    }
}

spec fn is_renumbered(before: [Port], after: [Port], moves: Moves) -> Bool {
  after.size == before.size and every at, port in before {
    after[at] == Port { ..port, peer: after[at].peer }
      and if port.peer is some(id) {
        id.stage < moves.destination.size and after[at].peer == moves.apply(id)
      } else {
        after[at].peer is none
      }
  }
}

spec fn Moves.apply(self, id: PortId) -> PortId {
  require id.stage < @destination.size

  PortId { stage: @destination[id.stage], port: id.port }
}

// The stage that feeds an input.
spec fn feeder(stages: [Stage], id: PortId) -> Size? {
  if rules.has_port(stages, :input, id) {
    stages[id.stage].inputs[id.port].peer?.stage
  } else {
    none
  }
}

// A list of n items that has all of 0..n can't have any of them twice.
proof fn leaves_no_room_for_repeats(order: [u32]) {
  require every from in 0..order.size {
    any to in 0..order.size { order[to] == from }
  }

  claim every a in 0..order.size {
    every b in 0..a { order[a] != order[b] }
  }

  pigeonhole_in_range(range_list(0, order.size), from => first_at(order, from), 0, order.size)
  prove every a in 0..order.size { first_at(order, order[a]) == a }
}

spec fn first_at(order: [u32], from: Int) -> Int { order.find_where(each => each == from) else -1 }

proof fn feeders_end_up_first(before: [Stage], after: [Stage], moves: Moves) {
  require is_rearranged(before, after, moves)
  require every id: PortId {
    if feeder(before, id) is some(from) {
      from < before.size and moves.destination[from] < moves.destination[id.stage]
    }
  }

  claim rules.is_runnable(after)

  prove every to, each in after {
    every port, input in each.inputs {
      if input.peer is some(from) { from.stage < to }
    }
  } by {
    spec id = PortId { stage: moves.origin[to], port }
    prove is_renumbered(before[id.stage].inputs, each.inputs, moves)
    prove feeder(before, id) == before[id.stage].inputs[port].peer?.stage
  }
}

proof fn keeps_the_rules(before: [Stage], after: [Stage], moves: Moves) {
  require is_rearranged(before, after, moves), rules.is_wired(before)
  claim rules.is_wired(after)
  claim every known: Catalog {
    if rules.has_compatible_types(known, before) { rules.has_compatible_types(known, after) }
  }

  prove every from: PortId {
    every to: PortId {
      rules.has_peer(after, :output, from, to) == rules.has_peer(after, :input, to, from)
    }
  } by {
    was_the_same_port(before, after, moves, :output, from)
    was_the_same_port(before, after, moves, :input, to)
    prove rules.has_peer(before, :output, moves.undo(from), moves.undo(to))
      == rules.has_peer(before, :input, moves.undo(to), moves.undo(from))
  }

  prove every from: PortId {
    every to: PortId { rules.honors_label(after, from, to) }
  } by {
    was_the_same_port(before, after, moves, :output, from)
    was_the_same_port(before, after, moves, :input, to)
    prove rules.honors_label(before, moves.undo(from), moves.undo(to))
  }

  prove every a: PortId {
    every b: PortId { not rules.clash(after, a, b) }
  } by {
    was_the_same_port(before, after, moves, :output, a)
    was_the_same_port(before, after, moves, :output, b)
    prove not rules.clash(before, moves.undo(a), moves.undo(b))
  }
}

spec fn Moves.undo(self, id: PortId) -> PortId {
  PortId { stage: @origin.get(id.stage) else id.stage, port: id.port }
}

proof fn was_the_same_port(before: [Stage], after: [Stage], moves: Moves, side: Side, id: PortId) {
  require is_rearranged(before, after, moves)

  spec was = moves.undo(id)
  claim rules.has_port(after, side, id) == rules.has_port(before, side, was)
  claim if rules.has_port(after, side, id) {
    now = after[id.stage].ports(side)[id.port]
    then = before[was.stage].ports(side)[was.port]
    now.label == then.label
      and now.type == then.type
      and if now.peer is some(peer) { then.peer == moves.undo(peer) } else { then.peer is none }
  }
}
