// Puts stages in an order in which they can run.
part order_proofs

import ./catalog { Catalog }
import ./refusal { Refusal }
import ./rules
import ./side { Side }
import ./stage { Port, PortId, Stage }

// Returns the stages with each after all that feed it, and their peers renumbered to match.
pub fn runnable(stages: [Stage]) -> List<Stage> {
  proved require rules.is_wired(stages) and rules.peers_exist(stages)
  claim never panics
  claim if succeeds { rules.is_runnable(result) and rules.is_wired(result) }
  claim if succeeds {
    every known: Catalog {
      if rules.has_compatible_types(known, stages) { rules.has_compatible_types(known, result) }
    }
  }

  claim if succeeds {
    any moves: Moves { is_rearranged(stages, result, moves) }
  }

  // An order that's already runnable is kept.
  claim if rules.is_runnable(stages) { succeeds and is_in_same_order(stages, result) }
  claim if fails refusal { blames_a_loop(stages, refusal) }

  moves = feeders_first(stages)
  rearranged = rearrange(stages, moves)
  proof feeders_end_up_first(stages, rearranged, moves)
  proof keeps_the_rules(stages, rearranged, moves)
  rearranged
}

// Where each stage goes, and where the stage at each new position comes from.
pub type Moves { pub readonly destination: List<Size>, pub readonly origin: List<Size> }
  claim @destination.size == @origin.size
  claim every from, to in @destination { to < @origin.size and @origin[to] == from }
  claim every to, from in @origin { from < @destination.size and @destination[from] == to }

fn rearrange(stages: [Stage], moves: Moves) -> List<Stage> {
  proved require moves.origin.size == stages.size and rules.peers_exist(stages)
  claim never panics
  claim is_rearranged(stages, result, moves)

  moves.origin.map(from => {
    each = stages[from]
    Stage { ..each, inputs: renumber(each.inputs, moves), outputs: renumber(each.outputs, moves) }
  })
}

fn renumber(ports: [Port], moves: Moves) -> List<Port> {
  proved require every port in ports {
    if port.peer is some(id) { id.stage < moves.destination.size }
  }

  claim never panics
  claim is_renumbered(ports, result, moves)

  ports.map(port => Port {
    ..port,
    peer: port.peer.map(id => PortId { stage: moves.destination[id.stage], port: id.port }),
  })
}

// How far the search has got with a stage. A number is its index in the path or in the order.
type Mark = unseen | waiting(Size) | placed(Size)

// Takes the stages as they're written, and places each after first placing those that feed it.
// The graph library has such a search, but doesn't promise its order, or prove that a cycle is
// real.
fn feeders_first(stages: [Stage]) -> Moves {
  proved require rules.peers_exist(stages)
  claim never panics
  claim if succeeds {
    result.origin.size == stages.size and puts_feeders_first(stages, result)
  }

  claim if rules.is_runnable(stages) {
    succeeds and every to, from in result.origin { from == to }
  }

  claim if fails refusal { blames_a_loop(stages, refusal) }

  var marks = List<Mark>.filled(stages.size, :unseen), order = List<Size>()

  // Each of these inputs is waiting for the stage of the next.
  var path = List<PortId>()
  for start in 0..stages.size {
    invariant path.is_empty() and is_search(stages, marks, path, order)
    invariant every done in 0..start { marks[done] is :placed(_) }
    invariant if rules.is_runnable(stages) {
      order.size == start and every to, from in order { from == to }
    }

    if marks[start] is not :unseen { continue }

    marks[start] = :waiting(0)
    path.push(PortId { stage: start, port: 0 })
    while path.last() is some(id) {
      invariant is_search(stages, marks, path, order)
      invariant every done in 0..start { marks[done] is :placed(_) }
      invariant marks[start] is not :unseen
      invariant if rules.is_runnable(stages) {
        path.size <= 1
          and order.size + path.size == start + 1
          and (every each in path { each.stage == start })
          and every to, from in order { from == to }
      }

      decreases (marks.count(mark => mark is :unseen), path.size, inputs_left(stages, path))

      input = stages[id.stage].inputs.get(id.port) else {
        marks[id.stage] = :placed(order.size)
        order.push(id.stage)
        _ = path.pop()
        continue
      }

      if input.peer is some(from) and marks[from.stage] is not :placed(_) {
        if marks[from.stage] is :waiting(depth) { fail loop_refusal(stages, path[depth..]) }

        marks[from.stage] = :waiting(path.size)
        path.push(PortId { stage: from.stage, port: 0 })
      } else {
        path[path.size - 1].port += 1
      }
    }
  }

  destination = marks.map(mark => if mark is :placed(at) { at } else { panic("all are placed") })
  Moves { destination, origin: order }
}

// Each input in the cycle is fed by the stage of the next. The refusal follows the data instead,
// from the stage that's written first.
fn loop_refusal(stages: [Stage], cycle: [PortId]) -> Refusal {
  proved require cycle.size > 0 and cycle.all_distinct(id => id.stage)
  proved require every at, id in cycle { feeder(stages, id) == cycle[next(at, cycle.size)].stage }
  claim blames_a_loop(stages, result)

  first = cycle.find_min_by(id => id.stage) else panic("a cycle has at least one stage")
  members = List.filled_by(cycle.size, step => {
    cycle[if step <= first { first - step } else { cycle.size + first - step }].stage
  })

  prove is_loop(stages, members)

  names = members.map(at => stages[at].name)
  message = "the stages form a loop: {names.join(" -> ")} -> {names[0]}"
  Refusal { reason: :stage_loop, message, places: members.map(at => stages[at].place) }
}
