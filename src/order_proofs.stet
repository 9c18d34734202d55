// The definitions that order.stet's claims use, and the lemmas that prove them.
part of order

// The refusal is at the names of the stages of a loop.
pub spec fn blames_a_loop(stages: [Stage], refusal: Refusal) -> Bool {
  refusal.reason == :stage_loop and any members: List<Size> {
    is_loop(stages, members)
      and refusal.places.size == members.size
      and every at, member in members { refusal.places[at] == stages[member].place }
  }
}

// Each of these stages feeds the next, and the last feeds the first, which is written first.
pub spec fn is_loop(stages: [Stage], members: [Size]) -> Bool {
  members.size > 0
    and members.all_distinct(member => member)
    and (every member in members { members[0] <= member < stages.size })
    and every at, member in members { feeds(stages, member, members[next(at, members.size)]) }
}

pub spec fn feeds(stages: [Stage], from: Size, to: Size) -> Bool {
  to < stages.size and any input in stages[to].inputs { input.peer?.stage == from }
}

// The index after this one, in a circle of this size.
pub spec fn next(at: Int, size: Int) -> Int {
  if at + 1 == size { 0 } else { at + 1 }
}

pub spec fn is_in_same_order(before: [Stage], after: [Stage]) -> Bool {
  after.size == before.size and every at, each in after { each.place == before[at].place }
}

// No stage is lost, repeated or changed, and every port is still connected to the same one.
pub spec fn is_rearranged(before: [Stage], after: [Stage], moves: Moves) -> Bool {
  after.size == before.size
    and moves.origin.size == before.size
    and every to, from in moves.origin {
      after[to].name == before[from].name
        and after[to].place == before[from].place
        and identical(after[to].settings, before[from].settings)
        and is_renumbered(before[from].inputs, after[to].inputs, moves)
        and is_renumbered(before[from].outputs, after[to].outputs, moves)
    }
}

spec fn is_renumbered(before: [Port], after: [Port], moves: Moves) -> Bool {
  after.size == before.size and every at, port in before {
    after[at] == Port { ..port, peer: after[at].peer }
      and if port.peer is some(id) {
        id.stage < moves.destination.size and after[at].peer == moves.apply(id)
      } else {
        after[at].peer is none
      }
  }
}

spec fn Moves.apply(self, id: PortId) -> PortId {
  require id.stage < @destination.size

  PortId { stage: @destination[id.stage], port: id.port }
}

// The stage that feeds an input.
spec fn feeder(stages: [Stage], id: PortId) -> Size? {
  if rules.has_port(stages, :input, id) {
    stages[id.stage].inputs[id.port].peer?.stage
  } else {
    none
  }
}

spec fn puts_feeders_first(stages: [Stage], moves: Moves) -> Bool {
  moves.origin.size == stages.size and every id: PortId {
    if feeder(stages, id) is some(from) {
      from < stages.size and moves.destination[from] < moves.destination[id.stage]
    }
  }
}

// What's true at each step of feeders_first.
spec fn is_search(stages: [Stage], marks: [Mark], path: [PortId], order: [Size]) -> Bool {
  marks.size == stages.size
    and marks.count(mark => mark is :unseen) + path.size + order.size == stages.size
    // The marks agree with the path and the order.
    and (every stage, mark in marks {
      match mark {
        :unseen => true
        :waiting(at) => at < path.size and path[at].stage == stage
        :placed(at) => at < order.size and order[at] == stage
      }
    })
    and (every at, id in path {
      id.stage < marks.size
        and marks[id.stage] is :waiting(depth)
        and depth == at
        and id.port <= stages[id.stage].inputs.size
    })
    and (every at, stage in order {
      stage < marks.size and marks[stage] is :placed(to) and to == at
    })
    and (every at in 1..path.size { feeder(stages, path[at - 1]) == path[at].stage })
    // An input is only passed once its feeder has been placed.
    and every id: PortId {
      if feeder(stages, id) is some(from) {
        from < marks.size and match marks[id.stage] {
          :unseen => true
          :waiting(at) => id.port >= path[at].port or marks[from] is :placed(_)
          :placed(at) => marks[from] is :placed(earlier) and earlier < at
        }
      }
    }
}

spec fn inputs_left(stages: [Stage], path: [PortId]) -> Int {
  id = path.last() else return 0
  if id.stage < stages.size { max(stages[id.stage].inputs.size - id.port, 0) } else { 0 }
}

proof fn feeders_end_up_first(before: [Stage], after: [Stage], moves: Moves) {
  require is_rearranged(before, after, moves), puts_feeders_first(before, moves)
  claim rules.is_runnable(after)

  prove every to, each in after {
    every port, input in each.inputs {
      if input.peer is some(from) { from.stage < to }
    }
  } by {
    spec id = PortId { stage: moves.origin[to], port }
    prove is_renumbered(before[id.stage].inputs, each.inputs, moves)
  }
}

proof fn keeps_the_rules(before: [Stage], after: [Stage], moves: Moves) {
  require is_rearranged(before, after, moves), rules.is_wired(before)
  claim rules.is_wired(after)
  claim every known: Catalog {
    if rules.has_compatible_types(known, before) { rules.has_compatible_types(known, after) }
  }

  prove every from: PortId {
    every to: PortId {
      rules.has_peer(after, :output, from, to) == rules.has_peer(after, :input, to, from)
    }
  } by {
    // Follow the output back to where it was,
    was_the_same_port(before, after, moves, :output, from)

    // and the input too. The two were paired there.
    was_the_same_port(before, after, moves, :input, to)
  }

  prove every from: PortId {
    every to: PortId { rules.honors_label(after, from, to) }
  } by {
    // The output has the label and the peer that it had,
    was_the_same_port(before, after, moves, :output, from)

    // and so does the input.
    was_the_same_port(before, after, moves, :input, to)
  }

  prove every a: PortId {
    every b: PortId { not rules.clash(after, a, b) }
  } by {
    // One output has the label that it had,
    was_the_same_port(before, after, moves, :output, a)

    // and so does the other, so they would have clashed before.
    was_the_same_port(before, after, moves, :output, b)
  }
}

pub spec fn Moves.undo(self, id: PortId) -> PortId {
  PortId { stage: @origin.get(id.stage) else id.stage, port: id.port }
}

proof fn was_the_same_port(before: [Stage], after: [Stage], moves: Moves, side: Side, id: PortId) {
  require is_rearranged(before, after, moves)

  spec was = moves.undo(id)
  claim rules.has_port(after, side, id) == rules.has_port(before, side, was)
  claim if rules.has_port(after, side, id) {
    now = after[id.stage].ports(side)[id.port]
    then = before[was.stage].ports(side)[was.port]
    now.label == then.label
      and now.type == then.type
      and if now.peer is some(peer) { then.peer == moves.undo(peer) } else { then.peer is none }
  }
}
