// The definitions that order.stet's claims use, and the lemmas that prove them.
part of order

spec fn lists_each_once(order: [u32]) -> Bool {
  (every from in order { from < order.size })
    and (every from in 0..order.size {
      any to in 0..order.size { order[to] == from }
    })
    and every a in 0..order.size {
      every b in 0..a { order[a] != order[b] }
    }
}

// No stage is lost, repeated or changed, and every port is still connected to the same one.
pub spec fn is_rearranged(before: [Stage], after: [Stage], moves: Moves) -> Bool {
  after.size == before.size
    and moves.origin.size == before.size
    and every to, from in moves.origin {
      after[to].name == before[from].name
        and after[to].place == before[from].place
        and identical(after[to].settings, before[from].settings)
        and is_renumbered(before[from].inputs, after[to].inputs, moves)
        and is_renumbered(before[from].outputs, after[to].outputs, moves)
    }
}

spec fn is_renumbered(before: [Port], after: [Port], moves: Moves) -> Bool {
  after.size == before.size and every at, port in before {
    after[at] == Port { ..port, peer: after[at].peer }
      and if port.peer is some(id) {
        id.stage < moves.destination.size and after[at].peer == moves.apply(id)
      } else {
        after[at].peer is none
      }
  }
}

spec fn Moves.apply(self, id: PortId) -> PortId {
  require id.stage < @destination.size

  PortId { stage: @destination[id.stage], port: id.port }
}

// The stage that feeds an input.
spec fn feeder(stages: [Stage], id: PortId) -> Size? {
  if rules.has_port(stages, :input, id) {
    stages[id.stage].inputs[id.port].peer?.stage
  } else {
    none
  }
}

// A list of n items that has all of 0..n can't have any of them twice.
proof fn leaves_no_room_for_repeats(order: [u32]) {
  require every from in 0..order.size {
    any to in 0..order.size { order[to] == from }
  }

  claim every a in 0..order.size {
    every b in 0..a { order[a] != order[b] }
  }

  pigeonhole_in_range(range_list(0, order.size), from => first_at(order, from), 0, order.size)
}

spec fn first_at(order: [u32], from: Int) -> Int { order.find_where(each => each == from) else -1 }

proof fn feeders_end_up_first(before: [Stage], after: [Stage], moves: Moves) {
  require is_rearranged(before, after, moves)
  require every id: PortId {
    if feeder(before, id) is some(from) {
      from < before.size and moves.destination[from] < moves.destination[id.stage]
    }
  }

  claim rules.is_runnable(after)

  prove every to, each in after {
    every port, input in each.inputs {
      if input.peer is some(from) { from.stage < to }
    }
  } by {
    spec id = PortId { stage: moves.origin[to], port }
    prove is_renumbered(before[id.stage].inputs, each.inputs, moves)
  }
}

proof fn keeps_the_rules(before: [Stage], after: [Stage], moves: Moves) {
  require is_rearranged(before, after, moves), rules.is_wired(before)
  claim rules.is_wired(after)
  claim every known: Catalog {
    if rules.has_compatible_types(known, before) { rules.has_compatible_types(known, after) }
  }

  prove every from: PortId {
    every to: PortId {
      rules.has_peer(after, :output, from, to) == rules.has_peer(after, :input, to, from)
    }
  } by {
    // Follow the output back to where it was,
    was_the_same_port(before, after, moves, :output, from)

    // and the input too. The two were paired there.
    was_the_same_port(before, after, moves, :input, to)
  }

  prove every from: PortId {
    every to: PortId { rules.honors_label(after, from, to) }
  } by {
    // The output has the label and the peer that it had,
    was_the_same_port(before, after, moves, :output, from)

    // and so does the input.
    was_the_same_port(before, after, moves, :input, to)
  }

  prove every a: PortId {
    every b: PortId { not rules.clash(after, a, b) }
  } by {
    // One output has the label that it had,
    was_the_same_port(before, after, moves, :output, a)

    // and so does the other, so they would have clashed before.
    was_the_same_port(before, after, moves, :output, b)
  }
}

spec fn Moves.undo(self, id: PortId) -> PortId {
  PortId { stage: @origin.get(id.stage) else id.stage, port: id.port }
}

proof fn was_the_same_port(before: [Stage], after: [Stage], moves: Moves, side: Side, id: PortId) {
  require is_rearranged(before, after, moves)

  spec was = moves.undo(id)
  claim rules.has_port(after, side, id) == rules.has_port(before, side, was)
  claim if rules.has_port(after, side, id) {
    now = after[id.stage].ports(side)[id.port]
    then = before[was.stage].ports(side)[was.port]
    now.label == then.label
      and now.type == then.type
      and if now.peer is some(peer) { then.peer == moves.undo(peer) } else { then.peer is none }
  }
}
