// What a chain string asks for, from its text to its plan. Only parse's claims use these
// definitions.
import ./catalog { Catalog }
import ./declaration { Declaration }
import ./misfits
import ./node { Node }
import ./order { Moves }
import ./plan { Plan }
import ./refusal { Refusal }
import ./rules
import ./stage { PortId, Stage }
import ./syntax { Call }
import ./wiring

// The plan is what these calls ask for, and nothing more. Each node is a call with the settings and
// the ports that it gets from the catalog, and the moves say where it is in the plan.
pub spec fn is_plan_for(known: Catalog, calls: [Call], max_ports: Size, found: Plan) -> Bool {
  any nodes: List<Node> {
    node.are_resolved(known, calls, nodes)
      and node.total_ports(nodes) <= max_ports
      and keeps_a_runnable_order(nodes, found.stages)
      and any moves: Moves { follows(nodes, found.stages, moves) }
  }
}

// The calls do have the mistake that the refusal names, and its places are the ones involved.
pub spec fn is_refusal_for(
  known: Catalog,
  calls: [Call],
  max_ports: Size,
  refusal: Refusal,
) -> Bool {
  node.blames_a_call(known, calls, max_ports, refusal) or any nodes: List<Node> {
    node.are_resolved(known, calls, nodes)
      and node.total_ports(nodes) <= max_ports
      and blames_the_wiring(known, nodes, refusal)
  }
}

// The calls make a plan, which doesn't fit what's declared in the way that the refusal says.
pub spec fn is_misfit_for(
  known: Catalog,
  calls: [Call],
  max_ports: Size,
  declared: Declaration,
  text_size: Size,
  refusal: Refusal,
) -> Bool {
  any found: Plan {
    is_plan_for(known, calls, max_ports, found)
      and plan.is_attached(known, declared, found)
      and (misfits.blames_ports(known, declared, found, refusal)
        or misfits.blames_an_entry(declared, found, text_size, refusal))
  }
}

spec fn blames_the_wiring(known: Catalog, nodes: [Node], refusal: Refusal) -> Bool {
  wiring.blames_a_label(nodes, refusal) or any stages: List<Stage> {
    wiring.is_wiring_of(nodes, stages)
      and rules.is_wired(stages)
      and if rules.has_compatible_types(known, stages) {
        order.blames_a_loop(stages, refusal)
      } else {
        wiring.blames_a_connection(known, stages, refusal)
      }
  }
}

// Each node is there once, with its settings, ports and labels, and two ports are connected exactly
// when a label or a comma joins them.
spec fn follows(nodes: [Node], stages: [Stage], moves: Moves) -> Bool {
  stages.size == nodes.size
    and moves.origin.size == nodes.size
    and (every at, written in moves.origin { wiring.is_made_from(stages[at], nodes[written]) })
    and every from: PortId {
      every to: PortId {
        rules.has_peer(stages, :input, to, from)
          == wiring.belong_together(nodes, moves.undo(from), moves.undo(to))
      }
    }
}

spec fn keeps_a_runnable_order(nodes: [Node], stages: [Stage]) -> Bool {
  stages.size == nodes.size
    and (not flows_forward(nodes)
      or every at, each in nodes { stages[at].place == each.name.place })
}

// Each stage is written after all that feed it.
spec fn flows_forward(nodes: [Node]) -> Bool {
  every from: PortId {
    every to: PortId {
      not wiring.belong_together(nodes, from, to) or from.stage < to.stage
    }
  }
}

// The steps' claims add up to parse's.
pub proof fn survives_ordering(nodes: [Node], wired: [Stage], ordered: [Stage]) {
  require wiring.is_wiring_of(nodes, wired)
  require any moves: Moves { order.is_rearranged(wired, ordered, moves) }
  require if rules.is_runnable(wired) { order.is_in_same_order(wired, ordered) }
  claim any moves: Moves { follows(nodes, ordered, moves) }
  claim keeps_a_runnable_order(nodes, ordered)

  if flows_forward(nodes) {
    prove every at, each in wired {
      every port, input in each.inputs {
        if input.peer is some(from) { from.stage < at }
      }
    } by {
      prove rules.has_peer(wired, :input, PortId { stage: at, port }, input.peer)
    }
  }
}

pub spec fn is_inside(text: Str, refusal: Refusal) -> Bool {
  every place in refusal.places { place.end <= text.size }
}

// Each place of a refusal is that of a name, a label or an argument, which the reader found.
pub proof fn blames_what_was_read(
  known: Catalog,
  text: Str,
  calls: [Call],
  max_ports: Size,
  refusal: Refusal,
) {
  require every call in calls { syntax.is_call_in(text, call) }
  require is_refusal_for(known, calls, max_ports, refusal)
  claim is_inside(text, refusal)

  prove if node.blames_a_call(known, calls, max_ports, refusal) { is_inside(text, refusal) }
  prove every nodes: List<Node> {
    if node.are_resolved(known, calls, nodes) and wiring.blames_a_label(nodes, refusal) {
      is_inside(text, refusal)
    }
  }
}

// Each place of a refusal for a misfit is that of a name or a label, or is the end of the text.
pub proof fn misfit_is_inside(
  known: Catalog,
  text: Str,
  calls: [Call],
  max_ports: Size,
  declared: Declaration,
  refusal: Refusal,
) {
  require text.size <= Size.max_items()
  require every call in calls { syntax.is_call_in(text, call) }
  require is_misfit_for(known, calls, max_ports, declared, text.size, refusal)
  claim is_inside(text, refusal)

  prove every found: Plan {
    if is_plan_for(known, calls, max_ports, found)
        and misfits.blames_ports(known, declared, found, refusal) {
      is_inside(text, refusal)
    }
  } by {
    ports_are_inside(known, text, calls, max_ports, found)
  }
}

proof fn ports_are_inside(known: Catalog, text: Str, calls: [Call], max_ports: Size, found: Plan) {
  require every call in calls { syntax.is_call_in(text, call) }
  require is_plan_for(known, calls, max_ports, found)
  claim has_ports_inside(text, found)
}

spec fn has_ports_inside(text: Str, found: Plan) -> Bool {
  every each in found.stages {
    (every port in each.inputs { port.place.end <= text.size })
      and every port in each.outputs { port.place.end <= text.size }
  }
}
