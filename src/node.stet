// Looks a call up in the catalog, to find its settings and its ports.
import ./catalog { Catalog, PortSpec }
import ./expansion { ports_for }
import ./options { Setting }
import ./raising
import ./refusal { Place, Refusal }
import ./side { Side }
import ./syntax { Call, Word }

// One side of a node, with an item in specs for each port. The labels belong to the first ports.
pub data Ports { specs: List<PortSpec>, labels: List<Word> } where labels.size <= specs.size

// A stage that hasn't been connected yet.
pub data Node {
  name: Word,
  settings: List<Setting>,
  inputs: Ports,
  outputs: Ports,
  follows_comma: Bool,
}

pub fn Node.ports(self, side: Side) -> read Ports {
  if side is :input { @inputs } else { @outputs }
}

// Returns a node for each call, unless they'd have more than max_ports ports between them.
pub fn resolve_all(catalog: Catalog, calls: [Call], max_ports: Size) -> List<Node> {
  claim if succeeds { are_resolved(catalog, calls, result) }
  claim if succeeds { total_ports(result) <= max_ports }
  claim if fails refusal { blames_a_call(catalog, calls, max_ports, refusal) }

  var nodes = List<Node>(), room = max_ports
  nodes.reserve(calls.size)
  for at, call in calls {
    invariant nodes.size == at and room == max_ports - total_ports(nodes)
    invariant are_resolved(catalog, calls[..at], nodes)

    node = resolve(catalog, call, room) else {
      message =
        "the stages have more than {max_ports.with_noun("port", "ports")} in all (max_ports)"
      fail Refusal { reason: :too_many_ports, message, places: [call.name.place] }
    }

    room -= node.inputs.specs.size + node.outputs.specs.size
    nodes.push(node)
  }

  nodes
}

// Returns none if there isn't room for this many more ports.
fn resolve(catalog: Catalog, call: Call, room: Size) -> Node? {
  claim never panics
  claim if succeeds and result is some(node) {
    is_resolved(catalog, call, node) and total_ports([node]) <= room
  }

  claim if succeeds and result is none { lacks_room(catalog, call, room) }
  claim if fails refusal { blames_this_call(catalog, call, room, refusal) }

  stage = catalog.get(call.name.text) else {
    message = "there's no stage named {call.name.text}"
    fail Refusal { reason: :unknown_stage, message, places: [call.name.place] }
  }

  bound = options.bind(call.name, stage.options, call.arguments)
  settings = raising.raise_counts(stage, call, bound)
  input_specs = try expansion.expand(stage.inputs, settings, room)
  output_specs = try expansion.expand(stage.outputs, settings, room - input_specs.size)
  inputs = label_ports(call.name, :input, input_specs, call.input_labels)
  outputs = label_ports(call.name, :output, output_specs, call.output_labels)
  Node { name: call.name, settings, inputs, outputs, follows_comma: call.follows_comma }
}

// Gives the labels to the first ports, and fails at the first label that has none.
fn label_ports(stage: Word, side: Side, take specs: List<PortSpec>, labels: [Word]) -> Ports {
  if labels.get(specs.size) is some(extra) {
    count = specs.size.with_noun(side.name, "{side.name}s")
    message = "{stage.text} has {count}, so there's no port for [{extra.text}]"
    fail Refusal { reason: :too_many_labels, message, places: [extra.place] }
  }

  Ports { specs, labels: copy labels }
}

// The claims above are written in terms of these definitions.

pub spec fn are_resolved(catalog: Catalog, calls: [Call], nodes: [Node]) -> Bool {
  nodes.size == calls.size and every at, call in calls { is_resolved(catalog, call, nodes[at]) }
}

// This settles each of the node's fields, so a call has at most one such node.
pub spec fn is_resolved(catalog: Catalog, call: Call, node: Node) -> Bool {
  catalog.get(call.name.text) is some(stage)
    and node.name == call.name
    and node.follows_comma == call.follows_comma
    and raising.are_settled(stage, call, node.settings)
    and options.conforms(node.settings, stage.options)
    and node.inputs.specs == ports_for(stage.inputs, node.settings)
    and node.outputs.specs == ports_for(stage.outputs, node.settings)
    and node.inputs.labels == call.input_labels
    and node.outputs.labels == call.output_labels
}

// The refusal is for the first call that has a mistake.
pub spec fn blames_a_call(
  catalog: Catalog,
  calls: [Call],
  max_ports: Size,
  refusal: Refusal,
) -> Bool {
  any earlier: List<Node> {
    earlier.size < calls.size
      and are_resolved(catalog, calls[..earlier.size], earlier)
      and total_ports(earlier) <= max_ports
      and blames_this_call(catalog, calls[earlier.size], max_ports - total_ports(earlier), refusal)
  }
}

spec fn blames_this_call(catalog: Catalog, call: Call, room: Int, refusal: Refusal) -> Bool {
  stage = catalog.get(call.name.text)
    else return refusal.reason == :unknown_stage and refusal.places == [call.name.place]

  match refusal.reason {
    :too_many_ports => lacks_room(catalog, call, room) and refusal.places == [call.name.place]
    :too_many_labels => any settings: List<Setting> {
      raising.are_settled(stage, call, settings)
        and (is_first_extra(refusal.places, call.input_labels, ports_for(stage.inputs, settings))
          or is_first_extra(refusal.places, call.output_labels, ports_for(stage.outputs, settings)))
    }
    else => options.blames_an_option(call.name, stage.options, call.arguments, refusal)
  }
}

spec fn lacks_room(catalog: Catalog, call: Call, room: Int) -> Bool {
  catalog.get(call.name.text) is some(stage) and any settings: List<Setting> {
    raising.are_settled(stage, call, settings)
      and ports_for(stage.inputs, settings).size + ports_for(stage.outputs, settings).size > room
  }
}

// The one place is that of the first label that has no port.
spec fn is_first_extra(places: [Place], labels: [Word], ports: [PortSpec]) -> Bool {
  ports.size < labels.size and places == [labels[ports.size].place]
}

pub spec fn total_ports(nodes: [Node]) -> Int {
  nodes.sum(node => node.inputs.specs.size + node.outputs.specs.size)
}
