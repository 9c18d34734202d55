// Looks a call up in the catalog, to find its settings and its ports.
import ./catalog { Catalog, PortSpec }
import ./options { Setting }
import ./refusal { Refusal }
import ./syntax { Call, Word }

pub type Side = input | output

pub fn Side.opposite(self) -> Side {
  if self is :input { :output } else { :input }
}

// One side of a node, with an item in specs for each port. The labels belong to the first ports.
pub data Ports { specs: List<PortSpec>, labels: List<Word> } where labels.size <= specs.size

// A stage that hasn't been connected yet.
pub data Node {
  name: Word,
  settings: List<Setting>,
  inputs: Ports,
  outputs: Ports,
  follows_comma: Bool,
}

pub fn Node.ports(self, side: Side) -> read Ports {
  if side is :input { @inputs } else { @outputs }
}

pub fn resolve(catalog: Catalog, call: Call) -> Node {
  claim if succeeds {
    result.name == call.name and result.follows_comma == call.follows_comma
  }

  claim if succeeds {
    result.inputs.labels == call.input_labels and result.outputs.labels == call.output_labels
  }

  claim if succeeds { catalog.accepts(result.name.text, result.settings) }

  stage = catalog.get(call.name.text) else {
    message = "there's no stage named {call.name.text}"
    fail Refusal { reason: :unknown_stage, message, places: [call.name.place] }
  }

  settings = options.bind(call.name, stage.options, call.arguments)
  inputs = attach(call.name, :input, expand(stage.inputs, settings), call.input_labels)
  outputs = attach(call.name, :output, expand(stage.outputs, settings), call.output_labels)
  Node { name: call.name, settings, inputs, outputs, follows_comma: call.follows_comma }
}

// Repeats each spec once for every port that it stands for.
fn expand(specs: [PortSpec], settings: [Setting]) -> List<PortSpec> {
  specs.flat_map(spec => List.filled(port_count(spec, settings), spec))
}

fn port_count(spec: PortSpec, settings: [Setting]) -> Size {
  name = spec.count_option else return 1
  if settings.first_where(setting => setting.name == name)?.value is some(:integer(count)) {
    return count
  }

  panic("a catalog only lets an integer option count ports")
}

fn attach(stage: Word, side: Side, take specs: List<PortSpec>, labels: [Word]) -> Ports {
  if labels.get(specs.size) is some(extra) {
    count = specs.size.with_noun(side.name, "{side.name}s")
    message = "{stage.text} has {count}, so there's no port for [{extra.text}]"
    fail Refusal { reason: :too_many_labels, message, places: [extra.place] }
  }

  Ports { specs, labels: copy labels }
}
