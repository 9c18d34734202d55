// Programs generate chain strings too, so nothing may recurse or take quadratic time.
import chains { Catalog, Declaration, Entry, OptionSpec, PortSpec, StageSpec }
import /src/sample

const size = 100_000

// Each stage feeds the one that's written before it.
fn backward_chain(last_input: Int) -> Text {
  List
    .filled_by(size, at => "[{if at == size - 1 { last_input } else { at + 1 }}]blur[{at}]")
    .join(";")
}

test "a long chain" {
  plan = chains.parse(sample.studio(), "blur=2,".repeat(size) + "screen")
  expect plan.connections.size == size and plan.open_inputs.size == 1
}

test "a long chain that's written backward" {
  plan = chains.parse(sample.studio(), backward_chain(size))
  expect plan.stages[0].inputs[0].label == "{size}" and plan.connections.size == size - 1
}

test "a long loop" {
  text = backward_chain(0)
  expect chains.parse(sample.studio(), text) fails refusal
    and refusal.reason == :stage_loop
    and refusal.places.size == size
    and refusal.explain(text).count("^") == "blur".size * size
}

test "stages with many ports" {
  labels = List.filled_by(size / 2, at => "[{at}]").join("")
  plan = chains.parse(sample.studio(), "split={size}{labels},{labels}mix={size}")
  expect plan.connections.size == size and plan.open_outputs.size == 1
}

test "stages whose many labels set their counts" {
  labels = List.filled_by(size, at => "[{at}]").join("")
  plan = chains.parse(sample.studio(), "split{labels},{labels}mix")
  expect plan.connections.size == size and plan.stages.all(stage => stage.integer("count") == size)
}

test "a label that's produced many times" {
  expect chains.parse(sample.studio(), "blur[a];".repeat(size)) fails refusal
    and refusal.places.size == size
}

test "a count that the catalog allows can't use up the memory" {
  count = each(2147483647, Size.largest())
  ports = List.filled(each(1, 200), PortSpec { name: "out", type: "image", count_option: "n" })
  option = OptionSpec { name: "n", accepts: :integer(0, count), default: :integer(count) }

  var known = Catalog.new()
  known.add(StageSpec { name: "split", options: [option], outputs: ports })
  known.add(StageSpec { name: "mix", options: [option], inputs: ports })
  expect chains.parse(known, each("split={count}", "mix={count}", "split")) fails refusal
    and refusal.reason == :too_many_ports
}

test "a huge count can't use up the memory beside one that the labels might raise" {
  huge = PortSpec { name: "in", type: "image", count_option: "n" }
  inputs = List.filled(200, huge) + [PortSpec { ..huge, count_option: "extra" }]
  option = OptionSpec { name: "n", accepts: :integer(0, Size.largest()), default: :integer(0) }
  extra = OptionSpec { ..option, name: "extra" }

  var known = Catalog.new()
  known.add(StageSpec { name: "mix", options: [option, extra], inputs })
  expect chains.parse(known, "[a]mix={Size.largest()}") fails refusal
    and refusal.reason == :too_many_ports
}

test "many stages that each have a modest count can't use up the memory" {
  // Each stage has 100,000 ports, so the eleventh is over the default limit.
  stage = "split=99999;"
  expect chains.parse(sample.studio(), stage.repeat(size)) fails refusal
    and refusal.reason == :too_many_ports
    and refusal.places.map(place => place.start) == [10 * stage.size]
}

test "a caller can raise the limit on ports" {
  plan = chains.parse(sample.studio(), "split=99999;".repeat(10) + "screen", max_ports: 1_000_001)
  expect plan.open_inputs.size + plan.open_outputs.size == 1_000_001
}

fn entries(prefix: Str, type: Str, count: Int) -> List<Entry> {
  List.filled_by(count, at => Entry { name: "{prefix}{at}", type })
}

test "many unlabeled ports, whose entries come after many that don't suit them" {
  // Half of the images have to make do with a mask.
  quarter = size / 4
  inputs = entries("s", "sound", 2 * quarter)
    + entries("m", "mask", quarter)
    + entries("i", "image", quarter)
  outputs = entries("v", "sound", 2 * quarter) + entries("o", "image", 2 * quarter)
  text = "threshold;".repeat(2 * quarter) + "echo;".repeat(2 * quarter)
  plan = chains.parse(sample.studio(), text, declared: Declaration.new(inputs, outputs))
  expect plan.attached_inputs.entry_of(plan.open_inputs[quarter]) == "m0"
  expect plan.attached_inputs.entry_of(plan.open_inputs[size - 1]) == "s{2 * quarter - 1}"
  expect plan.attached_outputs.entry_of(plan.open_outputs[quarter]) == "o{quarter}"
}

test "many leftover outputs, of a stage that only feeds another after many labels" {
  labels = List.filled_by(size / 2, at => "[out{size - 1 - at}]").join("")
  declared = Declaration.new(outputs: entries("out", "image", size))
  plan = chains.parse(sample.studio(), "split={size}{labels},blur", declared: declared)
  expect plan.attached_outputs.entry_of(plan.open_outputs[size - 1]) == "out0"
  expect plan.attached_outputs.entry_of(plan.open_outputs[size / 2]) == "out1"
}

test "many labeled ports, with an entry each or one between them" {
  text = List.filled_by(size, at => "[in0]blur[out{size - 1 - at}]").join(";")
  declared = Declaration.new(entries("in", "image", 1), entries("out", "image", size))
  plan = chains.parse(sample.studio(), text, declared: declared)
  expect plan.attached_inputs.ports_of("in0") == plan.open_inputs
  expect plan.attached_outputs.entry_of(plan.open_outputs[0]) == "out{size - 1}"
}

test "many ports that no entry suits" {
  declared = Declaration.new(entries("in", "sound", size), entries("out", "sound", size))
  expect chains.parse(sample.studio(), "blur;".repeat(size), declared: declared) fails refusal
    and refusal.reason == :unattached_port
    and refusal.places.size == size
    and refusal.message.ends_with("in8, in9 and 99990 more)")
}

test "many labels for one single-use input" {
  declared = Declaration.new([Entry { name: "in", type: "image", is_single_use: true }])
  expect chains.parse(sample.studio(), "[in]blur;".repeat(size), declared: declared) fails refusal
    and refusal.reason == :single_use_shared
    and refusal.places.size == size
}
