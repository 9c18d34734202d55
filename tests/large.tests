// Programs generate chain strings too, so nothing may recurse or take quadratic time.
import chains { Catalog, OptionSpec, PortSpec, StageSpec }
import /src/sample

const size = 100_000

// Each stage feeds the one that's written before it.
fn backward_chain(last_input: Int) -> Text {
  List
    .filled_by(size, at => "[{if at == size - 1 { last_input } else { at + 1 }}]blur[{at}]")
    .join(";")
}

test "a long chain" {
  plan = chains.parse(sample.studio(), "blur=2,".repeat(size) + "screen")
  expect plan.connections.size == size and plan.open_inputs.size == 1
}

test "a long chain that's written backward" {
  plan = chains.parse(sample.studio(), backward_chain(size))
  expect plan.stages[0].inputs[0].label == "{size}" and plan.connections.size == size - 1
}

test "a long loop" {
  text = backward_chain(0)
  expect chains.parse(sample.studio(), text) fails refusal
    and refusal.reason == :stage_loop
    and refusal.places.size == size
    and refusal.explain(text).count("^^^^") == size
}

test "stages with many ports" {
  labels = List.filled_by(size / 2, at => "[{at}]").join("")
  plan = chains.parse(sample.studio(), "split={size}{labels},{labels}mix={size}")
  expect plan.connections.size == size and plan.open_outputs.size == 1
}

test "a label that's produced many times" {
  expect chains.parse(sample.studio(), "blur[a];".repeat(size)) fails refusal
    and refusal.places.size == size
}

test "a count that the catalog allows can't use up the memory" {
  count = each(2147483647, Size.largest())
  ports = List.filled(each(1, 200), PortSpec { name: "out", type: "image", count_option: "n" })
  option = OptionSpec { name: "n", accepts: :integer(0, count), default: :integer(count) }

  var known = Catalog.new()
  known.add(StageSpec { name: "split", options: [option], outputs: ports })
  known.add(StageSpec { name: "mix", options: [option], inputs: ports })
  expect chains.parse(known, each("split={count}", "mix={count}", "split")) fails refusal
    and refusal.reason == :too_many_ports
}

test "nor can many stages that each have a modest count" {
  // Each stage has 100,000 ports, so the eleventh is over the default limit.
  stage = "split=99999;"
  expect chains.parse(sample.studio(), stage.repeat(size)) fails refusal
    and refusal.reason == :too_many_ports
    and refusal.places.map(place => place.start) == [10 * stage.size]
}

test "a caller can raise the limit on ports" {
  plan = chains.parse(sample.studio(), "split=99999;".repeat(10) + "screen", max_ports: 1_000_001)
  expect plan.open_inputs.size + plan.open_outputs.size == 1_000_001
}
