// Programs generate chain strings too, so nothing may recurse or take quadratic time.
import chains
import /src/sample

const size = 100_000

// Each stage feeds the one that's written before it.
fn backward_chain(last_input: Int) -> Text {
  List
    .filled_by(size, at => "[{if at == size - 1 { last_input } else { at + 1 }}]blur[{at}]")
    .join(";")
}

test "a long chain" {
  plan = chains.parse(sample.studio(), "blur=2,".repeat(size) + "screen")
  expect plan.connections.size == size and plan.open_inputs.size == 1
}

test "a long chain that's written backward" {
  plan = chains.parse(sample.studio(), backward_chain(size))
  expect plan.stages[0].inputs[0].label == "{size}" and plan.connections.size == size - 1
}

test "a long loop" {
  text = backward_chain(0)
  expect chains.parse(sample.studio(), text) fails refusal
    and refusal.reason == :stage_loop
    and refusal.places.size == size
    and refusal.explain(text).count("^^^^") == size
}

test "stages with many ports" {
  labels = List.filled_by(size / 2, at => "[{at}]").join("")
  plan = chains.parse(sample.studio(), "split={size}{labels},{labels}mix={size}")
  expect plan.connections.size == size and plan.open_outputs.size == 1
}

test "a label that's produced many times" {
  expect chains.parse(sample.studio(), "blur[a];".repeat(size)) fails refusal
    and refusal.places.size == size
}
