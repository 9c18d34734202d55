// Counts that aren't written and that the labels set, as a caller sees them.
import chains { Catalog, Declaration, Entry, OptionSpec, Plan, Port, Setting, StageSpec }
import /src/sample

// The studio, with counts from 1 to 16, and stages whose ports are counted in other ways.
fn catalog() -> Catalog {
  count = OptionSpec { name: "count", accepts: :integer(1, 16), default: :integer(2) }
  required = OptionSpec { ..count, default: none }
  both = ["pictures", "sounds"].map(name => OptionSpec { ..count, name, default: :integer(1) })
  image = sample.port("image", "image")
  images = sample.port("image", "image", "count")
  tracks = sample.port("track", "sound", "count")
  pictures = sample.port("image", "image", "pictures")
  sounds = sample.port("track", "sound", "sounds")

  var known = sample.studio(count.accepts)
  sample.add_all(edit known, [
    StageSpec { name: "stack", options: [count], inputs: [image, images], outputs: [image] },
    StageSpec { name: "concat", options: [count], inputs: [images, tracks], outputs: [image] },
    StageSpec { name: "each", options: [count], inputs: [images], outputs: [images] },
    StageSpec { name: "mux", options: both, inputs: [pictures, sounds], outputs: [image] },
    StageSpec { name: "grid", options: [required], inputs: [images], outputs: [image] },
    StageSpec { name: "mute", options: both, inputs: [pictures, sounds], outputs: [pictures] },
    StageSpec { name: "sonify", options: both, inputs: [pictures], outputs: [sounds] },
  ])

  known
}

fn parse(text: Str) -> Plan { chains.parse(catalog(), text) }

fn blame(text: Str, max_ports: Size = 1000) -> Text {
  sample.blame(text, each => { _ = chains.parse(catalog(), each, max_ports) })
}

// Lists each port's label, or else its type.
fn listed(ports: [Port]) -> Text { ports.map(port => port.label else port.type).join(" ") }

// Describes the last stage's inputs, its options and its outputs.
fn shape(text: Str) -> Text {
  stage = parse(text).stages.last() else panic("a plan has a stage")
  values = stage.settings.map(setting => "{setting.value}").join(":")
  "{listed(stage.inputs)} > {values} > {listed(stage.outputs)}"
}

test "three branches need no counts" {
  plan = parse("[in]split[a][b][c];[b]blur[d];[a][d][c]mix")
  raised = Setting { name: "count", value: :integer(3), place: none }
  expect plan.stages[0].settings == [raised] and plan.stages[2].settings == [raised]
  expect plan.stages[0].integer("count") == 3 and plan.stages[2].integer("count") == 3
  expect plan.connections == parse("[in]split=3[a][b][c];[b]blur[d];[a][d][c]mix=3").connections
}

test "fewer labels don't lower a count, and a neighbor doesn't raise one" {
  expect parse("split[a],blur").stages[0].integer("count") == 2
  expect shape("[a]mix") == "a image > 2 > image"
  expect shape("split=3,mix") == "image image > 2 > image"

  plan = parse("blur,[a][b][c]mix")
  expect plan.stages[1].integer("count") == 3
  expect plan.connections.is_empty() and plan.open_outputs.map(id => id.stage) == [0, 1]
}

// A written count stays, even if it's the same as the default.
expect blame("[a][b][c]mix=2") == "too_many_labels [c]@6"
expect shape("[a][b][c]mix=4") == "a b c image > 4 > image"
expect blame("[a][b][c]mix[x][y]") == "too_many_labels [y]@15"

// The side's other ports take labels too, and one option may count several runs of ports.
expect shape("[a][b][c][d]stack") == "a b c d > 3 > image"
expect shape("[a][b][c][d][e]concat") == "a b c d e sound > 3 > image"

test "a raised count's ports are in the catalog's order" {
  plan = parse("[a][b][c][d][e]concat")
  expect plan.open_inputs.map(id => plan.input(id).type).join(" ")
    == "image image image sound sound sound"
}

test "both sides follow a count, and the larger one stands" {
  expect shape("[a][b][c]each") == "a b c > 3 > image image image"
  expect parse("[a][b][c]each").open_outputs.size == 3
  expect shape("[a][b][c]each[w][x][y][z]") == "a b c image > 4 > w x y z"
  expect parse("[a][b][c]each[w][x][y][z]").open_inputs.size == 4
  expect shape("[a][b][c][d]each[x][y][z]") == "a b c d > 4 > x y z image"
}

// A side with two unwritten counts raises neither, though the other side may raise one of them.
expect blame("[a][b][c]mux") == "too_many_labels [c]@6"
expect shape("[a][b][c]mux=sounds=1") == "a b c > 2:1 > image"
expect shape("[a][b][c][d]mux=1") == "a b c d > 1:3 > image"
expect shape("[a][b][c]mute[x][y]") == "a b c > 2:1 > x y"
expect blame("[a][b][c][d]mute[x][y]") == "too_many_labels [d]@9"
expect shape("[a][b]sonify[x][y][z]") == "a b > 2:3 > x y z"

expect blame("[a][b][c]grid") == "missing_option grid@9"

test "declared entries are attached to the raised ports, and raise nothing themselves" {
  picture = Entry { name: "in", type: "image" }
  declared = Declaration.new([picture], [Entry { name: "out", type: "image" }])
  plan = chains.parse(catalog(), "[in][in][in]mix", declared: declared)
  expect plan.open_inputs.size == 3 and plan.attached_inputs.ports_of("in") == plan.open_inputs

  expect chains.parse(catalog(), "[in]split[out][b][c]", declared: declared) fails refusal
    and refusal.reason == :unattached_port
    and refusal.places.map(place => (place.start, place.end)) == [(14, 17), (17, 20)]

  three = Declaration.new(["a", "b", "c"].map(name => Entry { ..picture, name }))
  expect chains.parse(catalog(), "mix", declared: three) fails refusal
    and refusal.reason == :unused_entry
}

test "a count stops at the most that its option accepts" {
  expect parse("[a]".repeat(16) + "mix").stages[0].integer("count") == 16
  expect blame("[a]".repeat(16) + "[b][c]mix") == "too_many_labels [b]@48"
  expect parse("[a]".repeat(16) + "[b]mix") fails refusal
    and refusal.message == "mix has 16 inputs, so there's no port for [b]"
}

// The ports that follow a raised count are limited like any others.
expect blame("[a][b][c]each", max_ports: 6) == "accepted"
expect blame("[a][b][c]each", max_ports: 5) == "too_many_ports each@9"
