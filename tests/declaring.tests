// Declared inputs and outputs, as a caller sees them.
import chains { Catalog, Declaration, Entry, Plan, PortId, PortSpec, StageSpec }

fn catalog() -> Catalog {
  picture = PortSpec { name: "picture", type: "image" }
  stencil = PortSpec { name: "stencil", type: "mask" }
  voice = PortSpec { name: "voice", type: "audio" }

  var known = Catalog.new()
  known.add(StageSpec { name: "blur", inputs: [picture], outputs: [picture] })
  known.add(StageSpec { name: "threshold", inputs: [picture], outputs: [stencil] })
  known.add(StageSpec { name: "split", inputs: [picture], outputs: [picture, picture] })
  known.add(StageSpec { name: "mix", inputs: [picture, picture], outputs: [picture] })
  known.add(StageSpec { name: "cut", inputs: [picture, stencil], outputs: [picture] })
  known.add(StageSpec { name: "volume", inputs: [voice], outputs: [voice] })
  known.allow("mask", "image")
  known
}

fn image(name: Str) -> Entry { Entry { name, type: "image" } }

fn mask(name: Str) -> Entry { Entry { name, type: "mask" } }

fn audio(name: Str) -> Entry { Entry { name, type: "audio" } }

fn optional(entry: Entry) -> Entry { Entry { ..entry, is_optional: true } }

fn parse(text: Str, inputs: [Entry]? = [image("in")], outputs: [Entry]? = [image("out")]) -> Plan {
  chains.parse(catalog(), text, declared: Declaration.new(inputs, outputs))
}

fn id(stage: Size, port: Size) -> PortId { PortId { stage, port } }

// Lists the open inputs as entry>stage.port, and then the open outputs as stage.port>entry.
fn attached(plan: Plan) -> Text {
  inputs = plan.open_inputs.map(open => {
    "{plan.attached_inputs.entry_of(open) else "?"}>{plan.stages[open.stage].name}.{open.port}"
  })

  outputs = plan.open_outputs.map(open => {
    "{plan.stages[open.stage].name}.{open.port}>{plan.attached_outputs.entry_of(open) else "?"}"
  })

  (inputs + outputs).join(" ")
}

test "the example from the spec is attached at both ends" {
  plan = parse("[in]split[a][b];[a]blur[c];[b][c]mix")
  expect attached(plan) == "in>split.0 mix.0>out"
  expect plan.attached_inputs.ports_of("in") == [id(0, 0)]
  expect plan.attached_outputs.ports_of("out") == [id(2, 0)]
  expect plan.attached_inputs.unused.is_empty() and plan.attached_outputs.unused.is_empty()
  expect plan.attached_inputs.entry_of(id(1, 0)) is none
  expect plan.attached_inputs.ports_of("out").is_empty()
}

expect attached(parse("threshold", [mask("m")])) == "m>threshold.0 threshold.0>out"

expect attached(parse("blur[a];[in][a]mix", [image("in"), image("logo")]))
  == "logo>blur.0 in>mix.0 mix.0>out"

expect attached(parse("cut", [mask("m"), image("in")])) == "in>cut.0 m>cut.1 cut.0>out"
expect attached(parse("[in][in]mix")) == "in>mix.0 in>mix.1 mix.0>out"

test "an optional entry may go unused, and a side with no list isn't attached" {
  plan = parse("volume", [optional(image("in")), optional(audio("sound"))], none)
  expect attached(plan) == "sound>volume.0 volume.0>?"
  expect plan.attached_inputs.unused == ["in"] and plan.attached_inputs.ports_of("in").is_empty()
  expect plan.attached_outputs.unused.is_empty()
}

test "the unused entries are in declared order" {
  plan = parse("blur[m]", outputs: ["z", "m", "a"].map(name => optional(image(name))))
  expect plan.attached_outputs.unused == ["z", "a"]
}

test "ports go by their written order, even when their stages move" {
  expect attached(parse("[a]mix;blur[a]", [image("one"), image("two")]))
    == "one>mix.1 two>blur.0 mix.0>out"
  expect parse("[a][in]mix;[in]blur[a]").attached_inputs.ports_of("in") == [id(1, 1), id(0, 0)]
}

test "with nothing declared, a typo is just an open port" {
  text = "[in]blur[soft];[sotf]blur"
  plan = parse(text, none, none)
  expect plan == chains.parse(catalog(), text)
  expect attached(plan) == "?>blur.0 ?>blur.0 blur.0>? blur.0>?"
}

test "entries don't count toward the limit on ports" {
  declared = Declaration.new([image("in"), optional(image("logo"))], [image("out")])
  expect attached(chains.parse(catalog(), "blur", 2, declared)) == "in>blur.0 blur.0>out"
}

test "a bad name is the caller's mistake, whatever the chain string is" {
  text = each("blur", "", "[a]blur[a]")
  expect parse(text, [image("a b")]) fails chains.BadEntry { name: "a b", flaw: :bad_name }
  expect parse(text, [image("x")], [image("x")]) fails chains.BadEntry {
    name: "x",
    flaw: :repeated_name,
  }
}
