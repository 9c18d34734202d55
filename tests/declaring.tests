// Declared inputs and outputs, as a caller sees them.
import chains { Declaration, Entry, Plan }
import /src/sample { id }

fn image(name: Str) -> Entry { Entry { name, type: "image" } }

fn mask(name: Str) -> Entry { Entry { name, type: "mask" } }

fn sound(name: Str) -> Entry { Entry { name, type: "sound" } }

fn optional(entry: Entry) -> Entry { Entry { ..entry, is_optional: true } }

fn parse(text: Str, inputs: [Entry]? = [image("in")], outputs: [Entry]? = [image("out")]) -> Plan {
  chains.parse(sample.studio(), text, declared: Declaration.new(inputs, outputs))
}

// Lists the open inputs as entry>stage.port, and then the open outputs as stage.port>entry.
fn attached(plan: Plan) -> Text {
  inputs = plan.open_inputs.map(open => {
    "{plan.attached_inputs.entry_of(open) else "?"}>{plan.stages[open.stage].name}.{open.port}"
  })

  outputs = plan.open_outputs.map(open => {
    "{plan.stages[open.stage].name}.{open.port}>{plan.attached_outputs.entry_of(open) else "?"}"
  })

  (inputs + outputs).join(" ")
}

test "the example from the spec is attached at both ends" {
  plan = parse("[in]split[a][b];[a]blur[c];[b][c]mix")
  expect attached(plan) == "in>split.0 mix.0>out"
  expect plan.attached_inputs.ports_of("in") == [id(0, 0)]
  expect plan.attached_outputs.ports_of("out") == [id(2, 0)]
  expect plan.attached_inputs.unused.is_empty() and plan.attached_outputs.unused.is_empty()
  expect plan.attached_inputs.entry_of(id(1, 0)) is none
  expect plan.attached_inputs.ports_of("out").is_empty()
}

expect attached(parse("threshold", [mask("m")])) == "m>threshold.0 threshold.0>out"

expect attached(parse("blur[a];[in][a]mix", [image("in"), image("logo")]))
  == "logo>blur.0 in>mix.0 mix.0>out"

expect attached(parse("cut", [mask("m"), image("in")])) == "in>cut.0 m>cut.1 cut.0>out"
expect attached(parse("[in][in]mix")) == "in>mix.0 in>mix.1 mix.0>out"

test "an optional entry may go unused, and a side with no list isn't attached" {
  plan = parse("echo", [optional(image("in")), optional(sound("voice"))], none)
  expect attached(plan) == "voice>echo.0 echo.0>?"
  expect plan.attached_inputs.unused == ["in"] and plan.attached_inputs.ports_of("in").is_empty()
  expect plan.attached_outputs.unused.is_empty()
}

test "the unused entries are in declared order" {
  plan = parse("blur[m]", outputs: ["z", "m", "a"].map(name => optional(image(name))))
  expect plan.attached_outputs.unused == ["z", "a"]
}

test "ports go by their written order, even when their stages move" {
  expect attached(parse("[a]mix;blur[a]", [image("one"), image("two")]))
    == "one>mix.1 two>blur.0 mix.0>out"
  expect parse("[a][in]mix;[in]blur[a]").attached_inputs.ports_of("in") == [id(1, 1), id(0, 0)]
}

// Says where a chain's outputs go, if it has a main output and a spare one.
fn with_a_spare(text: Str) -> Text {
  attached(parse(text, outputs: [image("out"), optional(image("spare"))]))
    .trim_prefix("in>split.0 ")
}

expect with_a_spare(each("split,blur", "split[a];[a]blur")) == "split.1>spare blur.0>out"
expect with_a_spare("split,threshold") == "split.1>spare threshold.0>out"
expect with_a_spare("split") == "split.0>out split.1>spare"
expect with_a_spare("split[out],blur") == "split.0>out blur.0>spare"

expect attached(parse("split,threshold", outputs: [image("out"), mask("m")]))
  == "in>split.0 split.1>out threshold.0>m"

test "final outputs choose before leftovers, and labels before both" {
  outputs = [image("out"), optional(image("a")), optional(image("b"))]
  plan = parse("split,split", none, outputs)
  expect plan.open_outputs == [id(0, 1), id(1, 0), id(1, 1)]
  expect attached(plan) == "?>split.0 split.1>b split.0>out split.1>a"

  labeled = parse("split[x][y][b];[x]blur;[y]blur", none, outputs)
  expect labeled.stages[0].integer("count") == 3
  expect attached(labeled) == "?>split.0 split.2>b blur.0>out blur.0>a"
}

test "with nothing declared, a typo is just an open port" {
  text = "[in]blur[soft];[sotf]blur"
  plan = parse(text, none, none)
  expect plan == chains.parse(sample.studio(), text)
  expect attached(plan) == "?>blur.0 ?>blur.0 blur.0>? blur.0>?"
}

test "entries don't count toward the limit on ports" {
  declared = Declaration.new([image("in"), optional(image("logo"))], [image("out")])
  expect attached(chains.parse(sample.studio(), "blur", 2, declared)) == "in>blur.0 blur.0>out"
}

test "a bad name is the caller's mistake, whatever the chain string is" {
  text = each("blur", "", "[a]blur[a]")
  expect parse(text, [image("a b")]) fails chains.BadEntry { name: "a b", flaw: :bad_name }
  expect parse(text, [image("x")], [image("x")]) fails chains.BadEntry {
    name: "x",
    flaw: :repeated_name,
  }
}

fn complaint(
  text: Str,
  inputs: [Entry]? = [image("in")],
  outputs: [Entry]? = [image("out")],
) -> Text {
  declared = Declaration.new(inputs, outputs)
  sample.complaint(text, each => { _ = chains.parse(sample.studio(), each, declared: declared) })
}

fn pipe(name: Str) -> Entry { Entry { ..image(name), is_single_use: true } }

// A label on the wrong side is refused, even if its port is connected or its side isn't declared.
expect complaint("split[out][b];[out]blur")
  == "label_on_wrong_side [out]@14: [out] is a declared output, so it can't label an input"

expect complaint("blur[in];[out]blur[x];[in]blur")
  == "label_on_wrong_side [in]@4 [out]@9: [in] is a declared input, so it can't label an output"

expect complaint("blur[in]", outputs: none).starts_with("label_on_wrong_side [in]@4:")
expect complaint("[out]blur", inputs: none).starts_with("label_on_wrong_side [out]@0:")

expect complaint("[voice]blur", [optional(image("in")), optional(sound("voice"))], none)
  == "incompatible_entry [voice]@0: [voice] gives sound, but blur takes image"

expect complaint("blur[m];[in]echo", outputs: [mask("m")])
  == "incompatible_entry [m]@4 [in]@8: blur gives image, but [m] takes mask"

expect complaint("[m]threshold[out]", [mask("m")]) == "accepted"

expect complaint("[in][in]mix", [pipe("in")])
  == "single_use_shared [in]@0 [in]@4: [in] is single-use, so it can only feed one input"

expect complaint("[b][a]mix;[c][c]mix;[d][a]mix;[b]blur", [
  pipe("a"),
  pipe("b"),
  image("c"),
  pipe("d"),
])
  == "single_use_shared [b]@0 [a]@3 [a]@23 [b]@30: [b] is single-use, so it can only feed one input"

expect complaint("[in]blur[out]", [pipe("in")], [pipe("out")]) == "accepted"

expect complaint("[in]blur[soft];[sotf]blur")
  == "unattached_port [soft]@8 [sotf]@15: [soft] has nothing to attach to (declared outputs: out)"

expect complaint("blur;blur")
  == "unattached_port blur@5: an input of blur has nothing to attach to (declared inputs: in)"

expect complaint("split,blur")
  == "unattached_port split@0: an output of split has nothing to attach to (declared outputs: out)"

expect complaint("blur", outputs: [])
  == "unattached_port blur@0: an output of blur has nothing to attach to (declared outputs: none)"

expect complaint("[in]blur[a];[a\u{200b}]blur").starts_with("unattached_port [a]@8 [a\u{200b}]@12:")

// An unlabeled port can't share an input, and its place is before its stage's output labels.
expect complaint("[in]mix").starts_with("unattached_port mix@4: an input of mix")

expect complaint("split[x]", outputs: [])
  .starts_with("unattached_port split@0 [x]@5: an output of split")

test "at most ten declared names are shown" {
  entries = "abcdefghijkl".char_list().map(c => image("{c}"))
  start = "unattached_port [z]@0: [z] has nothing to attach to (declared inputs: a, b, c, d, e, f, g, h, i, j"
  expect complaint("[z]blur", entries[..10]) == "{start})"
  expect complaint("[z]blur", entries[..11]) == "{start} and 1 more)"
}

expect complaint("blur", [image("in"), image("logo")])
  == "unused_entry @4: the required input [logo] isn't used"

expect complaint("blur; ", outputs: [image("out"), optional(image("x")), image("z"), image("a")])
  == "unused_entry @6: the required output [z] isn't used"

expect complaint("blur", [image("in"), image("z")], [image("out"), image("a")]).contains("[z]")

// The first free entry is taken, though the other would have left nothing required unused.
expect complaint("blur", [optional(image("logo")), image("in")])
  == "unused_entry @4: the required input [in] isn't used"

test "a chain's own mistakes come first, and then those against its entries, in their order" {
  expect complaint("[in]blur[in]").starts_with("stage_loop blur@4:")

  inputs = [pipe("in"), sound("voice"), sound("spare")]
  parts = ["[typo]blur", "[in][in]mix", "[voice]blur", "[out]blur", "blur,echo"]
  reasons = List.filled_by(5, at => copy complaint(parts[..at + 1].join(";"), inputs).cut(' ').0)
  expect reasons == [
    "unattached_port", "single_use_shared", "incompatible_entry", "label_on_wrong_side",
    "incompatible_types",
  ]
}
