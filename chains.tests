import ./src/sample { id }

test "the example from the spec" {
  found = parse(sample.studio(), "[in]split[a][b];[a]blur=2[c];[b][c]mix")
  expect found.stages.map(each => each.name) == ["split", "blur", "mix"]
  expect found.stages[1].integer("radius") == 2
  expect found.connections == [
    Connection { from: id(0, 0), to: id(1, 0) },
    Connection { from: id(0, 1), to: id(2, 0) },
    Connection { from: id(1, 0), to: id(2, 1) },
  ]

  expect found.open_inputs == [id(0, 0)] and found.input(id(0, 0)).label == "in"
  expect found.open_outputs == [id(2, 0)] and found.output(id(2, 0)).label is none
}

test "open ports are listed as they're written, even when their stages move" {
  found = parse(sample.studio(), "[a][one][two]mix=3[x];[three]split[a][y]")
  expect found.stages.map(each => each.name) == ["split", "mix"]
  expect found.open_inputs.map(open => found.input(open).label) == ["one", "two", "three"]
  expect found.open_outputs.map(open => found.output(open).label) == ["x", "y"]
}

test "a port has the name and the type from its catalog entry" {
  found = parse(sample.studio(), "[a]cut;movie=2:1[a]")
  expect found.stages[0].outputs.map(port => "{port.name}:{port.type}")
    == ["angle:image", "angle:image", "track:sound"]

  expect found.stages[1].inputs.map(port => "{port.name}:{port.type}")
    == ["picture:image", "stencil:mask"]
}

test "a stage's options are read by name and type" {
  var known = Catalog.new()
  known.add(StageSpec {
    name: "title",
    options: [
      OptionSpec { name: "words", accepts: :text },
      OptionSpec { name: "size", accepts: :integer(1, 99), default: :integer(12) },
      OptionSpec { name: "alpha", accepts: :number(0.0, 1.0) },
      OptionSpec { name: "bold", accepts: :flag },
    ],
  })

  words = "it's 5:30, [really]; yes"
  title = parse(known, "title={quote(words)}:bold=true:alpha=.5").stages[0]
  expect title.text("words") == words and title.integer("size") == 12
  expect title.number("alpha") == 0.5 and title.flag("bold") == true
  expect title.value("color") is none and title.number("size") is none
  expect title.integer("alpha") is none
    and title.flag("size") is none
    and title.text("bold") is none
  expect parse(known, "title=x:1:0:false").stages[0].flag("bold") == false
}

test "refusals for syntax, a value, a type, a label and a loop reach the caller" {
  known = sample.studio()
  expect parse(known, "blur,") fails Refusal { reason: :syntax, .. }
  expect parse(known, "blur=x") fails Refusal { reason: :bad_value, .. }
  expect parse(known, "blur,echo") fails Refusal { reason: :incompatible_types, .. }
  expect parse(known, "split[a][a]") fails Refusal { reason: :label_produced_twice, .. }
  expect parse(known, "[a]blur,blur[a]") fails Refusal { reason: :stage_loop, .. }
}

fn blame(text: Str, known: Catalog = sample.studio()) -> Text {
  sample.blame(text, each => { _ = parse(known, each) })
}

test "of several mistakes, just the one that's checked first is reported" {
  expect blame("blru,blur=") == "syntax @10"
  expect blame("blur[a];blur[a];blru") == "unknown_stage blru@16"
  expect blame("[a][b]cut[b];blur[b]") == "label_produced_twice [b]@9 [b]@17"
  expect blame("[a][b]cut[b]") == "incompatible_types [b]@9 [b]@3"
}

test "a stage whose required option accepts nothing can be added, and is always refused" {
  accepts = each(Accepts.integer(5, 1), Accepts.choice([]))
  var known = Catalog.new()
  known.add(StageSpec { name: "f", options: [OptionSpec { name: "n", accepts }] })
  expect blame("f", known) == "missing_option f@0"
  expect blame("f=3", known) == "bad_value 3@2"
}
