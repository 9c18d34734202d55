// Compares the package with a slow model that follows SPEC.md's words and shares none of its code.
import chains { Catalog, OptionSpec, Plan, Port, PortId, PortSpec, Reason, Refusal, StageSpec }
import random

pub type Kind = blur | split | mix | edges | cut | camera
pub type Label = a | b | c | d
pub type Count = Int where 0 <= it <= 3

// One stage as it's written. Every kind has the option n, though only split and mix count by it.
pub data Written {
  kind: Kind,
  n: Count?,
  inputs: List<Label>,
  outputs: List<Label>,
  has_comma: Bool,
}

// An n that isn't written is 2, unless there are more labels on the side that it counts.
fn Written.count(self) -> Count {
  labels = match @kind {
    :mix => @inputs.size
    :split => @outputs.size
    :blur | :edges | :cut | :camera => 0
  }

  @n else if labels > 2 { 3 } else { 2 }
}

pub fn Written.arguments(self) -> Text { @n.map(n => "={n}") else "" }

// A port's name and its type.
pub type Socket = (Text, Text)

pub fn input_ports(each: Written) -> List<Socket> {
  match each.kind {
    :camera => []
    :mix => List<Socket>.filled(each.count(), ("layer", "image"))
    :cut => [("source", "image"), ("stencil", "mask")]
    :blur | :split | :edges => [("source", "image")]
  }
}

pub fn output_ports(each: Written) -> List<Socket> {
  match each.kind {
    :split => List<Socket>.filled(each.count(), ("layer", "image"))
    :edges => [("stencil", "mask")]
    :blur | :mix | :cut | :camera => [("picture", "image")]
  }
}

pub fn catalog() -> Catalog {
  source = PortSpec { name: "source", type: "image" }
  image = PortSpec { name: "picture", type: "image" }
  images = PortSpec { name: "layer", type: "image", count_option: "n" }
  mask = PortSpec { name: "stencil", type: "mask" }
  options: List<OptionSpec> = [
    OptionSpec { name: "n", accepts: :integer(0, 3), default: :integer(2) },
  ]

  var known = Catalog.new()
  known.add(StageSpec { name: "blur", options, inputs: [source], outputs: [image] })
  known.add(StageSpec { name: "split", options, inputs: [source], outputs: [images] })
  known.add(StageSpec { name: "mix", options, inputs: [images], outputs: [image] })
  known.add(StageSpec { name: "edges", options, inputs: [source], outputs: [mask] })
  known.add(StageSpec { name: "cut", options, inputs: [source, mask], outputs: [image] })
  known.add(StageSpec { name: "camera", options, outputs: [image] })
  known.allow("mask", "image")
  known
}

// Returns the chain string, and the offset of each stage's name.
pub fn write(stages: [Written]) -> (Text, List<Int>) {
  var text = "", offsets = List<Int>()
  for at, each in stages {
    if at > 0 {
      text.add(if each.has_comma { "," } else { ";" })
    }

    for label in each.inputs { text.add("[{label.name}]") }
    offsets.push(text.size)
    text.add("{each.kind.name}{each.arguments()}")
    for label in each.outputs { text.add("[{label.name}]") }
  }

  (text, offsets)
}

// A port, by where its stage is written.
pub data End { stage: Int, port: Int, type: Text, label: Label? }

pub fn ends(
  stages: [Written],
  ports: fn(Written) -> List<Socket>,
  labels: fn(Written) -> List<Label>,
) -> List<End> {
  var found = List<End>()
  for stage, each in stages {
    for port, socket in ports(each) {
      found.push(End { stage, port, type: socket.1, label: labels(each).get(port) })
    }
  }

  found
}

pub data Wired { links: List<(End, End)>, inputs: List<End>, outputs: List<End> }

// Starts with every port open, and takes two out for each connection.
pub fn model(stages: [Written]) -> Wired fails Reason {
  for each in stages {
    if each.inputs.size > input_ports(each).size or each.outputs.size > output_ports(each).size {
      fail :too_many_labels
    }
  }

  var inputs = ends(stages, input_ports, each => each.inputs)
  var outputs = ends(stages, output_ports, each => each.outputs)
  var links = List<(End, End)>()

  for label in Label.all {
    if outputs.count(end => end.label == label) > 1 { fail :label_produced_twice }
  }

  for label in Label.all {
    from = outputs.find_where(end => end.label == label) else continue
    to = inputs.find_where(end => end.label == label) else continue
    links.push((outputs.remove(from), inputs.remove(to)))
    if inputs.any(end => end.label == label) { fail :label_consumed_twice }
  }

  for at in 1..stages.size {
    while stages[at].has_comma {
      from = outputs.find_where(end => end.stage == at - 1 and end.label is none) else break
      to = inputs.find_where(end => end.stage == at and end.label is none) else break
      links.push((outputs.remove(from), inputs.remove(to)))
    }
  }

  if links.any(((from, to)) => from.type == "image" and to.type == "mask") {
    fail :incompatible_types
  }

  Wired { links, inputs, outputs }
}

fn feeds(wired: Wired, a: Int, b: Int) -> Bool {
  wired.links.any(((from, to)) => from.stage == a and to.stage == b)
}

fn has_loop(wired: Wired, stage_count: Int) -> Bool {
  var waiting = List.filled_by(stage_count, at => at)
  while waiting.find_where(b => not waiting.any(a => feeds(wired, a, b))) is some(ready) {
    _ = waiting.remove(ready)
  }

  not waiting.is_empty()
}

fn expect_same_ports(ports: [Port], sockets: [Socket], labels: [Label]) {
  expect ports.map(port => (port.name, port.type)) == sockets
  for at, port in ports {
    expect port.label == labels.get(at).map(label => "{label.name}")
  }
}

fn expect_same_plan(plan: Plan, stages: [Written], wired: Wired, offsets: [Int]) {
  // Where each of the plan's stages is written.
  origin = plan.stages.map(stage => offsets.find(stage.place.start) else panic("an unknown stage"))
  expect origin.sorted() == List.filled_by(offsets.size, at => at)
  for at, stage in plan.stages {
    written = stages[origin[at]]
    expect stage.name == written.kind.name and stage.integer("n") == written.count()
    expect_same_ports(stage.inputs, input_ports(written), written.inputs)
    expect_same_ports(stage.outputs, output_ports(written), written.outputs)
  }

  expect plan.connections.all(each => each.from.stage < each.to.stage)
  expect plan.connections.map(each => (each.to.stage, each.to.port)).is_sorted()
  if wired.links.all(((from, to)) => from.stage < to.stage) { expect origin.is_sorted() }

  links = plan.connections.map(each => (written_at(each.from, origin), written_at(each.to, origin)))
  expect links.sorted() == wired.links.map(((from, to)) => (from.id(), to.id())).sorted()
  expect plan.open_inputs.map(id => written_at(id, origin)) == wired.inputs.map(end => end.id())
  expect plan.open_outputs.map(id => written_at(id, origin)) == wired.outputs.map(end => end.id())
}

fn End.id(self) -> (Int, Int) { (@stage, @port) }

fn written_at(id: PortId, origin: [Int]) -> (Int, Int) { (origin[id.stage], id.port) }

// A refusal for a repeated label has to point at all of that label's uses on the side at fault.
fn blames_every_use(refusal: Refusal, text: Str, stages: [Written]) -> Bool {
  labels = match refusal.reason {
    :label_produced_twice => stages.flat_map(each => each.outputs)
    :label_consumed_twice => stages.flat_map(each => each.inputs)
    else => return true
  }

  blamed = refusal.places.map(place => "{text[place.start..place.end]}")
  blamed.size > 1
    and Set.of(refusal.places.map(place => place.start)).size == blamed.size
    and blamed == labels.map(label => "[{label.name}]").filter(label => label == blamed[0])
}

// Checks that the package and the model agree, and returns the reason if both refuse.
fn compare(known: Catalog, stages: [Written]) -> Reason? {
  (text, offsets) = write(stages)
  wired = model(stages) catch reason {
    expect chains.parse(known, text) fails refusal
      and refusal.reason == reason
      and blames_every_use(refusal, text, stages)
    return reason
  }

  plan = chains.parse(known, text) catch refusal {
    expect refusal.reason == :stage_loop and has_loop(wired, stages.size)
    members = refusal.places.map(place => offsets.find(place.start) else panic("not a stage"))
    expect members.first() == members.min() and Set.of(members).size == members.size
    for at, member in members {
      expect feeds(wired, member, members[(at + 1) % members.size])
    }

    return :stage_loop
  }

  expect not has_loop(wired, stages.size)
  expect_same_plan(plan, stages, wired, offsets)
  none
}

test "any stages are wired as the model says" (first: Written, rest: List<Written>) {
  _ = compare(catalog(), [first] + rest)
}

fn some_labels(edit rng: random.Rng, most: Int) -> List<Label> {
  count = if rng.below(2) == 0 { 0 } else { rng.below(most + 1) }
  List.filled_by(count, _ => Label.all[rng.below(Label.all.size)])
}

// Generated stages mostly have more labels than ports, so these are made to get past that.
pub fn plausible_stages(edit rng: random.Rng, most: Int) -> List<Written> {
  List.filled_by(1 + rng.below(most), _ => {
    kind = Kind.all[rng.below(Kind.all.size)]
    var each = Written {
      kind,
      n: Count.of(rng.below(6)),  // A third of them aren't written.
      inputs: [],
      outputs: [],
      has_comma: rng.below(4) > 0,
    }

    widest = Written { ..each, n: each.n else 3 }
    each.inputs = some_labels(edit rng, input_ports(widest).size)
    each.outputs = some_labels(edit rng, output_ports(widest).size)
    each
  })
}

test "plausible stages are wired as the model says" {
  known = catalog()
  var rng = random.new(1), outcomes = Map<Text, Int>()
  for _ in 0..20_000 {
    stages = plausible_stages(edit rng, 7)
    outcomes.increment(compare(known, stages)?.name else "accepted")
  }

  // It's accepted, or refused for a label produced twice or consumed twice, its types or a loop.
  expect outcomes.size == 5 and outcomes.all((_, count) => count >= 100)
  expect outcomes["accepted"] >= 10_000
}
