// Compares attaching with a slow model that follows the words of README.md and NOTES.md. The stages
// are wired by model.tests, and nothing is shared with the package.
import chains { Catalog, Declaration, Entry, PortId, Reason, Side }
import random
import ./model { End, Written }

// No stage has the last three. They give a port several compatible types to choose from.
const types: List<Text> = ["image", "mask", "gray", "file", "sound"]

const conversions: List<(Text, Text)> = [
  ("mask", "image"),
  ("gray", "image"),
  ("gray", "mask"),
  ("image", "file"),
  ("mask", "file"),
]

// Any port of the chain, with its place, and the entry that it's attached to.
data Spot { side: Side, end: End, is_open: Bool, place: (Int, Int), entry: Text? = none }

data Lists { inputs: List<Entry>?, outputs: List<Entry>? }

fn Lists.has(self, side: Side) -> Bool {
  (if side is :input { @inputs } else { @outputs }) is not none
}

fn Lists.on(self, side: Side) -> List<Entry> {
  (if side is :input { @inputs } else { @outputs }) else []
}

fn Spot.label(self) -> Text? { @end.label.map(label => "{label.name}") }

fn Spot.fits(self, entry: Entry) -> Bool {
  flow = if @side is :input { (entry.type, @end.type) } else { (@end.type, entry.type) }
  flow.0 == flow.1 or conversions.has(flow)
}

// Returns the inputs in written order, and then the outputs. Each label takes three bytes.
fn spots_of(stages: [Written]) -> List<Spot> {
  (_, offsets) = model.write(stages)
  wired = model.model(stages)
  inputs = model.ends(stages, model.input_ports, each => each.inputs)
  outputs = model.ends(stages, model.output_ports, each => each.outputs)

  var spots = List<Spot>()
  for at, end in inputs + outputs {
    side: Side = if at < inputs.size { :input } else { :output }
    written = stages[end.stage]
    name = (offsets[end.stage], offsets[end.stage] + written.kind.name.size)
    labels_start = if side is :input {
      name.0 - 3 * written.inputs.size
    } else {
      name.1 + written.arguments().size
    }

    label = (labels_start + 3 * end.port, labels_start + 3 * end.port + 3)
    is_open = if side is :input { wired.inputs.has(end) } else { wired.outputs.has(end) }
    spots.push(Spot { side, end, is_open, place: if end.label is none { name } else { label } })
  }

  spots
}

fn attach(edit spots: [Spot], lists: Lists) {
  for edit spot in spots {
    if spot.is_open and lists.on(spot.side).any(entry => spot.label() == entry.name) {
      spot.entry = spot.label()
    }
  }

  for (is_first_round, must_be_exact) in [
    (true, true),
    (true, false),
    (false, true),
    (false, false),
  ] {
    for at in 0..spots.size {
      spot = copy spots[at]
      if not spot.is_open or spot.label() is not none or spot.entry is not none { continue }

      feeds_another = spots.any(other => {
        other.side is :output and other.end.stage == spot.end.stage and not other.is_open
      })

      if is_first_round and spot.side is :output and feeds_another { continue }

      free = lists.on(spot.side).filter(entry => {
        not spots.any(other => other.label() == entry.name or other.entry == entry.name)
      })

      spots[at].entry = free.first_where(entry => {
        if must_be_exact { entry.type == spot.end.type } else { spot.fits(entry) }
      })?.name
    }
  }
}

// The message has to contain each of the words.
data Mistake { reason: Reason, places: List<(Int, Int)>, words: List<Text> }

fn first_mistake(stages: [Written], spots: [Spot], lists: Lists, text_size: Int) -> Mistake? {
  reasons: List<Reason> = [
    :label_on_wrong_side,
    :incompatible_entry,
    :single_use_shared,
    :unattached_port,
  ]
  for reason in reasons {
    culprits = spots
      .filter(spot => has_mistake(spots, lists, spot, reason))
      .sorted_by(spot => (spot.place.0, spot.side is :output))
    first = culprits.first() else continue

    var places = List<(Int, Int)>()
    for culprit in culprits { _ = places.push_unique(culprit.place) }

    var words: List<Text> = [
      first.label().map(label => "[{label}]") else stages[first.end.stage].kind.name,
    ]
    entries = lists.on(first.side)
    if reason is :incompatible_entry {
      words += [first.end.type]
        + entries.filter(entry => first.entry == entry.name).map(entry => entry.type)
    } else if reason is :unattached_port {
      words.push(
        "{first.side.name}s: {entries.first_items(10).map(entry => entry.name).join(", ")}"
      )
    }

    return Mistake { reason, places, words }
  }

  entries = lists.on(:input) + lists.on(:output)
  unused = try entries.first_where(
    entry => not entry.is_optional and not spots.any(spot => spot.entry == entry.name)
  )
  Mistake { reason: :unused_entry, places: [(text_size, text_size)], words: ["[{unused.name}]"] }
}

fn has_mistake(spots: [Spot], lists: Lists, spot: Spot, reason: Reason) -> Bool {
  named = lists.on(spot.side).filter(entry => spot.label() == entry.name)
  match reason {
    :label_on_wrong_side => Side.all.any(
      side => side != spot.side and lists.on(side).any(entry => spot.label() == entry.name)
    )
    :incompatible_entry => named.any(entry => not spot.fits(entry))
    :single_use_shared => spot.side is :input
      and named.any(entry => entry.is_single_use)
      and spots.count(other => other.label() == spot.label()) > 1
    else => spot.is_open and lists.has(spot.side) and spot.entry is none
  }
}

// Checks that the package and the model agree, and says how the chain fared.
fn compare(known: Catalog, stages: [Written], lists: Lists) -> Text {
  (text, offsets) = model.write(stages)
  declared = Declaration.new(lists.inputs, lists.outputs)
  bare = chains.parse(known, text) catch mistake {
    expect chains.parse(known, text, declared: declared) fails refusal and refusal == mistake
    return "refused anyway"
  }

  var spots = spots_of(stages)
  attach(edit spots, lists)
  if first_mistake(stages, spots, lists, text.size) is some(mistake) {
    expect chains.parse(known, text, declared: declared) fails refusal
      and refusal.reason == mistake.reason
      and refusal.places.map(place => (Int(place.start), Int(place.end))) == mistake.places
      and mistake.words.all(word => refusal.message.contains(word))
    return mistake.reason.name
  }

  plan = chains.parse(known, text, declared: declared)
  expect plan.stages == bare.stages and plan.connections == bare.connections
  expect plan.open_inputs == bare.open_inputs and plan.open_outputs == bare.open_outputs

  starts = plan.stages.map(stage => Int(stage.place.start))
  moved_to = offsets.map(offset => starts.find(offset) else panic("a lost stage"))
  for spot in spots {
    expect plan.attached(spot.side).entry_of(spot.id(moved_to)) == spot.entry
  }

  for side in Side.all {
    var unused = List<Text>()
    for entry in lists.on(side) {
      ports = spots.filter(spot => spot.entry == entry.name).map(spot => spot.id(moved_to))
      expect plan.attached(side).ports_of(entry.name) == ports
      if ports.is_empty() { unused.push(entry.name) }
    }

    expect plan.attached(side).unused == unused
  }

  "accepted"
}

fn Spot.id(self, moved_to: [Int]) -> PortId {
  PortId { stage: moved_to[@end.stage], port: @end.port }
}

// Only the first four names are ever used as labels.
fn some_lists(edit rng: random.Rng) -> Lists {
  var names = "abcdefghijklmnop".char_list(), inputs = List<Entry>(), outputs = List<Entry>()
  rng.shuffle(edit names)
  for name in names[..rng.below(names.size + 1)] {
    entry = Entry {
      name: "{name}",
      type: types[rng.below(types.size)],
      is_optional: rng.below(8) > 0,
      is_single_use: rng.below(2) == 0,
    }

    if rng.below(2) == 0 { inputs.push(entry) } else { outputs.push(entry) }
  }

  Lists {
    inputs: if rng.below(4) > 0 { inputs } else { none },
    outputs: if rng.below(4) > 0 { outputs } else { none },
  }
}

test "plausible chains are attached or refused as the model says" {
  var known = model.catalog(), rng = random.new(2), outcomes = Map<Text, Int>()
  for (from, to) in conversions { known.allow(from, to) }
  for _ in 0..30_000 {
    var stages = model.plausible_stages(edit rng, 4)

    // Left to chance, inputs would seldom share a label.
    if rng.below(4) == 0 {
      for edit each in stages {
        each.inputs = model.input_ports(each).map(_ => model.Label.a)
      }
    }

    outcomes.increment(compare(known, stages, some_lists(edit rng)))
  }

  // It's accepted, refused as it would be with nothing declared, or refused for one of five
  // reasons.
  expect outcomes.size == 7 and outcomes.all((_, count) => count >= 100)
}
