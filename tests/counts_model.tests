// Compares the counts of generated stages with a slow model that follows README.md's words, and
// raises a count one step at a time.
import chains { Catalog, OptionSpec, PortSpec, StageSpec }
import random

data Count { default: Int, most: Int, written: Int? }

// Each run is a single port, or as many ports as the count with that index says.
data Half { runs: List<Int?>, labels: Int }

// Returns the run that each port belongs to.
fn Half.ports(self, values: [Int]) -> List<Int> {
  var ports = List<Int>()
  for at, run in @runs { ports.grow_by(run.map(index => values[index]) else 1, at) }
  ports
}

fn Half.specs(self) -> List<PortSpec> {
  List.filled_by(@runs.size, at => {
    PortSpec { name: "{at}", type: "image", count_option: @runs[at].map(index => "n{index}") }
  })
}

fn unraised(counts: [Count]) -> List<Int> { counts.map(count => count.written else count.default) }

fn model(counts: [Count], halves: [Half]) -> List<Int> {
  var settled = unraised(counts)
  for half in halves {
    unwritten = Set.of(half.runs.filter_map(run => run).filter(at => counts[at].written is none))
    [at] = unwritten.keys() else continue

    var values = unraised(counts)
    while half.ports(values).size < half.labels and values[at] < counts[at].most { values[at] += 1 }
    settled[at] = max(settled[at], values[at])
  }

  settled
}

fn catalog(counts: [Count], inputs: Half, outputs: Half) -> Catalog {
  options = List.filled_by(counts.size, at => OptionSpec {
    name: "n{at}",
    accepts: :integer(0, counts[at].most),
    default: :integer(counts[at].default),
  })

  var known = Catalog.new()
  known.add(StageSpec { name: "stage", options, inputs: inputs.specs(), outputs: outputs.specs() })
  known
}

fn labels(prefix: Str, half: Half) -> List<Text> {
  List.filled_by(half.labels, at => "[{prefix}{at}]")
}

// Checks that the package and the model agree, and says how the stage fared.
fn compare(counts: [Count], inputs: Half, outputs: Half) -> Text {
  var call = "stage"
  for at, count in counts {
    value = count.written else continue
    call.add("{if call == "stage" { "=" } else { ":" }}n{at}={value}")
  }

  text = labels("i", inputs).join("") + call + labels("o", outputs).join("")
  known = catalog(counts, inputs, outputs)
  values = model(counts, [inputs, outputs])
  how = if values == unraised(counts) { "not raised" } else { "raised" }

  for (prefix, half) in [("i", inputs), ("o", outputs)] {
    extra = copy (labels(prefix, half).get(half.ports(values).size) else continue)
    expect chains.parse(known, text) fails refusal
      and refusal.reason == :too_many_labels
      and refusal.places.map(place => "{text[place.start..place.end]}") == [extra]
    return "{how} and refused"
  }

  stage = chains.parse(known, text).stages[0]
  expect stage.inputs.map(port => port.name) == inputs.ports(values).map(run => "{run}")
  expect stage.outputs.map(port => port.name) == outputs.ports(values).map(run => "{run}")
  for at, setting in stage.settings {
    expect setting.value == :integer(values[at])
    expect (setting.place is none) == (counts[at].written is none)
  }

  "{how} and accepted"
}

fn some_count(edit rng: random.Rng) -> Count {
  most = rng.below(8)
  written = if rng.below(3) == 0 { some(rng.below(most + 1)) } else { none }
  Count { default: rng.below(min(most, 3) + 1), most, written }
}

fn some_half(edit rng: random.Rng, count_total: Int) -> Half {
  runs = List<Int?>.filled_by(rng.below(5), _ => {
    if rng.below(4) == 0 { none } else { rng.below(count_total) }
  })

  Half { runs, labels: rng.below(3 * runs.size + 2) }
}

test "generated stages get the counts that the model says" {
  var rng = random.new(3), outcomes = Map<Text, Int>()
  for _ in 0..20_000 {
    counts = List.filled_by(1 + rng.below(3), _ => some_count(edit rng))
    inputs = some_half(edit rng, counts.size)
    outputs = some_half(edit rng, counts.size)
    outcomes.increment(compare(counts, inputs, outputs))
  }

  expect outcomes.size == 4 and outcomes.all((_, count) => count >= 1000)
}
