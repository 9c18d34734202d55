// A small tool that runs a chain over a one-row picture, and draws what comes out of each open
// output. Give it a chain string as its argument, such as 'blur=1,threshold[bright]'. The picture
// is the input `in`.
import chains { Catalog, Declaration, Entry, OptionSpec, Plan, PortSpec, Stage, StageSpec }

const example = "[in]split[a][b];[a]blur=2[c];[b][c]mix"
const width = 48

// Each pixel is from 0 to 1. In a mask, it's one or the other.
type Row = List<F64>

fn catalog() -> Catalog {
  image = PortSpec { name: "image", type: "image" }
  images = PortSpec { ..image, count_option: "count" }
  mask = PortSpec { name: "mask", type: "mask" }
  count = OptionSpec { name: "count", accepts: :integer(1, 16), default: :integer(2) }
  radius = OptionSpec { name: "radius", accepts: :integer(0, width), default: :integer(1) }
  level = OptionSpec { name: "level", accepts: :number(0.0, 1.0), default: :number(0.5) }

  var known = Catalog.new()
  known.add(StageSpec { name: "split", options: [count], inputs: [image], outputs: [images] })
  known.add(StageSpec { name: "mix", options: [count], inputs: [images], outputs: [image] })
  known.add(StageSpec { name: "blur", options: [radius], inputs: [image], outputs: [image] })
  known.add(StageSpec { name: "threshold", options: [level], inputs: [image], outputs: [mask] })
  known.add(StageSpec { name: "cut", inputs: [image, mask], outputs: [image] })
  known.allow("mask", "image")
  known
}

fn mean(values: [F64]) -> F64 {
  var total = 0.0
  for value in values { total += value }
  total / F64(values.size)
}

// The plan has already checked the options, and how many inputs there are.
fn apply(stage: Stage, inputs: [Row]) -> List<Row> {
  match stage.name {
    "split" => List.filled(stage.outputs.size, inputs[0])
    "mix" => [List.filled_by(width, x => mean(inputs.map(row => row[x])))]
    "blur" => {
      radius = stage.integer("radius") else panic("blur has a radius")
      [List.filled_by(width, x => mean(inputs[0][max(x - radius, 0)..min(x + radius + 1, width)]))]
    }
    "threshold" => {
      level = stage.number("level") else panic("threshold has a level")
      [inputs[0].map(pixel => if pixel >= level { 1.0 } else { 0.0 })]
    }
    "cut" => [List.filled_by(width, x => inputs[0][x] * inputs[1][x])]
    else => panic("{stage.name} isn't in the catalog")
  }
}

// Returns each stage's outputs. Every open input is attached to the picture, the only entry.
fn run(plan: Plan, picture: Row) -> List<List<Row>> {
  var results = List<List<Row>>()
  for stage in plan.stages {
    inputs = stage.inputs.map(input => if input.peer is some(from) {
      results[from.stage][from.port]
    } else {
      picture
    })

    results.push(apply(stage, inputs))
  }

  results
}

fn draw(title: Str, row: Row) {
  bars = "▁▂▃▄▅▆▇█".char_list()
  drawn = row.map(pixel => "{bars[(pixel * 7.0).round().to_int_clamped(0, 7)]}").join("")

  // A label may hold characters that would control the terminal.
  shown = title.char_list().map(c => if c.is_unsafe_to_print() { " " } else { "{c}" }).join("")
  Console.print("{drawn}  {shown}")
}

fn main() -> u8 {
  text: Text = match Env.args() {
    [] => example
    [argument] => copy Str(argument)
    else => {
      Log.line("give one chain string, in quotes")
      return 2
    }
  }

  declared = Declaration.new(inputs: [Entry { name: "in", type: "image" }])
  plan = chains.parse(catalog(), text, declared: declared) catch chains.Refusal(refusal) {
    Console.print(refusal.explain(text))
    return 1
  }

  picture = List.filled_by(width, x => if x % 16 < 8 { 0.0 } else { 1.0 })
  draw("the picture", picture)

  results = run(plan, picture)
  for id in plan.open_outputs {
    draw(plan.output(id).label else plan.stages[id.stage].name, results[id.stage][id.port])
  }

  0
}
