# chains

A Stet package that parses one-line pipelines, such as `[in]split[a][b];[a]blur=2[c];[b][c]mix`, against a catalog of your own stages. You get the stages in an order in which they can run, with their typed options, every connection, and the ports that are left open to the outside. Running them is up to you.

## Using it
Add the package with `stet add DIR local/chains`, where DIR is this folder.

```stet
import local/chains { Catalog, OptionSpec, PortSpec, StageSpec }

fn main() -> u8 {
  image = PortSpec { name: "image", type: "image" }
  images = PortSpec { ..image, count_option: "count" }  // As many ports as that option says.
  count = OptionSpec { name: "count", accepts: :integer(1, 16), default: :integer(2) }
  radius = OptionSpec { name: "radius", accepts: :number(0.0, 100.0) }

  var catalog = Catalog.new()
  catalog.add(StageSpec { name: "split", options: [count], inputs: [image], outputs: [images] })
  catalog.add(StageSpec { name: "blur", options: [radius], inputs: [image], outputs: [image] })
  catalog.add(StageSpec { name: "mix", options: [count], inputs: [images], outputs: [image] })

  text = "[in]split[a][b];[a]blur=2[c];[b][c]mix"
  plan = chains.parse(catalog, text) catch refusal {
    Console.print(refusal.explain(text))
    return 1
  }

  for stage in plan.stages {
    Console.print("run {stage.name}")
    if stage.number("radius") is some(pixels) { Console.print("  with a radius of {pixels}") }
    for input in stage.inputs {
      if input.peer is some(from) {
        Console.print("  on output {from.port} of {plan.stages[from.stage].name}")
      } else {
        Console.print("  on the caller's {input.label else "input"}")
      }
    }
  }

  0
}
```

demo/main.stet goes on to run the plan. Build it with `stet build demo/main.stet -o tmp/demo`, and try `tmp/demo 'split[plain],blur=3[soft]'`.

| To | Use |
|-|-|
| Register a stage | `catalog.add(StageSpec { … })`, which fails with a `BadStage` if the entry is inconsistent |
| Say what an option accepts | `:integer(low, high)`, `:number(low, high)`, `:flag`, `:choice(words)` or `:text`. An option with no `default` is required |
| Let an option count ports | `count_option` on a `PortSpec`. That option needs an upper bound |
| Limit a plan's size | `chains.parse(catalog, text, max_ports: 1000)`, which counts the ports of all the stages together. The default is 1,000,000, which can take about 300 MB, so lower it if the text comes from strangers |
| Let one type feed another | `catalog.allow("mask", "image")`. Otherwise only equal types fit |
| Read the plan | `stages`, `connections`, `open_inputs` and `open_outputs`. `plan.input(id)` and `plan.output(id)` return a port, with its `type`, `label` and `peer` |
| Read an option | `stage.integer(name)`, `number`, `flag`, `text` or `value` |
| Report a mistake | A `Refusal` has a `reason`, a `message` and its `places` as byte offsets. `explain(text)` underlines them |
| Put outside text in a chain string | `"title={chains.quote(words)}"` |

The open ports are listed in the order that they're written. The stages keep their written order if it's already runnable.

## The syntax
| Write | To |
|-|-|
| `blur=2`, `crop=4:3:x=10` | Give options by position, and then by name. A flag is `true`, `false`, `1` or `0` |
| `[a][b]mix[c]` | Label a stage's first inputs and outputs. An output feeds the input that has its label, wherever that's written. A label with no partner names an open port |
| `split[a],blur` | Join neighbors. The unlabeled outputs on the left feed the unlabeled inputs on the right, in order, and any that are left over stay open |
| `blur;blur` | Begin another chain, and join nothing |
| `title='a:b'`, `title=a\:b` | Put any of `: , ; [ ] =` or outer spaces in a value. A backslash escapes one character, except between quotes. An empty value is `''` |

Spaces and line breaks may go between tokens. The names of stages and options have ASCII letters, digits, `_`, `-` and `.`. A label can have anything but spaces, brackets, commas and semicolons.

A label that's produced twice is refused, and so is a loop:

    [a] is produced more than once
      split[a][b];[b]blur[a]
           ^^^           ^^^

    the stages form a loop: mix -> blur -> mix
      [a]mix,blur[a]
         ^^^ ^^^^

## What's proved
For every plan that `parse` returns:
- Each port is connected once or listed as open, and never both.
- Connected ports have compatible types.
- An output and an input with the same label are connected, a labeled port is connected to nothing else, and no label is produced twice.
- It has each stage that was read from the text once, after all the stages that feed it. So it has no loop.
- Each stage has a value for each of its options, and one that the option accepts.

Parsing always ends. These are proved of the step that does each job:
- Each argument becomes the value of the option that it's for, and the other options get their defaults.
- The only connections besides the labeled ones are those across a comma, and all of those are made.
- Putting the stages in order changes no connection.
- Wiring is refused exactly when a label is produced twice, a produced label is consumed twice, or a connection's types don't fit.

The ordering's proofs rely on the claims of Stet's `graph` library.

## What's only tested
- Reading the text, quoting, turning a value's text into a number or a flag, and making a stage's ports from its catalog entry.
- That valid options are accepted, and that a reported loop is a real one.
- The places and messages of refusals.
- The order of the open ports, and that stages keep a written order that's runnable.
- That parsing doesn't panic. Its indexes are checked at run time.

The tests compare the package with a plain model on generated chains, and parse chains of 100,000 stages.
