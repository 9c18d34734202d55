# chains

Image, audio and data tools often let their users describe a processing chain in one argument, such as `[in]split[a][b];[a]blur=2[c];[b][c]mix`. This Stet package parses such a text against a catalog of your own stages. It gives you the stages in an order in which they can run, with their typed options, every connection, and the ports that are left open to the outside. Running them is up to you.

## Parsing a chain
Add the package with `stet add DIR local/chains`, where DIR is this folder. Then put your stages in a catalog, and call `parse`. It returns a plan, or fails with a refusal that can show the user their mistake.

```stet
import local/chains { Catalog, OptionSpec, PortSpec, StageSpec }

fn main() {
  image = PortSpec { name: "image", type: "image" }
  radius = OptionSpec { name: "radius", accepts: :integer(0, 48) }

  var catalog = Catalog.new()
  catalog.add(StageSpec { name: "blur", options: [radius], inputs: [image], outputs: [image] })
  catalog.add(StageSpec { name: "flip", inputs: [image], outputs: [image] })

  for text in ["blur=2,flip", "blur=2,filp"] {
    plan = chains.parse(catalog, text) catch refusal {
      Console.print(refusal.explain(text))
      continue
    }

    for stage in plan.stages { Console.print("run {stage.name}") }
  }
}
```

The first chain is accepted and the second has a typo, so this prints:

```text
run blur
run flip
there's no stage named filp
  blur=2,filp
         ^^^^
```

It's proved that a plan connects each port once or lists it as open, that connected ports have compatible types, and that each stage comes after those that feed it. It's also proved that a chain with valid syntax is only refused for a mistake that it has. Reading the text and wording the messages are mostly only tested. [What's proved](#whats-proved) and [What's only tested](#whats-only-tested) give the details.

## Registering stages
`catalog.add` registers a stage, with its options and its input and output ports. It fails with a `BadStage` if the stage's name is taken, a name can't be spelled, two options share a name, an option doesn't accept its default, or a `count_option` isn't valid.

An option accepts `:integer(low, high)`, `:number(low, high)`, `:flag`, `:choice(words)` or `:text`. If it has no `default`, it's required.

A `PortSpec` stands for one port, unless it has a `count_option`. Then it stands for as many ports as that option says. That has to be an integer option whose range is within 0 to 2^56. If it has a default, labels can raise it.

An output can feed an input of the same type. To let it feed another type too, call `catalog.allow("mask", "image")`.

## Reading a plan
A plan lists its `stages`, `connections`, `open_inputs` and `open_outputs`. The stages keep their written order if it's already runnable, and the open ports are listed in the order that they're written. `plan.input(id)` and `plan.output(id)` return a port, with its `type`, its `label` and the `peer` that it's connected to. To read an option, call `stage.integer(name)`, or `number`, `flag`, `text` or `value`.

This program follows each input back to what feeds it. It also declares [its own input and output](#your-own-inputs-and-outputs), so the open ports are attached to those.

```stet
import local/chains { Catalog, Declaration, Entry, OptionSpec, PortId, PortSpec, StageSpec }

fn main() -> u8 {
  image = PortSpec { name: "image", type: "image" }
  images = PortSpec { ..image, count_option: "count" }  // As many ports as that option says.
  count = OptionSpec { name: "count", accepts: :integer(1, 16), default: :integer(2) }
  radius = OptionSpec { name: "radius", accepts: :number(0.0, 100.0) }

  var catalog = Catalog.new()
  catalog.add(StageSpec { name: "split", options: [count], inputs: [image], outputs: [images] })
  catalog.add(StageSpec { name: "blur", options: [radius], inputs: [image], outputs: [image] })
  catalog.add(StageSpec { name: "mix", options: [count], inputs: [images], outputs: [image] })

  declared = Declaration.new(
    inputs: [Entry { name: "in", type: "image" }],
    outputs: [Entry { name: "out", type: "image" }],
  )

  text = "[in]split[a][b];[a]blur=2[c];[b][c]mix"
  plan = chains.parse(catalog, text, declared: declared) catch refusal {
    Console.print(refusal.explain(text))
    return 1
  }

  for at, stage in plan.stages {
    Console.print("run {stage.name}")
    if stage.number("radius") is some(pixels) { Console.print("  with a radius of {pixels}") }
    for port, input in stage.inputs {
      if input.peer is some(from) {
        Console.print("  on output {from.port} of {plan.stages[from.stage].name}")
      } else if plan.attached_inputs.entry_of(PortId { stage: at, port }) is some(name) {
        Console.print("  on the caller's {name}")
      }
    }
  }

  for id in plan.attached_outputs.ports_of("out") {
    Console.print("take out from output {id.port} of {plan.stages[id.stage].name}")
  }

  0
}
```

It prints:

```text
run split
  on the caller's in
run blur
  with a radius of 2
  on output 0 of split
run mix
  on output 1 of split
  on output 0 of blur
take out from output 0 of mix
```

demo/main.stet goes on to run a plan. It declares its picture as `in`, and leaves its outputs undeclared. Build it with `stet build demo/main.stet -o tmp/demo`, and try `tmp/demo 'split[plain],blur=3[soft]'`.

## The syntax
| Write | To |
|-|-|
| `blur=2`, `crop=4:3:x=10` | Give options by position, and then by name. A flag is `true`, `false`, `1` or `0` |
| `[a][b]mix[c]` | Label a stage's first inputs and outputs. An output feeds the input that has its label, wherever that's written. A label with no partner names an open port |
| `[a][b][c]mix` | Let the labels set a count, as if you'd written `mix=3` |
| `split[a],blur` | Join neighbors. The unlabeled outputs on the left feed the unlabeled inputs on the right, in order, and any that are left over stay open |
| `blur;blur` | Begin another chain, and join nothing |
| `title='a:b'`, `title=a\:b` | Put any of `: , ; [ ] =`, a line break or outer spaces in a value. Nothing is special between single quotes. An empty value is `''` |
| `title=it\'s`, `title='it'\''s'` | Put a single quote in a value |

Spaces and line breaks may go between tokens. The names of stages and options have ASCII letters, digits, `_`, `-` and `.`. A label can have anything but spaces, brackets, commas and semicolons.

So that a value can't swallow stages or lose characters by accident, these are refused:

| Mistake | As in | Write |
|-|-|-|
| A single quote that opens anywhere but at the value's start, or directly after `\'` | `title=it's` | `title=it\'s` |
| A closing quote that's followed by anything but `\'`, or any spaces and the value's end | `title='it's'` | `title='it'\''s'` |
| A bare `"` at a value's start. Later in a value, it's an ordinary character | `title="12:30"` | `title='12:30'` |
| A line feed or carriage return inside a value, unless it's quoted or escaped | `title=Hello`, with `blur` on the next line | `title=Hello,` |
| A backslash, outside quotes, before anything but one of `: , ; [ ] = ' " \`, a space, a tab or a line break | `title=C\:\temp` | `title='C:\temp'` or `title=C\:\\temp` |

The text can't show two other slips, so they're accepted:
- `title=Hello blur=2` lacks a comma, and is one stage whose words are `Hello blur=2`.
- `title=Draft [2]` has the words `Draft`, and labels its output `2`. To keep the brackets, write `title='Draft [2]'`.

To put outside text in a chain string, write `"title={chains.quote(words)}"`. Whatever the words hold, they're read back as that one value.

## Reporting a mistake
A `Refusal` has a `reason` for your program, a `message` for the user, and the `places` at fault as byte offsets. `refusal.explain(text)` underlines them. Here it explains a label that's produced twice, and a loop:

    [a] is produced more than once
      split[a][b];[b]blur[a]
           ^^^           ^^^

    the stages form a loop: mix -> blur -> mix
      [a]mix,blur[a]
         ^^^ ^^^^

A text that has line feeds, or is wider than 76 columns, is cut into rows at each line feed and wherever a row would pass 76 columns. `explain` draws only the rows that have a caret. A heading says where each row's first caret is in the text's own lines, in columns as they're drawn:

    [a] is produced more than once
    line 1, column 6:
      split[a][b];
           ^^^
    line 3, column 8:
      [b]blur[a]
             ^^^

## Counts that the labels set
You needn't write a count if the labels already say it. Both of these stages have a count of 3, though their default is 2:

    [in]split[a][b][c];[b]blur[d];[a][d][c]mix

If a side of a stage has more labels than ports, and just one unwritten option counts ports on that side, that option is raised to the smallest number that gives each of those labels a port. `stage.integer("count")` returns that number, and like a default, the setting has no `place`. All the ports that it counts follow it, on both sides. If both sides raise it, the larger number stands.

| Chain | What happens |
|-|-|
| `[a]mix` | The count stays at 2, since fewer labels never lower it |
| `split=3,mix` | The count of `mix` stays at 2. A neighbor doesn't raise it, and nor do declared entries |
| `[a][b][c]mix=2` | It's refused at `[c]`, since a written count is never changed |
| `[a][b][c]mux` | If `mux` counts its inputs by `pictures` and `sounds`, which default to 1, it's refused at `[c]`, since either choice would be a guess |
| `[a][b][c]mux=sounds=1` | Only `pictures` is left, so it's raised to 2 |

A count is never raised past the most that its option accepts, so a `mix` that takes up to 16 inputs is refused at its 17th label. An option with no default still has to be written.

## Your own inputs and outputs
To say what you supply and take, pass `Declaration.new(inputs: […], outputs: […])` to `parse` as `declared`. You can give either list, or both. A side with no list may have any open ports, and one with an empty list may have none. `Declaration.new` fails with a `BadEntry` if no label could spell a name, or a name appears twice, even across the lists.

An `Entry` has a `name` and a `type`, and is required unless it `is_optional`. An input that `is_single_use`, such as a pipe, feeds only one port. Entries don't count toward `max_ports`. The search for free entries takes time in proportion to their number times the number of types among the open ports.

The stages are connected and ordered as usual. Then the open ports on each declared side are attached, and are still listed as open:
1. A labeled port goes to the entry of its name. Several labels may share an input that isn't single-use.
2. Each unlabeled port, in written order, takes the first free entry of exactly its type. An entry is free if no label names it and no port has taken it.
3. Each that's left, in written order, takes the first free entry that's compatible, in the direction that the data flows.

Outputs take steps 2 and 3 in two rounds. The final outputs go first, which are those of stages that feed no other stage. The rest are the leftovers, and go second. So with the outputs `out` and `spare`, `split,blur` gives `out` the blurred picture, and `spare` split's second output.

No other pairing is searched for, so list required entries before optional ones of the same type.

`plan.attached_inputs` and `plan.attached_outputs`, or `plan.attached(side)`, say what was attached. Each has `entry_of(id)` for a port's entry, `ports_of(name)` for an entry's ports in written order, and the names of its `unused` entries in declared order.

If a chain has no other mistake, it's refused for the first of these that applies:

| Reason | When |
|-|-|
| `label_on_wrong_side` | A stage's output is labeled with a declared input's name, or its input with a declared output's, whether or not that port is open |
| `incompatible_entry` | A labeled port's type isn't compatible with its entry's |
| `single_use_shared` | Several labels name one single-use input |
| `unattached_port` | An open port on a declared side has no entry |
| `unused_entry` | A required entry has no port |

The first four are placed at all the ports with that mistake, and the last at the end of the text. So with `in` and `out` declared, a typo is caught:

    [soft] has nothing to attach to (declared outputs: out)
      [in]blur[soft];[sotf]blur
              ^^^^^^ ^^^^^^

## If the text comes from strangers
A short text can ask for a great many ports. `chains.parse(catalog, text, max_ports: 1000)` limits those of all the stages together, and the default is 1,000,000.
- Lower `max_ports`, and limit the text's length too. A million ports take 300 MB or more. Each stage also gets its own copy of every option, which `max_ports` doesn't count, so a megabyte of text can take several gigabytes if the stages have 40 options.
- Show a refusal with `explain` or as `"{refusal}"`, which both print control characters as spaces. A label, a text value and a refusal's `message` keep any that were written, so blank them before you print one, as the demo does.

## What's proved
The proofs start from the names, labels, arguments and commas that were read from the text, so "written" here means "as it was read". That the text is read correctly is mostly only tested.

For every plan that `parse` returns:
- It has each written stage once, after all the stages that feed it. So it has no loop. A written order that's already runnable is kept.
- Each option has the value that was written for it. If none was, it has its default, unless it's a count that the labels raise. It always has a value that it accepts.
- No positional value comes after a named one.
- Labels only raise a count if it's the one unwritten count on their side, and only as far as they need. A written count is never changed, and a stage whose labels already have ports keeps its defaults.
- A stage has the ports that you registered for it, in order, with their names and types, and as many of each as its count says. Its written labels are on its first ports.
- An output and an input are connected exactly when they have the same label, or have none and are paired across a comma. No label is produced twice.
- Each port is connected once or listed as open, and never both.
- Connected ports have compatible types.
- The open ports are listed as they're written, and the connections in the order of their inputs.
- There are at most `max_ports` ports.

If you declare inputs or outputs:
- Every open port on a declared side is attached to exactly one entry of a compatible type. A labeled port has the entry that it names, and an unlabeled one has the entry that the steps and rounds above give it. No other port is attached.
- An unlabeled final output never loses an entry to an unlabeled leftover. If it fits the entry that a leftover gets, it has one that's declared earlier or is a closer match for its type.
- Every required entry is used, no output or single-use input is used twice, and no label names an entry of the other side.
- `ports_of` lists just an entry's own ports, in written order, and `unused` just the entries that have none, in declared order.
- The stages, their order, the connections and the open ports are the same as with nothing declared. A chain that's refused with nothing declared gets the same refusal.

For every refusal, apart from one for syntax:
- The chain does have the mistake that the reason names. So a chain with valid syntax, and no mistake that a `Reason` names, is accepted.
- A side that has just one unwritten count is only refused for too many labels if that count is at the most that its option accepts.
- Its places point at the mistake:
  - For a label that's produced twice, all the outputs that have it. For one that would feed two inputs, all those inputs.
  - For a loop, stages that each feed the next and lead back to the first.
  - For a connection whose types don't fit, its two ports.
  - For ports that don't fit your entries, all the ports with that mistake, in text order and each place once.
  - For an unused entry, the end of the text.
  - Otherwise, the stage, label or arguments at fault.

For any text:
- Parsing ends, and doesn't panic. Running out of memory isn't covered. `max_ports` alone doesn't prevent that, so limit the text's length too.
- A refusal's places are inside the text, as `explain` needs them to be.
- Each name that's read is the text at its place. Each label's place runs from a `[` to a `]`, and the label has no space, bracket, comma or semicolon.

When you set up a catalog and a declaration:
- `catalog.add` succeeds exactly when the stage has none of the flaws that [Registering stages](#registering-stages) lists. Whether a stage's or an option's name can be spelled is decided by a check that's only tested.
- Adding a stage or allowing a pair of types changes nothing else in the catalog.
- `Declaration.new` succeeds exactly when no name is empty, is repeated, or has a space, bracket, comma or semicolon. It keeps each list's entries in order. If it fails, the name that it reports does have the flaw that it reports.

A "space" in these rules is an ASCII space, tab, line break or form feed. A label or an entry's name may still hold a no-break space, or another invisible or control character.

The proofs rely on Stet's standard library and its `scan` library, parts of which aren't proved themselves.

Your own function can call `parse` under `claim never panics`, or under `must only panic explicitly`. The prover doesn't accept that call under `must not panic`.

## What's only tested
- The rest of reading the text: which texts are valid, that nothing in one is skipped, the characters of a name, the text of a label or a value, which separator comes before a stage, and exactly where an argument or a syntax mistake is.
- That a label can spell every name that can be declared.
- Quoting, and which texts spell a number.
- Which mistake is reported if there are several.
- The messages, that printing a failure blanks its control characters, which flaw a `BadStage` names, and what `explain` draws. It checks on every call that the places are inside the text that it's given, and panics if they aren't.
- A stage's `integer`, `number`, `flag` and `text`, and that `plan.input` and `plan.output` return the port that has the id.
- Time and memory.

The tests compare the package with plain models on generated chains, counts and declarations, the reader with a state machine on short texts, and explanations with a model of their rows. They also read back generated calls and quoted values, underline every Unicode character, parse chains of 100,000 stages, raise counts to 100,000, and attach 100,000 ports to as many entries. From separate projects, scripts check that both programs above print what's shown, and prove a caller's own claims about plans and refusals. Another runs the demo.

## Working on the package
`parse` is in chains.stet, and calls these modules of src/ in turn:
1. `syntax` reads the text.
2. `node` looks each stage up in the catalog, with the help of `options`, `raising` and `expansion`.
3. `wiring` connects the ports, and `order` sorts the stages.
4. `plan` lists the connections and the open ports, which `attachments` and `pairing` give their entries.
5. `misfits` refuses a plan that doesn't fit those entries.

The tests of a module are beside it, and those of a whole feature are in tests/, with the slow models. src/sample.tests has the catalog and the helpers that they share. NOTES.md has the rules that must always hold. To check a change, run `stet prove --thorough` and then `stet test --thorough --scripts`.
