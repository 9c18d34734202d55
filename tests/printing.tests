// How the package's failures print, as in "{refusal}". None of them can control a terminal.
import chains { Catalog, Declaration, Entry, OptionSpec, StageSpec }
import /src/sample

test "a refusal prints with its offsets" {
  expect chains.parse(sample.studio(), "split[a][a]") fails refusal
    and "{refusal}" == "[a] is produced more than once (at offsets 5, 8)"

  expect chains.parse(sample.studio(), "blur,") fails refusal
    and "{refusal}" == "expected a stage's name (at offset 5)"
}

test "a refusal prints an escape character as a space, and its message keeps it" {
  expect chains.parse(sample.studio(), "blur[\u{1b}c];blur[\u{1b}c]") fails refusal
    and "{refusal}" == "[ c] is produced more than once (at offsets 4, 13)"
    and refusal.message == "[\u{1b}c] is produced more than once"
}

// ASCII's spaces are left out, since a label can't hold one.
fn unsafe_chars() -> List<Char> {
  List
    .filled_by(0x11_0000, code => Char.of(u32(code)))
    .filter_map(c => c)
    .filter(c => c.is_unsafe_to_print() and not " \t\n\r\u{c}".contains("{c}"))
}

// Each of these is refused by a message that has its label, which is written as @.
const mistakes: List<Text> = [
  "[@]camera", "split[@][@]", "blur[@];[@][@]mix", "blur[@]", "blur[in@]", "[in@]echo",
  "[in@][in@]mix", "camera",
]

test "a refusal prints a space for each unsafe character, and its message keeps them" {
  known = sample.studio()
  for c in unsafe_chars() {
    pipe = Entry { name: "in{c}", type: "image", is_single_use: true }
    declared = Declaration.new([pipe], [Entry { name: "out", type: "image" }])
    for mistake in mistakes {
      expect chains.parse(known, mistake.replace("@", "{c}"), declared: declared) fails refusal
        and refusal.message.contains("{c}")
        and "{refusal}".starts_with(refusal.message.replace("{c}", " ") + " (at offset")
    }
  }
}

test "a bad entry or stage prints a space for each unsafe character, and its name keeps them" {
  var known = Catalog.new()
  for c in unsafe_chars() + ['\t', '\n', '\r', '\u{c}'] {
    name = "[{c}]"
    expect Declaration.new([Entry { name, type: "image" }]) fails bad
      and bad.name == name
      and "{bad}".contains("[ ]")

    expect known.add(StageSpec { name }) fails bad and bad.name == name and "{bad}".contains("[ ]")
    expect known.add(StageSpec {
      name: "f",
      options: [OptionSpec { name, accepts: :text }],
    }) fails bad and "{bad}".contains("[ ]")
  }
}
