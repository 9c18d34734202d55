fn images(names: [Str]) -> List<Entry> { names.map(name => Entry { name, type: "image" }) }

fn complaint(inputs: [Str], outputs: [Str]) -> Text {
  _ = Declaration.new(images(inputs), images(outputs)) catch bad { return "{bad}" }
  "accepted"
}

expect complaint(["in", "In", "0:v"], ["größe", "a='b"]) == "accepted"
expect complaint(["a b"], []) == "can't declare 'a b': a label can't spell its name"
expect complaint(["x"], ["x"]) == "can't declare 'x': another input or output has that name"

test "a bad name is reported on either side" {
  name = each("", "a b", " a", "a\n", "[a]", "a,b", "a;b")
  entries = images(["good", name])
  expect Declaration.new(inputs: entries) fails bad and bad == BadEntry { name, flaw: :bad_name }
  expect Declaration.new(outputs: entries) fails bad and bad == BadEntry { name, flaw: :bad_name }
}

test "a name can't appear twice, wherever the lists are split" {
  entries = images(["a", "x", "b", "x"])
  at = each(0..=4)
  expect Declaration.new(entries[..at], entries[at..]) fails BadEntry {
    name: "x",
    flaw: :repeated_name,
  }
}

test "the first mistake is reported, inputs before outputs" {
  expect Declaration.new(images(["a", "a", "b c"])) fails BadEntry { name: "a", .. }
  expect Declaration.new(images(["a", "b c"]), images(["a"])) fails BadEntry { name: "b c", .. }
}

test "an empty list declares its side, and no list doesn't" {
  declared = Declaration.new(outputs: [])
  expect declared.entries(:input) is none and declared.entries(:output)?.size == 0
}

test "entries keep their order and their side" {
  declared = Declaration.new(images(["z", "a"]), images(["m"]))
  expect declared.entries(:input)?.values() == images(["z", "a"])
  expect declared.get(:output, "m")?.name == "m" and declared.get(:input, "m") is none
}

fn is_read_back(name: Str) -> Bool {
  calls = syntax.read_calls("[{name}]blur") catch _ { return false }
  calls[0].input_labels.map(label => label.text) == [name]
}

test "a name can be declared exactly when a label can spell it" {
  for code in 0..=0xffff {
    c = Char.of(u32(code)) else continue
    for name in ["{c}", "a{c}b"] {
      expect (complaint([name], []) == "accepted") == is_read_back(name)
    }
  }
}
