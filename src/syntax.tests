fn texts(words: [Word]) -> List<Text> { words.map(word => word.text) }

fn written(text: Str, place: Place) -> Text { text[place.start..place.end] }

// Returns the first call's arguments, each as <value> or name<value>.
fn arguments(text: Str) -> Text {
  read_calls(text)[0].arguments.map(each => "{each.name?.text else ""}<{each.value.text}>").join("")
}

fn complaint(text: Str) -> Text {
  _ = read_calls(text) catch refusal { return "{refusal}" }
  "accepted"
}

test "calls are read with their labels and separators" {
  calls = read_calls("[in]split[a][b];[a]blur=2,flip[c];[b][c]mix")
  expect calls.map(call => call.name.text) == ["split", "blur", "flip", "mix"]
  expect calls.map(call => texts(call.input_labels).join(" ")) == ["in", "a", "", "b c"]
  expect calls.map(call => texts(call.output_labels).join(" ")) == ["a b", "", "c", ""]
  expect calls.map(call => call.follows_comma) == [false, false, true, false]
}

test "whitespace may surround every token, and a semicolon may end the text" {
  text = " [ 0:v ]\tscale = 4 : height = 3 [größe] ,\n flip ; "
  calls = read_calls(text)
  expect calls.size == 2 and arguments(text) == "<4>height<3>"
  expect texts(calls[0].input_labels) == ["0:v"] and texts(calls[0].output_labels) == ["größe"]
  expect written(text, calls[0].name.place) == "scale"
  expect written(text, calls[0].input_labels[0].place) == "[ 0:v ]"
  expect written(text, calls[0].arguments[1].place) == "height = 3"
  expect written(text, calls[0].arguments[1].value.place) == "3"
}

expect arguments("f") == ""
expect arguments("f=1:b=-2.5:c=x=y") == "<1>b<-2.5>c<x=y>"
expect arguments("f=eq(x=1)") == "<eq(x=1)>"
expect arguments("f= two  words :' kept '") == "<two  words>< kept >"
expect arguments("f=\u{a0}é\u{2003}") == "<\u{a0}é\u{2003}>"
expect arguments(`f='a=b':a\=b:''`) == "<a=b><a=b><>"
expect arguments(`f='[a:b],c;\':it\'s\ :\é`) == `<[a:b],c;\><it's ><é>`

expect complaint("") == "expected a stage's name (at offset 0)"
expect complaint("a,") == "expected a stage's name (at offset 2)"
expect complaint("a;;b") == "expected a stage's name (at offset 2)"
expect complaint("[a] ") == "expected a stage's name (at offset 4)"
expect complaint("a b") == "expected ',' or ';' before another stage (at offset 2)"
expect complaint("a[x]b") == "expected ',' or ';' before another stage (at offset 4)"
expect complaint("[]a") == "expected a label (at offset 1)"
expect complaint("a[x;[x]b") == "expected ']' (at offset 3)"
expect complaint("a[x,[x]b") == "expected ']' (at offset 3)"
expect complaint("a[x[y]") == "expected ']' (at offset 3)"
expect complaint("a[x y]") == "expected ']' (at offset 4)"
expect complaint("a=") == "expected a value (at offset 2)"
expect complaint("a=1: :2") == "expected a value (at offset 5)"
expect complaint("a=b=[x]") == "expected a value (at offset 4)"
expect complaint("a=x'y,b") == "this quote is never closed (at offset 3)"
expect complaint(`a=x\`) == "expected a character after the backslash (at offset 4)"

// These two try each ASCII character, against the lists in README.md.
test "a label can have anything but spaces, brackets, commas and semicolons" {
  for byte in 0..128 {
    label = "a{Char(u8(byte))}b"
    if " \t\n\r\u{c}[],;".bytes.has(u8(byte)) {
      expect read_calls("[{label}]f") fails _
      expect read_calls("f[{label}]") fails _
    } else {
      call = read_calls("[{label}]f[{label}]")[0]
      expect texts(call.input_labels + call.output_labels) == [label, label]
    }
  }
}

test "a name has letters, digits and three marks" {
  allowed = "abcdefghijklmnopqrstuvwxyzABCDEFGHIJKLMNOPQRSTUVWXYZ0123456789_-."
  for byte in 0..128 {
    name = "a{Char(u8(byte))}b"
    is_read = (read_calls(name)[0].name.text == name) catch _ { false }
    expect is_read == allowed.bytes.has(u8(byte)) and is_name(name) == is_read
  }
}

expect is_name("color_mix-2.0")
expect not is_name("") and not is_name("a b") and not is_name("a=b") and not is_name("é")

type Piece = Int where 0 <= it < 14

// Random text rarely has the characters that matter, so this builds text from them.
fn text_of(pieces: [Piece]) -> Text {
  choices = ["a", "é", "[", "]", "[x]", ",", ";", "=", ":", "'", `\`, " ", "\n", "f=1"]
  pieces.map(piece => choices[piece]).join("")
}

test "a quoted value is read back as that one value" (any_text: Text, pieces: List<Piece>) {
  value = each(any_text, text_of(pieces))
  calls = read_calls("f={quote(value)}:key={quote(value)},g")
  expect calls.size == 2
  expect calls[0].arguments.map(argument => argument.value.text) == [value, value]
}

test "any text is read, or refused at a place inside it" (any_text: Text, pieces: List<Piece>) {
  text = each(any_text, text_of(pieces), "f=" + text_of(pieces))
  calls = read_calls(text) catch refusal {
    expect refusal.places is [place] and text.slice(place.start, place.end) is not none
    return
  }

  for call in calls { expect written(text, call.name.place) == call.name.text }
}
