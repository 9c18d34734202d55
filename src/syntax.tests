import ./sample { Piece }

fn texts(words: [Word]) -> List<Text> { words.map(word => word.text) }

fn written(text: Str, place: Place) -> Text { text[place.start..place.end] }

// Returns the first call's arguments, each as <value> or name<value>.
fn arguments(text: Str) -> Text {
  read_calls(text)[0].arguments.map(each => "{each.name?.text else ""}<{each.value.text}>").join("")
}

fn complaint(text: Str) -> Text {
  sample.complaint(text, each => { _ = read_calls(each) })
}

test "calls are read with their labels and separators" {
  calls = read_calls("[in]split[a][b];[a]blur=2,flip[c];[b][c]mix")
  expect calls.map(call => call.name.text) == ["split", "blur", "flip", "mix"]
  expect calls.map(call => texts(call.input_labels).join(" ")) == ["in", "a", "", "b c"]
  expect calls.map(call => texts(call.output_labels).join(" ")) == ["a b", "", "c", ""]
  expect calls.map(call => call.follows_comma) == [false, false, true, false]
}

test "whitespace may surround every token, and a semicolon may end the text" {
  text = " [ 0:v ]\tscale = 4 : height = 3 [größe] ,\n flip ; "
  calls = read_calls(text)
  expect calls.size == 2 and arguments(text) == "<4>height<3>"
  expect texts(calls[0].input_labels) == ["0:v"] and texts(calls[0].output_labels) == ["größe"]
  expect written(text, calls[0].name.place) == "scale"
  expect written(text, calls[0].input_labels[0].place) == "[ 0:v ]"
  expect written(text, calls[0].arguments[1].place) == "height = 3"
  expect written(text, calls[0].arguments[1].value.place) == "3"
}

expect arguments("f") == ""
expect arguments("f=1:b=-2.5:c=x=y") == "<1>b<-2.5>c<x=y>"
expect arguments("f=eq(x=1)") == "<eq(x=1)>"
expect arguments("f= two  words :' kept '") == "<two  words>< kept >"
expect arguments("f=\u{a0}é\u{2003}") == "<\u{a0}é\u{2003}>"
expect arguments(`f='a=b':a\=b:''`) == "<a=b><a=b><>"
expect arguments(`f='[a:b],c;\':it\'s\ :é`) == `<[a:b],c;\><it's ><é>`

expect complaint("") == "syntax @0: expected a stage's name"
expect complaint("a,") == "syntax @2: expected a stage's name"
expect complaint("a;;b") == "syntax ;@2: expected a stage's name"
expect complaint("[a] ") == "syntax @4: expected a stage's name"
expect complaint("a b") == "syntax b@2: expected ',' or ';' before another stage"
expect complaint("a[x]b") == "syntax b@4: expected ',' or ';' before another stage"
expect complaint("[]a") == "syntax ]@1: expected a label"
expect complaint("a[x;[x]b") == "syntax ;@3: expected ']'"
expect complaint("a[x,[x]b") == "syntax ,@3: expected ']'"
expect complaint("a[x[y]") == "syntax [@3: expected ']'"
expect complaint("a[x y]") == "syntax y@4: expected ']'"
expect complaint("a=") == "syntax @2: expected a value"
expect complaint("a=1: :2") == "syntax :@5: expected a value"
expect complaint("a=b=[x]") == "syntax [@4: expected a value"
expect complaint("a='y,b") == "syntax 'y,b@2: this quote is never closed"
expect complaint(`a=x\`) == "syntax @4: expected a character after the backslash"

// These say what to write instead.
expect complaint("a=x'y,b")
  == `syntax '@3: a quote can't open here: write \' to keep it, or quote the whole value`

expect complaint("a='x'y'")
  == `syntax '@4: this quote closes too soon: write '\'' to keep it, or end the value here`

expect complaint(`a="x"`)
  == `syntax "@2: double quotes don't quote: use single quotes, or write \" to keep it`

test "a line break in a value is blamed" {
  c = each("\n", "\r")
  advice = "a value can't span lines: put ',' or ';' before a stage, or quote the value"
  expect complaint("a=x{c}b") == "syntax {c}@3: {advice}"
}

expect complaint(`a=\é`)
  == `syntax \@2: this backslash escapes nothing: write \\ to keep it, or quote the value`

// What may follow a backslash.
const special = ":,;[]='\"\\ \t\n\r\u{c}"

// These three try each ASCII character, against the lists in README.md.
test "a label can have anything but spaces, brackets, commas and semicolons" {
  for byte in 0..128 {
    label = "a{Char(u8(byte))}b"
    if " \t\n\r\u{c}[],;".bytes.has(u8(byte)) {
      expect read_calls("[{label}]f") fails _
      expect read_calls("f[{label}]") fails _
    } else {
      call = read_calls("[{label}]f[{label}]")[0]
      expect texts(call.input_labels + call.output_labels) == [label, label]
    }
  }
}

test "a character stands for itself in a value, unless it's special and isn't escaped" {
  for byte in 0..128 {
    c = Char(u8(byte))
    if special.contains("{c}") {
      expect arguments(`f=\` + "{c}") == "<{c}>"
    } else {
      expect read_calls(`f=\` + "{c}") fails refusal
        and refusal.places == [Place { start: 2, end: 3 }]
    }

    if c != '\'' { expect arguments("f='{c}'") == "<{c}>" }

    is_plain = (arguments("f=a{c}b") == "<a{c}b>") catch _ { false }
    expect is_plain == not ":,;[]='\\\n\r".bytes.has(u8(byte))
  }
}

test "a name has letters, digits and three marks" {
  allowed = "abcdefghijklmnopqrstuvwxyzABCDEFGHIJKLMNOPQRSTUVWXYZ0123456789_-."
  for byte in 0..128 {
    name = "a{Char(u8(byte))}b"
    is_read = (read_calls(name)[0].name.text == name) catch _ { false }
    expect is_read == allowed.bytes.has(u8(byte)) and is_name(name) == is_read
  }
}

expect is_name("color_mix-2.0")
expect not is_name("") and not is_name("a b") and not is_name("a=b") and not is_name("é")

const syntax_parts: List<Text> = [
  "a",
  "é",
  "[",
  "]",
  "[x]",
  ",",
  ";",
  "=",
  ":",
  "'",
  `\`,
  " ",
  "\n",
  "f=1",
]

test "a quoted value is read back as that one value" (any_text: Text, pieces: List<Piece>) {
  value = each(any_text, sample.text_of(syntax_parts, pieces))
  calls = read_calls("f={quote(value)}:key={quote(value)},g")
  expect calls.size == 2
  expect calls[0].arguments.map(argument => argument.value.text) == [value, value]
}

test "any text is read, or refused at a place inside it" (any_text: Text, pieces: List<Piece>) {
  built = sample.text_of(syntax_parts, pieces)
  text = each(any_text, built, "f=" + built)
  calls = read_calls(text) catch refusal {
    expect refusal.places is [place] and text.slice(place.start, place.end) is not none
    return
  }

  for call in calls { expect written(text, call.name.place) == call.name.text }
}

data DraftArgument { name: Text?, value: Text }

data Draft {
  name: Text,
  arguments: List<DraftArgument>,
  inputs: List<Text>,
  outputs: List<Text>,
  has_comma: Bool,
}

// Writes drafts with a gap after each token, and says what should be read back.
type Writer { text: Text = "", gap: Text }

fn Writer.token(edit self, token: Str) -> Place {
  start = @text.size
  @text.add(token + @gap)
  Place { start, end: start + token.size }
}

// Returns the text's characters that are wanted, after one that keeps it from being empty.
fn only(text: Str, is_wanted: fn(Char) -> Bool) -> Text {
  "x" + text.char_list().filter(is_wanted).map(c => "{c}").join("")
}

fn Writer.name(edit self, draft: Str) -> Word {
  text = only(draft, c => c is 'a'..='z' | 'A'..='Z' | '0'..='9' | '_' | '-' | '.')
  Word { place: @token(text), text }
}

fn Writer.labels(edit self, drafts: [Text]) -> List<Word> {
  drafts.map(draft => {
    text = only(draft, c => not " \t\n\r\u{c}[],;".contains("{c}"))
    Word { place: @token("[{@gap}{text}{@gap}]"), text }
  })
}

fn Writer.argument(edit self, draft: DraftArgument) -> Argument {
  start = @text.size
  name = draft.name.map(each => @name(each))
  if name is not none { _ = @token("=") }

  // Every character that can be is escaped. The parentheses are there to meet the gaps.
  escaped =
    draft.value.char_list().map(c => if special.contains("{c}") { "\\{c}" } else { "{c}" }).join("")
  value = Word { text: "({draft.value})", place: @token("({escaped})") }
  Argument { name, place: Place { start, end: value.place.end }, value }
}

fn Writer.call(edit self, draft: Draft, is_first: Bool) -> Call {
  _ = @token(if is_first { "" } else if draft.has_comma { "," } else { ";" })
  input_labels = @labels(draft.inputs)
  name = @name(draft.name)

  var written_arguments = List<Argument>()
  for at, argument in draft.arguments {
    _ = @token(if at == 0 { "=" } else { ":" })
    written_arguments.push(@argument(argument))
  }

  Call {
    name,
    arguments: written_arguments,
    input_labels,
    output_labels: @labels(draft.outputs),
    follows_comma: draft.has_comma and not is_first,
  }
}

test "calls are read back as they were written, with their places" (
  first: Draft,
  rest: List<Draft>,
) {
  var writer = Writer { gap: each("", " ", "\t\r\n\u{c} ") }, calls = List<Call>()
  for at, draft in [first] + rest { calls.push(writer.call(draft, at == 0)) }
  expect read_calls(writer.text) == calls
}

test "a long name, label or value is read whole" {
  word = "Ab0".repeat(1000)
  call = read_calls("[{word}]{word}={word}={word}")[0]
  expect call.name.text == word and texts(call.input_labels) == [word]
  expect call.arguments[0].name?.text == word and call.arguments[0].value.text == word
}
