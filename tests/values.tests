// How a value may be written, as a caller sees it.
import chains { Plan }
import /src/sample
import /src/syntax

fn parse(text: Str) -> Plan { chains.parse(sample.studio(), text) }

fn words(text: Str) -> Text {
  parse(text).stages[0].text("words") else panic("the first stage is a title")
}

fn blame(text: Str) -> Text {
  sample.blame(text, each => { _ = parse(each) })
}

expect blame("title=it's,blur,title=that's") == "syntax '@8"
expect blame("title='it's'") == "syntax '@9"
expect blame("title='tis,blur,title='twas") == "syntax '@22"
expect blame("title=Hello\nblur=2") == "syntax \n@11"
expect blame("title=Hello \r\nblur=2") == "syntax \r@12"
expect blame(`title=C\:\temp\new`) == `syntax \@9`

expect words(each(`title=it\'s`, `title='it'\''s'`)) == "it's"
expect words(each(`title='C:\temp'`, `title=C\:\\temp`)) == `C:\temp`
expect words(each("title='a\nb'", "title=a\\\nb")) == "a\nb"

// A backslash escapes one character, so a carriage return and a line feed need one each.
expect blame("title=a\\\r\nb") == "syntax \n@9"
expect words("title=a\\\r\\\nb") == "a\r\nb"

expect blame(`title="12:30"`) == `syntax "@6`
expect blame(`title=a:font="b"`) == `syntax "@13`
expect words(`title='"12:30"'`) == `"12:30"`
expect words(`title=\"hi"`) == `"hi"`
expect words(`title=12" ruler`) == `12" ruler`

test "spaces and line breaks may surround a value" {
  plan = parse("title=Hello ,\nblur")
  expect plan.stages.size == 2 and plan.stages[0].text("words") == "Hello"
  expect words("title=\r\nHello\r\n,blur") == "Hello"

  title = parse("title='a' :'b' [x]").stages[0]
  expect title.text("words") == "a" and title.text("font") == "b" and title.outputs[0].label == "x"
}

// The text can't show that these were meant otherwise, and README.md says so.
expect words("title=Hello blur=2") == "Hello blur=2"
expect words("title=Draft [2]") == "Draft"
expect parse("title=Draft [2]").stages[0].outputs[0].label == "2"

// Returns every text of at most this size that's made of these characters.
fn all_texts(alphabet: Str, size: Int) -> List<Text> {
  var texts: List<Text> = [""]
  for _ in 0..size {
    texts = [""] + texts.flat_map(text => alphabet.char_list().map(c => "{c}{text}"))
  }

  texts
}

// Returns the value of each call's first argument, or none if the text is refused.
fn values(text: Str) -> List<Text?>? {
  calls = syntax.read_calls(text) catch _ { return none }
  calls.map(call => call.arguments.first()?.value.text)
}

test "whatever is typed between two letters is kept, or the chain is refused" {
  for inside in all_texts("a'\"\\ \r\n", 5) {
    typed = "a{inside}a"
    found = values("f={typed},g,f={typed}") else continue

    // After \', a quote does open, and may be meant to hold the stages that follow.
    if not typed.contains(`\''`) { expect found.size == 3 }

    value = found[0] else panic("f has a value")
    for part in ["a'a", `a\a`, `a"a`] { expect value.count(part) >= typed.count(part) }
    if value.has('\n') or value.has('\r') { expect typed.has('\\') }
  }
}

test "nothing that's put in double quotes is accepted, wherever the value is" {
  before = each("f=", "f= ", "f=a:", "f=key=", "f='a':key=\n")
  for inside in all_texts("a'\"\\,:=[] ", 3) { expect values("{before}\"{inside}\"") is none }
}

// Reads a value as a shell would, where a quote can open anywhere and a backslash escapes anything.
fn unquoted(typed: Str) -> Text {
  var value = "", is_quoted = false, is_escaped = false
  for c in typed.chars {
    if is_escaped {
      value.push_char(c)
      is_escaped = false
    } else if c == '\'' {
      is_quoted = not is_quoted
    } else if c == '\\' and not is_quoted {
      is_escaped = true
    } else if c == ',' and not is_quoted {
      break
    } else {
      value.push_char(c)
    }
  }

  value
}

test "a value that's accepted has the text that a shell's quoting would give it" {
  for typed in all_texts("a'\"\\, \n", 6) {
    found = values("f={typed}") else continue
    value = found[0] else panic("f has a value")

    // Spaces at the ends are left to syntax.tests.
    expect value.trim() == unquoted(typed).trim()
  }
}

test "whatever is quoted is read back as that one value" {
  for value in all_texts("a'\"\\,: \n", 5) {
    expect values("f={chains.quote(value)},g") == [value, none]
  }
}
