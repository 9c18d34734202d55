// How a value may be written, as a caller sees it.
import chains { Catalog, OptionSpec, Plan, PortSpec, StageSpec }

fn parse(text: Str) -> Plan {
  image = PortSpec { name: "image", type: "image" }
  radius = OptionSpec { name: "radius", accepts: :integer(0, 48), default: :integer(1) }
  words = OptionSpec { name: "words", accepts: :text }
  font = OptionSpec { name: "font", accepts: :text, default: :text("sans") }

  var known = Catalog.new()
  known.add(StageSpec { name: "blur", options: [radius], inputs: [image], outputs: [image] })
  known.add(StageSpec { name: "title", options: [words, font], inputs: [image], outputs: [image] })
  chains.parse(known, text)
}

// Returns the first stage's words, or else the refusal's reason and places.
fn words(text: Str) -> Text {
  plan = parse(text) catch chains.Refusal(refusal) {
    places = refusal.places.map(place => "{place.start}-{place.end}").join(" ")
    return "{refusal.reason.name} {places}"
  }

  plan.stages[0].text("words") else panic("the first stage is a title")
}

expect words("title=it's,blur,title=that's") == "syntax 8-9"
expect words("title='it's'") == "syntax 9-10"
expect words("title='tis,blur,title='twas") == "syntax 22-23"
expect words("title=Hello\nblur=2") == "syntax 11-12"
expect words("title=Hello \r\nblur=2") == "syntax 12-13"
expect words(`title=C\:\temp\new`) == "syntax 9-10"

expect words(each(`title=it\'s`, `title='it'\''s'`)) == "it's"
expect words(each(`title='C:\temp'`, `title=C\:\\temp`)) == `C:\temp`
expect words(each("title='a\nb'", "title=a\\\nb")) == "a\nb"

test "spaces and line breaks may surround a value" {
  plan = parse("title=Hello ,\nblur")
  expect plan.stages.size == 2 and plan.stages[0].text("words") == "Hello"
  expect words("title=\r\nHello\r\n,blur") == "Hello"

  title = parse("title='a' :'b' [x]").stages[0]
  expect title.text("words") == "a" and title.text("font") == "b" and title.outputs[0].label == "x"
}

// The text can't show that these were meant otherwise, and README.md says so.
expect words("title=Hello blur=2") == "Hello blur=2"
expect words("title=Draft [2]") == "Draft"
expect parse("title=Draft [2]").stages[0].outputs[0].label == "2"
