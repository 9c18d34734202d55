import ./declaration { Entry }
import ./sample

// Each port is written as its type or as type:label, after a + if it's in the second round, and
// each entry as its type. The entries are named a, b, c and so on. Returns the name that each port
// gets, or - if it gets none.
fn paired(side: Side, port_words: Str, entry_types: Str) -> Text {
  ports = port_words.words().map(word => {
    (type, label) = word.trim_prefix("+").cut(':')
    Candidate { type, label, round: if word.starts_with("+") { :second } else { :first } }
  })

  types = entry_types.words().list()
  listed = List.filled_by(types.size, at => Entry { name: "abcdef"[at..at + 1], type: types[at] })
  entries = Map.of(listed, entry => (entry.name, entry))
  pair(sample.studio(), side, ports, entries)
    .map(choice => if choice is some(at) { listed[at].name } else { "-" })
    .join(" ")
}

expect paired(each(Side.all), "image sound image", "sound image image image") == "b a c"
expect paired(each(Side.all), "image image", "image sound") == "a -"
expect paired(each(Side.all), "image", "") == "-"

// A label comes first, wherever it's written and whatever its type, and has no second choice.
expect paired(:input, "image image:a", "image image") == "b a"
expect paired(:input, "image:b image:b image", "image image") == "b b a"
expect paired(:input, "sound:a image", "image") == "a -"
expect paired(:input, "image:typo", "image") == "-"

// Every port gets its chance at its own type before any takes another.
expect paired(:input, "image", "mask image") == "b"
expect paired(:input, "image mask", "mask") == "- a"
expect paired(:output, "mask image", "image") == "- a"
expect paired(:input, "image image image", "mask sound image mask") == "c a d"

// A mask may feed an image, and not the reverse.
expect paired(:input, "image", "mask") == "a"
expect paired(:input, "mask", "image") == "-"
expect paired(:output, "mask", "image") == "a"
expect paired(:output, "image", "mask") == "-"

// The second round comes after both steps of the first, and has the same two. Labels don't wait.
expect paired(:output, "+image image +image image", "image image image image") == "c a d b"
expect paired(:output, "+image mask", "image") == "- a"
expect paired(:output, "+mask +image image", "image image") == "- b a"
expect paired(:output, "+image:a image", "image image") == "a b"
