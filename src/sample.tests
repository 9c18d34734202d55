// The catalog and the helpers that the other tests share. The slow models have their own.
import ./catalog { Catalog, PortSpec, StageSpec }
import ./node { Node }
import ./options { Accepts, OptionSpec }
import ./refusal { Refusal }
import ./stage { PortId }
import ./syntax

pub fn port(name: Str, type: Str, count_option: Text? = none) -> PortSpec {
  PortSpec { name, type, count_option }
}

// The demo's stages, and a few more. A mask may feed an image, and no other two types fit. Each
// option that counts ports accepts the given range.
pub fn studio(counts: Accepts = :integer(0, 100_000)) -> Catalog {
  image = port("picture", "image")
  sound = port("voice", "sound")
  count = OptionSpec { name: "count", accepts: counts, default: :integer(2) }
  angles = OptionSpec { name: "angles", accepts: counts, default: :integer(1) }
  tracks = OptionSpec { ..angles, name: "tracks" }
  radius = OptionSpec { name: "radius", accepts: :integer(0, 48), default: :integer(1) }
  words = OptionSpec { name: "words", accepts: :text }
  font = OptionSpec { name: "font", accepts: :text, default: :text("sans") }

  var known = Catalog.new()
  add_all(edit known, [
    StageSpec { name: "camera", outputs: [image] },
    StageSpec { name: "screen", inputs: [image] },
    StageSpec { name: "blur", options: [radius], inputs: [image], outputs: [image] },
    StageSpec { name: "title", options: [words, font], inputs: [image], outputs: [image] },
    StageSpec {
      name: "split",
      options: [count],
      inputs: [image],
      outputs: [port("copy", "image", "count")],
    },
    StageSpec {
      name: "mix",
      options: [count],
      inputs: [port("layer", "image", "count")],
      outputs: [image],
    },
    StageSpec { name: "threshold", inputs: [image], outputs: [port("outline", "mask")] },
    StageSpec { name: "cut", inputs: [image, port("stencil", "mask")], outputs: [image] },
    StageSpec { name: "echo", inputs: [sound], outputs: [sound] },
    StageSpec {
      name: "movie",
      options: [angles, tracks],
      outputs: [port("angle", "image", "angles"), port("track", "sound", "tracks")],
    },
  ])

  known.allow("mask", "image")
  known
}

pub fn add_all(edit known: Catalog, stages: [StageSpec]) {
  for stage in stages {
    known.add(stage) catch bad { panic("{bad}") }
  }
}

pub fn id(stage: Size, port: Size) -> PortId { PortId { stage, port } }

pub fn nodes(text: Str, max_ports: Size = 1000) -> List<Node> {
  node.resolve_all(studio(), syntax.read_calls(text), max_ports)
}

// Runs something on the text. Returns "accepted", or else the refusal's reason and each blamed
// part with its offset, as in "unknown_stage blru@5". An empty place has just its offset.
pub fn blame(text: Str, run: fn(Str) fails Refusal) -> Text {
  run(text) catch refusal { return summary(text, refusal) }
  "accepted"
}

// The same, with the refusal's message after a colon.
pub fn complaint(text: Str, run: fn(Str) fails Refusal) -> Text {
  run(text) catch refusal { return "{summary(text, refusal)}: {refusal.message}" }
  "accepted"
}

fn summary(text: Str, refusal: Refusal) -> Text {
  parts = refusal.places.map(place => "{text[place.start..place.end]}@{place.start}")
  "{refusal.reason.name} {parts.join(" ")}"
}

// Random text rarely has the characters that matter, so a test can generate these instead.
pub type Piece = Int where 0 <= it < 16

// Joins one of the choices for each piece.
pub fn text_of(choices: [Text], pieces: [Piece]) -> Text {
  require 1 <= choices.size <= 16

  pieces.map(piece => choices[piece % choices.size]).join("")
}
