// A catalog and some helpers that the other tests share.
import ./catalog { Catalog, PortSpec, StageSpec }
import ./node { Node }
import ./options { OptionSpec }
import ./refusal { Refusal }
import ./syntax

fn port(name: Str, type: Str, count_option: Text? = none) -> PortSpec {
  PortSpec { name, type, count_option }
}

fn count(name: Str, default: Int) -> OptionSpec {
  OptionSpec { name, accepts: :integer(0, 100_000), default: :integer(default) }
}

// A mask may feed an image, and no other two types fit.
pub fn studio() -> Catalog {
  image = port("picture", "image")
  sound = port("voice", "sound")
  stages = [
    StageSpec { name: "camera", outputs: [image] },
    StageSpec { name: "screen", inputs: [image] },
    StageSpec { name: "blur", options: [count("radius", 1)], inputs: [image], outputs: [image] },
    StageSpec {
      name: "split",
      options: [count("n", 2)],
      inputs: [image],
      outputs: [port("copy", "image", "n")],
    },
    StageSpec {
      name: "mix",
      options: [count("n", 2)],
      inputs: [port("layer", "image", "n")],
      outputs: [image],
    },
    StageSpec { name: "edges", inputs: [image], outputs: [port("outline", "mask")] },
    StageSpec { name: "cut", inputs: [image, port("stencil", "mask")], outputs: [image] },
    StageSpec { name: "echo", inputs: [sound], outputs: [sound] },
    StageSpec {
      name: "movie",
      options: [count("angles", 1), count("tracks", 1)],
      outputs: [port("angle", "image", "angles"), port("track", "sound", "tracks")],
    },
  ]

  var found = Catalog.new()
  for stage in stages {
    found.add(stage) catch bad { panic("{bad}") }
  }

  found.allow("mask", "image")
  found
}

pub fn nodes(text: Str, max_ports: Size = 1000) -> List<Node> {
  node.resolve_all(studio(), syntax.read_calls(text), max_ports)
}

// Runs something that should be refused. Returns the reason, and each blamed part with its offset.
pub fn blame(text: Str, run: fn(Str) fails Refusal) -> Text {
  run(text) catch refusal {
    parts = refusal.places.map(place => "{text[place.start..place.end]}@{place.start}")
    return "{refusal.reason.name} {parts.join(" ")}"
  }

  "accepted"
}
