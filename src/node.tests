import ./sample

fn types(ports: Ports) -> Text { ports.specs.map(spec => spec.type).join(" ") }

fn shape(text: Str) -> Text {
  found = sample.nodes(text)[0]
  "{types(found.inputs)} > {types(found.outputs)}"
}

fn blame(text: Str) -> Text {
  sample.blame(text, each => { _ = sample.nodes(each) })
}

expect shape("cut") == "image mask > image"
expect shape("split") == "image > image image"
expect shape("split=3") == "image > image image image"
expect shape("mix=n=0") == " > image"
expect shape("movie=2:3") == " > image image sound sound sound"
expect shape("movie=tracks=2:angles=0") == " > sound sound"

expect blame("[a]split=3[b][c][d]") == "accepted"
expect blame("blur,blurr=2") == "unknown_stage blurr@5"
expect blame("split=-1") == "bad_value -1@6"
expect blame("split=100001") == "bad_value 100001@6"
expect blame("split[a][b][c][d]") == "too_many_labels [c]@11"
expect blame("[a]camera") == "too_many_labels [a]@0"

expect sample.nodes("[a][b]blur") fails Refusal {
  message: "blur has 1 input, so there's no port for [b]",
  ..,
}
