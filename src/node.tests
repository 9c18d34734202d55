import ./sample

fn types(ports: Ports) -> Text { ports.specs.map(spec => spec.type).join(" ") }

fn shape(text: Str) -> Text {
  found = sample.nodes(text)[0]
  "{types(found.inputs)} > {types(found.outputs)}"
}

fn blame(text: Str, max_ports: Size = 1000) -> Text {
  sample.blame(text, each => { _ = sample.nodes(each, max_ports) })
}

expect shape("cut") == "image mask > image"
expect shape("split") == "image > image image"
expect shape("split=3") == "image > image image image"
expect shape("mix=count=0") == " > image"
expect shape("movie=2:3") == " > image image sound sound sound"
expect shape("movie=tracks=2:angles=0") == " > sound sound"

expect blame("[a]split=3[b][c][d]") == "accepted"
expect blame("blur,blurr=2") == "unknown_stage blurr@5"
expect blame("split=-1") == "bad_value -1@6"
expect blame("split=100001") == "bad_value 100001@6"
expect blame("split[a][b][c][d]") == "accepted"
expect blame("split=2[a][b][c][d]") == "too_many_labels [c]@13"
expect blame("[a]camera") == "too_many_labels [a]@0"

// The limit is on the inputs and outputs of all the stages together.
expect blame("blur,split=3;mix", max_ports: 9) == "accepted"
expect blame("blur,split=3;mix", max_ports: 8) == "too_many_ports mix@13"
expect blame("blur,split=3;mix", max_ports: 5) == "too_many_ports split@5"
expect blame("movie=2:2", max_ports: 3) == "too_many_ports movie@0"
expect blame("movie=0:0", max_ports: 0) == "accepted"

// A stage's options are checked before its ports are counted, and its labels afterward.
expect blame("split=9:9", max_ports: 0) == "too_many_options 9@8"
expect blame("[a][b]split=9", max_ports: 1) == "too_many_ports split@6"

expect sample.nodes("split=9", max_ports: 9) fails Refusal {
  message: "the stages have more than 9 ports in all (max_ports)",
  ..,
}

expect sample.nodes("[a][b]blur") fails Refusal {
  message: "blur has 1 input, so there's no port for [b]",
  ..,
}

expect sample.nodes("Blur") fails Refusal { message: "there's no stage named Blur", .. }
