import ./sample

// Lists each connection as stage.output>stage.input, and checks that both of its ends agree.
fn links(text: Str) -> Text {
  stages = wire(sample.nodes(text))
  var found = List<Text>(), connected_inputs = 0
  for at, each in stages {
    connected_inputs += each.inputs.count(input => input.peer is not none)
    for port, output in each.outputs {
      to = output.peer else continue
      expect stages[to.stage].inputs[to.port].peer == PortId { stage: at, port }
      found.push("{at}.{port}>{to.stage}.{to.port}")
    }
  }

  expect connected_inputs == found.size
  found.join(" ")
}

fn blame(text: Str) -> Text {
  sample.blame(text, each => { check_types(sample.studio(), wire(sample.nodes(each))) })
}

expect links("[in]split[a][b];[a]blur=2[c];[b][c]mix") == "0.0>1.0 0.1>2.0 1.0>2.1"
expect links("[b][a]mix;split[a][b]") == "1.0>0.1 1.1>0.0"
expect links("blur[a];[A]blur") == ""
expect links("[in]blur;[in]blur") == ""

// A comma joins what it can, in order, and a semicolon joins nothing.
expect links("camera,blur,screen") == "0.0>1.0 1.0>2.0"
expect links("camera;screen") == ""
expect links("split=3,mix=2") == "0.0>1.0 0.1>1.1"
expect links("split=2,mix=3") == "0.0>1.0 0.1>1.1"
expect links("split,blur,mix") == "0.0>1.0 1.0>2.0"
expect links("screen,camera") == ""

// Labels come first, even one whose partner is written later or doesn't exist.
expect links("split[a],blur,[a]mix") == "0.0>2.0 0.1>1.0 1.0>2.1"
expect links("camera,[late]mix;camera[late]") == "0.0>1.1 2.0>1.0"
expect links("split[a][b],[b][a]mix") == "0.0>1.1 0.1>1.0"
expect links("blur[out],blur") == ""
expect links("blur,[in]blur") == ""

expect blame("blur[a];blur[a];[a]blur") == "label_produced_twice [a]@4 [a]@12"
expect blame("split=3[a][b][a];blur[a]") == "label_produced_twice [a]@7 [a]@13 [a]@21"
expect blame("[a]blur;blur[a];[a]blur") == "label_consumed_twice [a]@0 [a]@16"
expect blame("blur[a];[a][a]mix") == "label_consumed_twice [a]@8 [a]@11"

expect blame("threshold,blur") == "accepted"
expect blame("camera,threshold[m];[photo][m]cut") == "accepted"
expect blame("movie[picture],echo") == "accepted"
expect blame("blur,echo") == "incompatible_types blur@0 echo@5"
expect blame("[a]echo;blur[a]") == "incompatible_types [a]@12 [a]@0"
expect blame("blur,[photo]cut") == "incompatible_types blur@0 cut@12"

// The movie's second output would fit, but ports are paired by position.
expect blame("movie,echo") == "incompatible_types movie@0 echo@6"

test "a port is placed at its label, or else at its stage's name" {
  inputs = wire(sample.nodes("[photo]cut"))[0].inputs
  expect inputs.map(port => port.type) == ["image", "mask"]
  expect inputs[0].label == "photo" and inputs[0].place == Place { start: 0, end: 7 }
  expect inputs[1].label is none and inputs[1].place == Place { start: 7, end: 10 }
}
