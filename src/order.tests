import ./sample
import ./wiring

fn sorted(text: Str) -> List<Stage> { runnable(wiring.wire(sample.nodes(text))) }

fn names(text: Str) -> Text { sorted(text).map(each => each.name).join(" ") }

fn blame(text: Str) -> Text {
  sample.blame(text, each => { _ = sorted(each) })
}

expect names("camera,split[a],blur;echo;[a]screen") == "camera split blur echo screen"
expect names("camera[a];echo;camera[b];[b][a]mix") == "camera echo camera mix"
expect names("[b][a]mix;echo;threshold[a];blur[b]") == "blur threshold mix echo"
expect names("[b]screen;[a]blur[b];camera[a]") == "camera blur screen"
expect names("[a][b]mix;[c]blur[b];split[a][c]") == "split blur mix"

test "peers follow their stages to the new order" {
  stages = sorted("[b][a]mix;split[a][b]")
  expect stages[0].outputs.map(port => port.peer)
    == [PortId { stage: 1, port: 1 }, PortId { stage: 1, port: 0 }]

  expect stages[1].inputs.map(port => port.peer)
    == [PortId { stage: 0, port: 1 }, PortId { stage: 0, port: 0 }]

  expect stages[1].outputs[0].peer is none
}

expect blame("[a]blur[a]") == "stage_loop blur@3"
expect blame("[a]blur,threshold[a]") == "stage_loop blur@3 threshold@8"

test "a loop is reported as the data flows, without the stages that only touch it" {
  text = "[out]screen;[b]blur[c];camera,[c]mix[a];[a]split[b][out]"
  expect blame(text) == "stage_loop blur@15 mix@33 split@43"
  expect sorted(text) fails Refusal {
    message: "the stages form a loop: blur -> mix -> split -> blur",
    ..,
  }
}
