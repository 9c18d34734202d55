import ./sample
import ./syntax

fn scale_options() -> List<OptionSpec> {
  [
    OptionSpec { name: "width", accepts: :integer(1, 4096) },
    OptionSpec { name: "gamma", accepts: :number(-1.0, 2.5), default: :number(1.0) },
    OptionSpec { name: "fast", accepts: :flag, default: :flag(false) },
    OptionSpec { name: "edge", accepts: :choice(["wrap", "hold"]), default: :text("hold") },
    OptionSpec { name: "note", accepts: :text, default: :text("-") },
  ]
}

fn settings(text: Str) -> List<Setting> {
  call = syntax.read_calls(text)[0]
  bind(call.name, scale_options(), call.arguments)
}

fn values(text: Str) -> Text { settings(text).map(each => "{each.value}").join(" ") }

fn blame(text: Str) -> Text {
  sample.blame(text, each => { _ = settings(each) })
}

fn complaint(text: Str) -> Text {
  sample.complaint(text, each => { _ = settings(each) })
}

expect values("scale=8") == "8 1 false hold -"
expect values("scale=8:0.5:true:wrap:hello") == "8 0.5 true wrap hello"
expect values("scale=8:2:note=12:fast=1") == "8 2 true hold 12"
expect values("scale=edge=wrap:fast=0:width='+8'") == "8 1 false wrap -"
expect values("scale=8:note=' Kept '") == "8 1 false hold  Kept "
expect values("scale=1:-1:false") == "1 -1 false hold -"
expect values("scale=4096:25e-1") == "4096 2.5 false hold -"

test "a setting has its option's name and type, and a place if it was written" {
  found = settings("scale=8:note=8")
  expect found[0]
    == Setting { name: "width", value: :integer(8), place: Place { start: 6, end: 7 } }
  expect found[1] == Setting { name: "gamma", value: :number(1.0), place: none }
  expect found[4] == Setting { name: "note", value: :text("8"), place: Place { start: 8, end: 14 } }
}

expect blame("scale=fast=1") == "missing_option scale@0"
expect blame("scale=8:width=8") == "option_given_twice 8@6 width=8@8"
expect blame("scale=8:fast=1:note=x:fast=0") == "option_given_twice fast=1@8 fast=0@22"
expect blame("scale=8:note=x:1") == "positional_after_named 1@15"
expect blame("scale=8:1:0:wrap:x:extra") == "too_many_options extra@19"

test "a whole number has to be whole and in range" {
  value = each("0", "4097", "1.5", "1e2", "wide", "''", "99999999999999999999")
  expect blame("scale={value}") == "bad_value {value}@6"
}

test "a number has to be in range" {
  value = each("-1.01", "2.51", "nan", "inf", "1e999", "1x")
  expect blame("scale=8:gamma={value}") == "bad_value {value}@14"
}

expect complaint("scale=0")
  == "bad_value 0@6: scale's option width has to be a whole number from 1 to 4096"

expect complaint("scale=8:3")
  == "bad_value 3@8: scale's option gamma has to be a number from -1 to 2.5"

expect complaint("scale=8:fast=2") == "bad_value 2@13: scale's option fast has to be true or false"

expect complaint("scale=8:edge=Wrap")
  == "bad_value Wrap@13: scale's option edge has to be one of wrap, hold"

expect complaint("scale=8:1:0:wrap:x:y") == "too_many_options y@19: scale takes 5 options"
expect complaint("scale") == "missing_option scale@0: scale needs its option width"
expect complaint("scale=8:size=3") == "unknown_option size@8: scale has no option named size"

expect complaint("scale=8:fast=1:fast=0")
  == "option_given_twice fast=1@8 fast=0@15: scale's option fast is given twice"

expect complaint("scale=width=8:2")
  == "positional_after_named 2@14: a value with no name can't follow a named one"
