import ./options { Accepts, Value }

fn flaw_of(stage: StageSpec) -> Flaw? {
  var catalog = Catalog.new()
  catalog.add(stage) catch bad {
    expect bad.name == stage.name and catalog.get(stage.name) is none
    return bad.flaw
  }

  expect catalog.get(stage.name) == stage
  none
}

fn with_option(name: Str, accepts: Accepts, default: Value? = none) -> StageSpec {
  StageSpec { name: "stage", options: [OptionSpec { name, accepts, default }] }
}

expect flaw_of(StageSpec { name: "stage" }) is none
expect flaw_of(StageSpec { name: each("", "two words", "a,b") }) == :bad_name
expect flaw_of(with_option("a=b", :text)) == :bad_option_name("a=b")
expect flaw_of(with_option("n", :integer(1, 4), :integer(4))) is none
expect flaw_of(with_option("n", :integer(1, 4), :integer(5))) == :bad_default("n")
expect flaw_of(with_option("n", :number(0.0, 4.0), :integer(1))) == :bad_default("n")
expect flaw_of(with_option("n", :number(0.0, 4.0), :number(0.0 / 0.0))) == :bad_default("n")
expect flaw_of(with_option("n", :choice(["a"]), :text("b"))) == :bad_default("n")

test "two options can't share a name" {
  option = OptionSpec { name: "n", accepts: :flag }
  expect flaw_of(StageSpec { name: "stage", options: [option, option] }) == :repeated_option("n")
}

test "only a bounded integer option that can't be negative may count ports" {
  ports: List<PortSpec> = [PortSpec { name: "in", type: "image", count_option: "n" }]
  good = with_option("n", :integer(0, 4))
  expect flaw_of(StageSpec { ..good, inputs: ports, outputs: ports }) is none

  bad = each(
    with_option("other", :integer(0, 4)),
    with_option("n", :integer(-1, 4)),
    with_option("n", :integer(0, Int.max_value())),
    with_option("n", :number(0.0, 4.0)),
  )

  expect flaw_of(StageSpec { ..bad, inputs: ports }) == :bad_count_option("n")
  expect flaw_of(StageSpec { ..bad, outputs: ports }) == :bad_count_option("n")
}

test "a count may go up to 2^56, and no higher" {
  outputs: List<PortSpec> = [PortSpec { name: "out", type: "image", count_option: "n" }]
  expect flaw_of(StageSpec { ..with_option("n", :integer(1, 1 << 56)), outputs }) is none
  expect flaw_of(StageSpec { ..with_option("n", :integer(1, (1 << 56) + 1)), outputs })
    == :bad_count_option("n")
}

test "a second stage of the same name is refused, and the first is kept" {
  var catalog = Catalog.new()
  first = with_option("n", :flag)
  catalog.add(first)
  expect catalog.add(StageSpec { name: "stage" }) fails BadStage { flaw: :already_added, .. }
  expect catalog.get("stage") == first
}

expect "{BadStage { name: "mix", flaw: :repeated_option("n") }}"
  == "can't add the stage mix: it has two options named n"

fn why(flaw: Flaw) -> Text {
  "{BadStage { name: "mix", flaw }}".trim_prefix("can't add the stage mix: ")
}

test why {
  :bad_name               => "a chain string can't spell its name"
  :already_added          => "the catalog already has it"
  :bad_option_name("a b") => "a chain string can't spell its option a b"
  :bad_default("n")       => "its option n doesn't accept its own default"
  :bad_count_option("n")  => "n has to be an integer option with an upper bound, and not negative"
}

test "a stage and a conversion may be added in either order" {
  var catalog = Catalog.new()
  catalog.add(StageSpec { name: "first" })
  catalog.allow("mask", "image")
  catalog.add(StageSpec { name: "second" })
  expect catalog.get("first") is not none and catalog.is_compatible("mask", "image")
}

test "a type fits itself, and another only as it was allowed to" {
  var catalog = Catalog.new()
  catalog.allow("mask", "gray")
  catalog.allow("gray", "color")
  expect catalog.is_compatible("sound", "sound") and catalog.is_compatible("mask", "gray")
  expect not catalog.is_compatible("gray", "mask") and not catalog.is_compatible("mask", "color")
}
