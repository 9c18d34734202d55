// The stages that a chain string may use, and which types of port may be connected.
import ./options { OptionSpec, Setting }
import ./syntax
import ./terminal

// One port, or as many as the integer option named by count_option says.
pub data PortSpec { name: Text, type: Text, count_option: Text? = none }

// Positional arguments go to the options in this order, and labels to the ports.
pub data StageSpec {
  name: Text,
  options: List<OptionSpec> = [],
  inputs: List<PortSpec> = [],
  outputs: List<PortSpec> = [],
}

// Each case that holds a text names the option that's at fault.
pub type Flaw =
  | bad_name
  | already_added
  | bad_option_name(Text)
  | repeated_option(Text)
  | bad_default(Text)
  | bad_count_option(Text)

// Why a stage couldn't be added to a catalog.
pub data BadStage { name: Text, flaw: Flaw }

pub BadStage is Shown {
  fn text(self) -> Text {
    why = match @flaw {
      :bad_name => "a chain string can't spell its name"
      :already_added => "the catalog already has it"
      :bad_option_name(option) => "a chain string can't spell its option {option}"
      :repeated_option(option) => "it has two options named {option}"
      :bad_default(option) => "its option {option} doesn't accept its own default"
      :bad_count_option(option) =>
        "{option} has to be an integer option with an upper bound, and not negative"
    }

    terminal.blank_controls("can't add the stage {@name}: {why}")
  }
}

pub type Catalog { stages: Map<Text, StageSpec>, conversions: Set<(Text, Text)> }
  claim every _, stage in @stages { is_consistent(stage) }

pub fn Catalog.new() -> Catalog {
  claim every name: Text { result.get(name) is none }
  claim every from: Text {
    every to: Text { result.is_compatible(from, to) == (from == to) }
  }

  Catalog { stages: Map(), conversions: Set() }
}

// Registers a stage. If it fails, the catalog is left as it was.
pub fn Catalog.add(edit self, take stage: StageSpec) fails BadStage {
  claim if succeeds {
    identical(@get(old stage.name), some(old stage))
  } else {
    identical(self, old self)
  }

  claim succeeds == ((old self).get(old stage.name) is none and is_consistent(old stage))
  claim identical(@conversions, old @conversions)
  claim every other: Text {
    other == old stage.name or identical(@get(other), (old self).get(other))
  }

  if @stages.has(stage.name) { fail BadStage { name: stage.name, flaw: :already_added } }
  if first_flaw(stage) is some(flaw) { fail BadStage { name: stage.name, flaw } }
  @stages[stage.name] = stage
}

pub fn Catalog.get(self, name: Str) -> read StageSpec? { @stages.get(name) }

// Lets outputs of one type feed inputs of another. That doesn't allow the reverse, and two such
// steps don't add up to a third.
pub fn Catalog.allow(edit self, output_type: Str, input_type: Str) {
  claim identical(@stages, old @stages)
  claim every from: Text {
    every to: Text {
      @is_compatible(from, to)
        == ((old self).is_compatible(from, to) or (from == output_type and to == input_type))
    }
  }

  @conversions.add((output_type, input_type))
}

// Returns whether an output of one type may be connected to an input of another.
pub fn Catalog.is_compatible(self, output_type: Str, input_type: Str) -> Bool {
  output_type == input_type or @conversions.has((output_type, input_type))
}

fn first_flaw(stage: StageSpec) -> Flaw? {
  claim (result is none) == is_consistent(stage)

  if not syntax.is_name(stage.name) { return :bad_name }

  for index, option in stage.options {
    if not syntax.is_name(option.name) { return :bad_option_name(option.name) }
    if stage.options[..index].any(earlier => earlier.name == option.name) {
      return :repeated_option(option.name)
    }

    if option.default is some(value) and not option.accepts.allows(value) {
      return :bad_default(option.name)
    }
  }

  for port in stage.inputs + stage.outputs {
    name = port.count_option else continue
    if not stage.options.any(option => option.name == name and can_count(option)) {
      return :bad_count_option(name)
    }
  }

  none
}

// Each value has to be a possible size. It's parse's max_ports that keeps the ports within memory.
fn can_count(option: OptionSpec) -> Bool {
  option.accepts is :integer(low, high) and low >= 0 and Size.of(high) is not none
}

spec fn is_consistent(stage: StageSpec) -> Bool {
  syntax.is_name(stage.name)
    and (every option in stage.options { syntax.is_name(option.name) })
    and stage.options.all_distinct(option => option.name)
    and options.has_valid_defaults(stage.options)
    and are_countable(stage.inputs, stage.options)
    and are_countable(stage.outputs, stage.options)
}

// Each count is an integer option whose values are all sizes.
spec fn are_countable(ports: [PortSpec], known: [OptionSpec]) -> Bool {
  every port in ports {
    port.count_option is none or any option in known {
      port.count_option == option.name
        and option.accepts is :integer(low, high)
        and low >= 0
        and 0 <= high <= Size.largest()
    }
  }
}

// There's a stage of this name, and these are valid settings for it.
pub spec fn Catalog.accepts(self, name: Str, settings: [Setting]) -> Bool {
  @get(name) is some(stage) and options.conforms(settings, stage.options)
}
