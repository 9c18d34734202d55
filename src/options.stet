// A stage's options: what a catalog says about them, and how a call's arguments are bound to them.
import ./refusal { Place, Refusal }
import ./syntax { Argument, Word }

// What an option accepts. A range includes both of its ends.
pub type Accepts = integer(Int, Int) | number(F64, F64) | flag | choice(List<Text>) | text

// An option's value. That of a choice is a text.
pub type Value = integer(Int) | number(F64) | flag(Bool) | text(Text)

// An option with no default is required.
pub data OptionSpec { name: Text, accepts: Accepts, default: Value? = none }

pub Value is Shown {
  fn text(self) -> Text {
    match self {
      :integer(n) => "{n}"
      :number(x) => "{x}"
      :flag(is_on) => "{is_on}"
      :text(text) => text
    }
  }
}

pub fn Accepts.allows(self, value: Value) -> Bool {
  claim result == is_accepted(self, value)

  match self {
    :integer(low, high) => value is :integer(n) and low <= n <= high
    :number(low, high) => value is :number(x) and low <= x <= high
    :flag => value is :flag(_)
    :choice(words) => value is :text(word) and words.has(word)
    :text => value is :text(_)
  }
}

// Returns the value that a text spells, which may still be out of range.
fn Accepts.decode(self, text: Str) -> Value? {
  claim identical(result, spelled(self, text))

  match self {
    :integer(_, _) => :integer(try text.to_int())
    :number(_, _) => :number(try text.to_float())
    :flag => match text {
      "true" | "1" => :flag(true)
      "false" | "0" => :flag(false)
      else => none
    }
    :choice(_) | :text => :text(text)
  }
}

fn Accepts.description(self) -> Text {
  match self {
    :integer(low, high) => "a whole number from {low} to {high}"
    :number(low, high) => "a number from {low} to {high}"
    :flag => "true or false"
    :choice(words) => "one of {words.join(", ")}"
    :text => "text"
  }
}

// An option of one stage in a plan. It has no place if it was left to its default or to the labels.
pub data Setting { name: Text, value: Value, place: Place? }

// Returns a setting for each of the options, in their order.
pub fn bind(stage: Word, options: [OptionSpec], arguments: [Argument]) -> List<Setting> {
  claim if succeeds { are_bound(options, arguments, result) }
  claim if succeeds and has_valid_defaults(options) { conforms(result, options) }
  claim if fails refusal { blames_an_option(stage, options, arguments, refusal) }

  var given = List<Argument?>.filled(options.size, none)
  for position, argument in arguments {
    invariant has_names_last(arguments[..position])
    invariant every done in 0..position {
      target(options, arguments[done], done) is some(at)
        and at < given.size
        and given[at] == arguments[done]
    }

    invariant every at, slot in given {
      slot is none or any done in 0..position {
        slot == arguments[done] and target(options, arguments[done], done) == at
      }
    }

    index = option_index(stage, options, arguments, position)
    if given[index] is some(earlier) {
      message = "{stage.text}'s option {options[index].name} is given twice"
      fail Refusal { reason: :option_given_twice, message, places: [earlier.place, argument.place] }
    }

    given[index] = argument
  }

  settings = List.filled_by(options.size, index => setting(stage, options[index], given[index]))
  prove every index, option in options { is_set_from(settings[index], option, given[index]) }
  settings
}

// Returns which option the argument at this position is for.
fn option_index(stage: Word, options: [OptionSpec], arguments: [Argument], position: Size) -> Size {
  require position < arguments.size
  claim if succeeds {
    result < options.size and target(options, arguments[position], position) == result
  }

  claim if fails refusal { blames_an_argument(options, arguments, position, refusal) }

  argument = arguments[position]
  if argument.name is some(name) {
    return options.find_where(option => option.name == name.text) else {
      message = "{stage.text} has no option named {name.text}"
      fail Refusal { reason: :unknown_option, message, places: [name.place] }
    }
  }

  // In `crop=height=3:4`, the 4 could be for the first option or for the one after height.
  if position > 0 and arguments[position - 1].name is not none {
    message = "a value with no name can't follow a named one"
    fail Refusal { reason: :positional_after_named, message, places: [argument.place] }
  }

  if position >= options.size {
    message = "{stage.text} takes {options.size.with_noun("option", "options")}"
    fail Refusal { reason: :too_many_options, message, places: [argument.place] }
  }

  position
}

fn setting(stage: Word, option: OptionSpec, given: Argument?) -> Setting {
  claim if succeeds { is_set_from(result, option, given) }
  claim if succeeds and given is not none { is_accepted(option.accepts, result.value) }
  claim if fails refusal {
    if given is some(argument) {
      refusal.reason == :bad_value
        and refusal.places == [argument.value.place]
        and not is_valid(option, argument)
    } else {
      refusal.reason == :missing_option
        and refusal.places == [stage.place]
        and option.default is none
    }
  }

  argument = given else {
    value = option.default else {
      message = "{stage.text} needs its option {option.name}"
      fail Refusal { reason: :missing_option, message, places: [stage.place] }
    }

    return Setting { name: option.name, value, place: none }
  }

  if option.accepts.decode(argument.value.text) is some(value) and option.accepts.allows(value) {
    return Setting { name: option.name, value, place: argument.place }
  }

  message = "{stage.text}'s option {option.name} has to be {option.accepts.description()}"
  fail Refusal { reason: :bad_value, message, places: [argument.value.place] }
}

// The claims above are written in terms of these definitions.

// There's a setting for each option, which is what was written for it, or else its default.
pub spec fn are_bound(options: [OptionSpec], arguments: [Argument], settings: [Setting]) -> Bool {
  settings.size == options.size
    and has_names_last(arguments)
    // No argument is dropped or overridden.
    and (every position, argument in arguments {
      target(options, argument, position) is some(index)
        and index < options.size
        and is_set_from(settings[index], options[index], argument)
    })
    and every index, option in options {
      is_given(options, arguments, index) or is_set_from(settings[index], option, none)
    }
}

// No value without a name comes anywhere after one that has a name.
spec fn has_names_last(arguments: [Argument]) -> Bool {
  every later, argument in arguments {
    argument.name is not none or every earlier in 0..later { arguments[earlier].name is none }
  }
}

// The call has the mistake that the reason names, at the refusal's places.
pub spec fn blames_an_option(
  stage: Word,
  options: [OptionSpec],
  arguments: [Argument],
  refusal: Refusal,
) -> Bool {
  if refusal.reason == :missing_option {
    refusal.places == [stage.place] and any index, option in options {
      option.default is none and not is_given(options, arguments, index)
    }
  } else {
    any position in 0..arguments.size { blames_an_argument(options, arguments, position, refusal) }
  }
}

spec fn blames_an_argument(
  options: [OptionSpec],
  arguments: [Argument],
  position: Size,
  refusal: Refusal,
) -> Bool {
  argument = arguments.get(position) else return false
  index = target(options, argument, position)
  match refusal.reason {
    :unknown_option =>
      index is none and argument.name is some(name) and refusal.places == [name.place]
    :too_many_options =>
      argument.name is none and position >= options.size and refusal.places == [argument.place]
    :positional_after_named => argument.name is none
      and position > 0
      and arguments[position - 1].name is not none
      and refusal.places == [argument.place]
    :option_given_twice => index is not none and any earlier in 0..position {
      target(options, arguments[earlier], earlier) == index
        and refusal.places == [arguments[earlier].place, argument.place]
    }
    :bad_value => index is some(at)
      and 0 <= at < options.size
      and not is_valid(options[at], argument)
      and refusal.places == [argument.value.place]
    else => false
  }
}

spec fn is_valid(option: OptionSpec, argument: Argument) -> Bool {
  spelled(option.accepts, argument.value.text) is some(value) and is_accepted(option.accepts, value)
}

// The index of the option that an argument is for.
spec fn target(options: [OptionSpec], argument: Argument, position: Int) -> Int? {
  name = argument.name else return position
  options.find_where(option => option.name == name.text)
}

spec fn is_given(options: [OptionSpec], arguments: [Argument], index: Int) -> Bool {
  any position, argument in arguments { target(options, argument, position) == index }
}

spec fn is_set_from(found: Setting, option: OptionSpec, given: Argument?) -> Bool {
  found.name == option.name
    and found.place == given?.place
    and if given is some(argument) {
      identical(spelled(option.accepts, argument.value.text), some(found.value))
    } else {
      identical(option.default, some(found.value))
    }
}

spec fn spelled(accepts: Accepts, text: Str) -> Value? {
  if accepts is :text | :choice(_) { return :text(text) }
  if accepts is :integer(_, _) and text.to_int() is some(n) { return :integer(n) }
  if accepts is :number(_, _) and text.to_float() is some(x) { return :number(x) }
  if accepts is :flag and (text == "true" or text == "1") { return :flag(true) }
  if accepts is :flag and (text == "false" or text == "0") { return :flag(false) }
  none
}

pub spec fn is_accepted(accepts: Accepts, value: Value) -> Bool {
  match value {
    :integer(n) => accepts is :integer(low, high) and low <= n and n <= high
    :number(x) => accepts is :number(low, high) and low <= x and x <= high
    :flag(_) => accepts is :flag
    :text(word) => accepts is :text or (accepts is :choice(words) and words.has(word))
  }
}

pub spec fn has_valid_defaults(options: [OptionSpec]) -> Bool {
  every option in options {
    if option.default is some(value) { is_accepted(option.accepts, value) }
  }
}

// There's a setting for each option, with a value that the option accepts.
pub spec fn conforms(settings: [Setting], options: [OptionSpec]) -> Bool {
  settings.size == options.size and every index, option in options {
    settings[index].name == option.name and is_accepted(option.accepts, settings[index].value)
  }
}
