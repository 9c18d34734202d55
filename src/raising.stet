// Raises a count that wasn't written, so that each of a stage's labels has a port.
//
// Each side of the stage asks for at most one count. It has to be the only unwritten one on that
// side, and the side asks for just enough. A count is never lowered, or raised past its range.
part raising_proofs

import ./catalog { PortSpec, StageSpec }
import ./expansion { count_for, have_counts, ports_for }
import ./options { OptionSpec, Setting }
import ./side { Side }
import ./syntax { Call, Word }

// Returns the settings with the counts that the labels ask for. If both sides ask for the same
// option, the larger count stands.
pub fn raise_counts(stage: StageSpec, call: Call, take bound: List<Setting>) -> List<Setting> {
  proved require options.conforms(bound, stage.options)
  proved require have_counts(stage.inputs, bound) and have_counts(stage.outputs, bound)
  claim never panics
  claim options.conforms(result, stage.options)
  claim are_raised(stage, call, old bound, result)

  for_inputs = needed_count(stage.inputs, bound, call.input_labels)
  for_outputs = needed_count(stage.outputs, bound, call.output_labels)

  var settings = bound
  if for_inputs is some(need) {
    raise(edit settings[need.at], stage.options[need.at], need.count)
  }

  if for_outputs is some(need) {
    raise(edit settings[need.at], stage.options[need.at], need.count)
  }

  settings
}

// An option's index, and the smallest count that gives each label on one side a port. That may be
// less than its default.
data Need { at: Size, count: Size }

// Returns what one side asks for, or none if it has no labels or no count that it may raise.
fn needed_count(specs: [PortSpec], settings: [Setting], labels: [Word]) -> Need? {
  proved require have_counts(specs, settings)
  claim never panics
  claim if result is some(need) { need.at < settings.size }
  claim every at, setting in settings {
    every count: Size {
      asks_for_more(specs, settings, labels, setting.name, count)
        == (result is some(need) and need.at == at and count < need.count)
    }
  }

  if labels.is_empty() { return none }
  option = try only_unwritten_count(specs, settings)
  name = settings[option].name

  // The other ports are taken off the labels, since their own total could overflow.
  var left = labels.size, repeats = 0
  for at, spec in specs {
    invariant repeats == specs[..at].count(each => each.count_option == name)
    invariant left == max(labels.size - ports_if(specs[..at], settings, name, 0), 0)

    if spec.count_option == name {
      repeats += 1
    } else {
      left -= min(left, expansion.port_count(spec, settings))
    }
  }

  prove specs.any(spec => spec.count_option == name)
  prove every count: Size {
    ports_if(specs, settings, name, count) == ports_if(specs, settings, name, 0) + count * repeats
  }

  Need { at: option, count: left.ceil_div(repeats) }
}

// Returns none if several unwritten options count these ports, since any choice would be a guess.
fn only_unwritten_count(specs: [PortSpec], settings: [Setting]) -> Size? {
  proved require settings.all_distinct(setting => setting.name)
  claim if result is some(at) { at < settings.size }
  claim every at, setting in settings {
    (result == at) == is_only_unwritten(specs, settings, setting.name)
  }

  var found: Size? = none
  for at, spec in specs {
    invariant if found is some(option) {
      option < settings.size and is_only_unwritten(specs[..at], settings, settings[option].name)
    } else {
      every earlier in specs[..at] {
        if earlier.count_option is some(name) { not is_unwritten(settings, name) }
      }
    }

    name = spec.count_option else continue
    option = settings.find_where(each => each.name == name and each.place is none) else continue
    if found is some(other) and other != option { return none }
    found = option
  }

  found
}

// A count stops at the most that its option accepts, which leaves a label to be refused later.
fn raise(edit setting: Setting, option: OptionSpec, needed: Size) {
  if setting.value is :integer(count) and option.accepts is :integer(_, high) and count < needed {
    setting.value = :integer(min(needed, high))
  }
}

// The claims above are written in terms of these definitions.

// The settings are the written values and the defaults, with the counts that the labels raise.
pub spec fn are_settled(stage: StageSpec, call: Call, settings: [Setting]) -> Bool {
  any bound: List<Setting> {
    options.are_bound(stage.options, call.arguments, bound)
      and are_raised(stage, call, bound, settings)
  }
}

// A count is only raised if one less would leave a label with no port. It's raised until none is
// left, or until its option accepts no more.
spec fn are_raised(stage: StageSpec, call: Call, bound: [Setting], settings: [Setting]) -> Bool {
  bound.size == stage.options.size and settings.size == bound.size and every at, before in bound {
    settings[at].name == before.name
      and settings[at].place == before.place
      and if before.value is :integer(start) and stage.options[at].accepts is :integer(_, high) {
        settings[at].value is :integer(count)
          and start <= count <= high
          and (count == start or is_too_few(stage, call, bound, before.name, count - 1))
          and (count == high or not is_too_few(stage, call, bound, before.name, count))
      } else {
        identical(settings[at].value, before.value)
      }
  }
}

spec fn is_too_few(stage: StageSpec, call: Call, bound: [Setting], name: Str, count: Int) -> Bool {
  asks_for_more(stage.inputs, bound, call.input_labels, name, count)
    or asks_for_more(stage.outputs, bound, call.output_labels, name, count)
}

// This side may raise the option, and would have more labels than ports if it had this count.
spec fn asks_for_more(
  specs: [PortSpec],
  settings: [Setting],
  labels: [Word],
  name: Str,
  count: Int,
) -> Bool {
  is_only_unwritten(specs, settings, name) and labels.size > ports_if(specs, settings, name, count)
}

// This option counts some of the ports and wasn't written, and no other is like that.
spec fn is_only_unwritten(specs: [PortSpec], settings: [Setting], name: Str) -> Bool {
  is_unwritten(settings, name)
    and (any spec in specs { spec.count_option == name })
    and every spec in specs {
      if spec.count_option is some(other) and is_unwritten(settings, other) { other == name }
    }
}

spec fn is_unwritten(settings: [Setting], name: Str) -> Bool {
  any setting in settings { setting.name == name and setting.place is none }
}

// How many ports there would be if the option had this count.
spec fn ports_if(specs: [PortSpec], settings: [Setting], name: Str, count: Int) -> Int {
  specs.sum(spec => if spec.count_option == name { count } else { count_for(spec, settings) })
}
