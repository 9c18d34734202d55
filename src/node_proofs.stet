// The definitions that node.stet's claims about raised counts use, and the lemmas about them.
part of node

// The settings are the written values and the defaults, with the counts that the labels raise.
spec fn are_settled(stage: StageSpec, call: Call, settings: [Setting]) -> Bool {
  any bound: List<Setting> {
    options.are_bound(stage.options, call.arguments, bound)
      and are_raised(stage, call, bound, settings)
  }
}

// A count is only raised if one less would leave a label with no port. It's raised until none is
// left, or until its option accepts no more.
spec fn are_raised(stage: StageSpec, call: Call, bound: [Setting], settings: [Setting]) -> Bool {
  bound.size == stage.options.size and settings.size == bound.size and every at, before in bound {
    settings[at].name == before.name
      and settings[at].place == before.place
      and if before.value is :integer(start) and stage.options[at].accepts is :integer(_, high) {
        settings[at].value is :integer(count)
          and start <= count <= high
          and (count == start or is_too_few(stage, call, bound, before.name, count - 1))
          and (count == high or not is_too_few(stage, call, bound, before.name, count))
      } else {
        identical(settings[at].value, before.value)
      }
  }
}

spec fn is_too_few(stage: StageSpec, call: Call, bound: [Setting], name: Str, count: Int) -> Bool {
  asks_for_more(stage.inputs, bound, call.input_labels, name, count)
    or asks_for_more(stage.outputs, bound, call.output_labels, name, count)
}

// This side may raise the option, and would have more labels than ports if it had this count.
spec fn asks_for_more(
  specs: [PortSpec],
  settings: [Setting],
  labels: [Word],
  name: Str,
  count: Int,
) -> Bool {
  is_only_unwritten(specs, settings, name) and labels.size > ports_if(specs, settings, name, count)
}

// This option counts some of the ports and wasn't written, and no other is like that.
spec fn is_only_unwritten(specs: [PortSpec], settings: [Setting], name: Str) -> Bool {
  is_unwritten(settings, name)
    and (any spec in specs { spec.count_option == name })
    and every spec in specs {
      if spec.count_option is some(other) and is_unwritten(settings, other) { other == name }
    }
}

spec fn is_unwritten(settings: [Setting], name: Str) -> Bool {
  any setting in settings { setting.name == name and setting.place is none }
}

// How many ports there would be if the option had this count.
spec fn ports_if(specs: [PortSpec], settings: [Setting], name: Str, count: Int) -> Int {
  specs.sum(spec => if spec.count_option == name { count } else { count_for(spec, settings) })
}

// The next three lemmas rule out harm, in terms of the ports that a stage really gets.

pub proof fn written_values_stay(
  stage: StageSpec,
  call: Call,
  bound: [Setting],
  settings: [Setting],
) {
  require bound.all_distinct(setting => setting.name)
  require are_raised(stage, call, bound, settings)
  claim every at, before in bound { before.place is none or identical(settings[at], before) }
}

// So a chain that's accepted without raising a count keeps its plan.
pub proof fn labels_that_fit_raise_nothing(
  stage: StageSpec,
  call: Call,
  bound: [Setting],
  settings: [Setting],
) {
  require have_counts(stage.inputs, bound) and have_counts(stage.outputs, bound)
  require are_raised(stage, call, bound, settings)
  require call.input_labels.size <= ports_for(stage.inputs, bound).size
  require call.output_labels.size <= ports_for(stage.outputs, bound).size
  claim identical(settings, bound)

  prove every at, before in bound { identical(settings[at], before) } by {
    if before.value is :integer(start) and settings[at].value is :integer(count) and count > start {
      keeps_its_ports(stage.inputs, bound, at, count - 1)

      // One less would have done for the outputs too, so neither side asked for this count.
      keeps_its_ports(stage.outputs, bound, at, count - 1)
    }
  }
}

// A side with one unwritten count is only short of ports if that count can go no higher.
pub proof fn no_label_is_refused_needlessly(
  stage: StageSpec,
  call: Call,
  bound: [Setting],
  settings: [Setting],
  side: Side,
  at: Size,
) {
  spec specs = if side is :input { stage.inputs } else { stage.outputs }
  spec labels = if side is :input { call.input_labels } else { call.output_labels }

  require have_counts(specs, bound) and options.conforms(bound, stage.options)
  require are_raised(stage, call, bound, settings)
  require at < bound.size and is_only_unwritten(specs, bound, bound[at].name)

  claim labels.size <= ports_for(specs, settings).size
    or (stage.options[at].accepts is :integer(_, high) and settings[at].value == :integer(high))

  if settings[at].value is :integer(count) {
    prove every spec in specs {
      count_for(spec, settings)
        == if spec.count_option == bound[at].name { count } else { count_for(spec, bound) }
    }

    adds_up(specs, settings)
  }
}

// A count that's no smaller gives no fewer ports.
proof fn keeps_its_ports(specs: [PortSpec], settings: [Setting], at: Size, count: Int) {
  require have_counts(specs, settings)
  require at < settings.size and settings[at].value is :integer(start) and start <= count
  claim ports_if(specs, settings, settings[at].name, count) >= ports_for(specs, settings).size
}

proof fn adds_up(specs: [PortSpec], settings: [Setting]) {
  require every spec in specs { count_for(spec, settings) >= 0 }
  claim ports_for(specs, settings).size == specs.sum(spec => count_for(spec, settings))

  if not specs.is_empty() { adds_up(specs[..specs.size - 1], settings) }
}
