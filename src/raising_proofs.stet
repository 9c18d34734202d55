// Lemmas about raised counts. The first three rule out harm, in terms of the ports that a stage
// really gets.
part of raising

pub proof fn written_values_stay(
  stage: StageSpec,
  call: Call,
  bound: [Setting],
  settings: [Setting],
) {
  require bound.all_distinct(setting => setting.name)
  require are_raised(stage, call, bound, settings)
  claim every at, before in bound { before.place is none or identical(settings[at], before) }
}

// So a chain that's accepted without raising a count keeps its plan.
pub proof fn labels_that_fit_raise_nothing(
  stage: StageSpec,
  call: Call,
  bound: [Setting],
  settings: [Setting],
) {
  require have_counts(stage.inputs, bound) and have_counts(stage.outputs, bound)
  require are_raised(stage, call, bound, settings)
  require call.input_labels.size <= ports_for(stage.inputs, bound).size
  require call.output_labels.size <= ports_for(stage.outputs, bound).size
  claim identical(settings, bound)

  prove every at, before in bound { identical(settings[at], before) } by {
    if before.value is :integer(start) and settings[at].value is :integer(count) and count > start {
      keeps_its_ports(stage.inputs, bound, at, count - 1)

      // One less would have done for the outputs too, so neither side asked for this count.
      keeps_its_ports(stage.outputs, bound, at, count - 1)
    }
  }
}

// A side with one unwritten count is only short of ports if that count can go no higher.
pub proof fn no_label_is_refused_needlessly(
  stage: StageSpec,
  call: Call,
  bound: [Setting],
  settings: [Setting],
  side: Side,
  at: Size,
) {
  spec specs = if side is :input { stage.inputs } else { stage.outputs }
  spec labels = if side is :input { call.input_labels } else { call.output_labels }

  require have_counts(specs, bound) and options.conforms(bound, stage.options)
  require are_raised(stage, call, bound, settings)
  require at < bound.size and is_only_unwritten(specs, bound, bound[at].name)

  claim labels.size <= ports_for(specs, settings).size
    or (stage.options[at].accepts is :integer(_, high) and settings[at].value == :integer(high))

  if settings[at].value is :integer(count) {
    prove every spec in specs {
      count_for(spec, settings)
        == if spec.count_option == bound[at].name { count } else { count_for(spec, bound) }
    }

    adds_up(specs, settings)
  }
}

// A count that's no smaller gives no fewer ports.
proof fn keeps_its_ports(specs: [PortSpec], settings: [Setting], at: Size, count: Int) {
  require have_counts(specs, settings)
  require at < settings.size and settings[at].value is :integer(start) and start <= count
  claim ports_if(specs, settings, settings[at].name, count) >= ports_for(specs, settings).size
}

proof fn adds_up(specs: [PortSpec], settings: [Setting]) {
  require every spec in specs { count_for(spec, settings) >= 0 }
  claim ports_for(specs, settings).size == specs.sum(spec => count_for(spec, settings))

  if not specs.is_empty() { adds_up(specs[..specs.size - 1], settings) }
}
