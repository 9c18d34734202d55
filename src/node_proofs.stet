// The definitions that node.stet's claims about raised counts use, and the lemmas about them.
part of node

// The settings are the written values and the defaults, with the counts that the labels raise.
spec fn are_settled(stage: StageSpec, call: Call, settings: [Setting]) -> Bool {
  any bound: List<Setting> {
    options.are_bound(stage.options, call.arguments, bound)
      and are_raised(stage, call, bound, settings)
  }
}

// A count is only raised if one less would leave a label with no port. It's raised until none is
// left, or until its option accepts no more.
spec fn are_raised(stage: StageSpec, call: Call, bound: [Setting], settings: [Setting]) -> Bool {
  bound.size == stage.options.size and settings.size == bound.size and every at, before in bound {
    settings[at].name == before.name
      and settings[at].place == before.place
      and if before.value is :integer(start) and stage.options[at].accepts is :integer(_, high) {
        settings[at].value is :integer(count)
          and start <= count <= high
          and (count == start or is_too_few(stage, call, bound, before.name, count - 1))
          and (count == high or not is_too_few(stage, call, bound, before.name, count))
      } else {
        identical(settings[at].value, before.value)
      }
  }
}

spec fn is_too_few(stage: StageSpec, call: Call, bound: [Setting], name: Str, count: Int) -> Bool {
  asks_for_more(stage.inputs, bound, call.input_labels, name, count)
    or asks_for_more(stage.outputs, bound, call.output_labels, name, count)
}

// This side may raise the option, and would have more labels than ports if it had this count.
spec fn asks_for_more(
  specs: [PortSpec],
  settings: [Setting],
  labels: [Word],
  name: Str,
  count: Int,
) -> Bool {
  is_only_unwritten(specs, settings, name) and labels.size > ports_if(specs, settings, name, count)
}

// This option counts some of the ports and wasn't written, and no other is like that.
spec fn is_only_unwritten(specs: [PortSpec], settings: [Setting], name: Str) -> Bool {
  is_unwritten(settings, name)
    and (any spec in specs { spec.count_option == name })
    and every spec in specs {
      if spec.count_option is some(other) and is_unwritten(settings, other) { other == name }
    }
}

spec fn is_unwritten(settings: [Setting], name: Str) -> Bool {
  any setting in settings { setting.name == name and setting.place is none }
}

// How many ports there would be if the option had this count.
spec fn ports_if(specs: [PortSpec], settings: [Setting], name: Str, count: Int) -> Int {
  specs.sum(spec => if spec.count_option == name { count } else { count_for(spec, settings) })
}

spec fn can_count(specs: [PortSpec], settings: [Setting]) -> Bool {
  settings.all_distinct(setting => setting.name)
    and every spec in specs { has_count(spec, settings) }
}

proof fn grows_with_count(specs: [PortSpec], settings: [Setting], name: Str, count: Int) {
  claim ports_if(specs, settings, name, count)
    == ports_if(specs, settings, name, 0) + count * specs.count(spec => spec.count_option == name)

  if not specs.is_empty() {
    grows_with_count(specs[..specs.size - 1], settings, name, count)
  }
}
