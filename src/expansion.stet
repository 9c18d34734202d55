// Expands a catalog's specs into the ports that a stage's settings give it.
import ./catalog { PortSpec }
import ./options { Setting }

// Repeats each spec once for every port that it stands for, or returns none if there isn't room.
pub fn expand(specs: [PortSpec], settings: [Setting], room: Size) -> List<PortSpec>? {
  proved require every spec in specs { has_count(spec, settings) }
  claim never panics
  claim if result is some(ports) { ports == ports_for(specs, settings) }
  claim (result is none) == (ports_for(specs, settings).size > room)

  var ports = List<PortSpec>()
  for at, spec in specs {
    invariant ports == ports_for(specs[..at], settings) and ports.size <= room

    count = port_count(spec, settings)

    // This has to come before the ports are made, since they may not fit in memory.
    if count > room - ports.size { return none }
    ports.grow_by(count, spec)
  }

  ports
}

pub fn port_count(spec: PortSpec, settings: [Setting]) -> Size {
  proved require has_count(spec, settings)
  claim never panics
  claim result == count_for(spec, settings)

  name = spec.count_option else return 1
  if settings.first_where(setting => setting.name == name)?.value is some(:integer(count)) {
    return count
  }

  panic("a catalog only lets an integer option count ports")
}

// The claims above are written in terms of these definitions.

// The catalog's ports in their order, each as many times as its count says.
pub spec fn ports_for(specs: [PortSpec], settings: [Setting]) -> List<PortSpec> {
  specs.flat_map(spec => range_list(0, count_for(spec, settings)).map(_ => spec))
}

// No two settings share a name, and they give each spec its count.
pub spec fn have_counts(specs: [PortSpec], settings: [Setting]) -> Bool {
  settings.all_distinct(setting => setting.name)
    and every spec in specs { has_count(spec, settings) }
}

spec fn has_count(spec: PortSpec, settings: [Setting]) -> Bool {
  spec.count_option is none
    or (settings.find_where(setting => spec.count_option == setting.name) is some(at)
      and settings[at].value is :integer(n)
      and 0 <= n <= Size.largest())
}

pub spec fn count_for(spec: PortSpec, settings: [Setting]) -> Int {
  if spec.count_option is none { return 1 }
  at = settings.find_where(setting => spec.count_option == setting.name) else return 0
  if settings[at].value is :integer(n) { n } else { 0 }
}
