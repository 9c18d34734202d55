// Refuses a plan that doesn't fit the inputs and outputs that the caller declared.
part misfits_proofs

import ./catalog { Catalog }
import ./declaration { Declaration, Entries }
import ./pairing
import ./plan as planning { Plan }
import ./refusal { Place, Reason, Refusal }
import ./rules
import ./side { Side }
import ./stage { Port, PortId, Stage }

const most_names_shown = 10

// Fails for the first of these mistakes that any port has, or else for an unused required entry.
pub fn check(catalog: Catalog, declared: Declaration, plan: Plan, text_size: Size) {
  proved require planning.is_attached(catalog, declared, plan)
  claim never panics
  claim if succeeds {
    fits_the_entries(catalog, declared, plan, :input)
      and fits_the_entries(catalog, declared, plan, :output)
  }

  claim if succeeds { has_none(catalog, declared, plan, :label_on_wrong_side) }
  claim if fails refusal {
    blames_ports(catalog, declared, plan, refusal)
      or blames_an_entry(declared, plan, text_size, refusal)
  }

  claim if declared.entries(:input) is none and declared.entries(:output) is none { succeeds }

  if declared.entries(:input) is none and declared.entries(:output) is none { return }

  check_sides(catalog, declared, plan)
  check_types(catalog, declared, plan)
  check_sharing(catalog, declared, plan)
  check_attached(catalog, declared, plan)
  for side in Side.all { check_required(declared, plan, side, text_size) }

  // With none of those mistakes, each side fits its entries.
  proof checks_are_enough(catalog, declared, plan, :input)
  proof checks_are_enough(catalog, declared, plan, :output)
}

// A port that doesn't fit, and the entry or the entries that it was found not to fit.
data Culprit<Found> {
  side: Side,
  id: PortId,
  stage: read Stage,
  port: read Port,
  found: read Found,
}

fn check_sides(catalog: Catalog, declared: Declaration, plan: Plan) {
  check_ports(
    catalog,
    declared,
    plan,
    :label_on_wrong_side,
    find: (side, _, port) => declared.get(side.opposite(), try port.label),
    describe: culprit => {
      other = culprit.side.opposite()
      "{culprit.name()} is a declared {other.name}, so it can't label an {culprit.side.name}"
    },
  )
}

fn check_types(catalog: Catalog, declared: Declaration, plan: Plan) {
  check_ports(
    catalog,
    declared,
    plan,
    :incompatible_entry,
    find: (side, _, port) => {
      entry = try declared.get(side, try port.label)
      if pairing.fits(catalog, side, port.type, entry.type) { none } else { entry }
    },
    describe: culprit => {
      Culprit { side, stage, port, found: entry, .. } = culprit
      match side {
        :input => "{culprit.name()} gives {entry.type}, but {stage.name} takes {port.type}"
        :output => "{stage.name} gives {port.type}, but {culprit.name()} takes {entry.type}"
      }
    },
  )
}

fn check_sharing(catalog: Catalog, declared: Declaration, plan: Plan) {
  proved require planning.is_attached(catalog, declared, plan)

  proof sharing_is_counted(catalog, declared, plan)
  check_ports(
    catalog,
    declared,
    plan,
    :single_use_shared,
    find: (side, _, port) => {
      label = try port.label
      entry = try declared.get(side, label)
      if entry.is_single_use and plan.attached(side).ports_of(label).size > 1 {
        entry
      } else {
        none
      }
    },
    describe: culprit => "{culprit.name()} is single-use, so it can only feed one input",
  )
}

fn check_attached(catalog: Catalog, declared: Declaration, plan: Plan) {
  check_ports(
    catalog,
    declared,
    plan,
    :unattached_port,
    find: (side, id, port) => {
      entries = try declared.entries(side)
      if port.peer is none and plan.attached(side).entry_of(id) is none { entries } else { none }
    },
    describe: culprit => {
      names = some_names(culprit.found)
      "{culprit.name()} has nothing to attach to (declared {culprit.side.name}s: {names})"
    },
  )
}

// Refuses for this reason at each port for which `find` finds something. Only the one that's
// written first is described.
fn check_ports<Found>(
  catalog: Catalog,
  declared: Declaration,
  plan: Plan,
  reason: Reason,
  find: fn(Side, PortId, Port) -> read Found?,
  describe: fn(Culprit<Found>) -> Text,
) {
  proved require every side: Side {
    every id: PortId {
      is_found(plan, find, side, id) == has_mistake(catalog, declared, plan, reason, side, id)
    }
  }

  claim never panics
  claim succeeds == has_none(catalog, declared, plan, reason)
  claim if fails refusal { blames_ports(catalog, declared, plan, refusal) }

  // The inputs come first, so that one of them is named if there's a tie.
  culprits = find_culprits(plan, :input, find) + find_culprits(plan, :output, find)

  // Each culprit has the mistake, and each port that has it is a culprit.
  prove every culprit in culprits {
    has_mistake(catalog, declared, plan, reason, culprit.side, culprit.id)
      and culprit.port.place == port_at(plan, culprit.side, culprit.id).place
  }

  prove every side: Side {
    every id: PortId {
      if has_mistake(catalog, declared, plan, reason, side, id) {
        any culprit in culprits { culprit.port.place == port_at(plan, side, id).place }
      }
    }
  }

  first = culprits.min_by(culprit => culprit.port.place.start) else return
  places = in_text_order(culprits.map(culprit => culprit.port.place))
  fail Refusal { reason, message: describe(first), places }
}

// Returns each place once. A stage's unlabeled ports are all placed at its name.
fn in_text_order(take places: List<Place>) -> List<Place> {
  claim every place in result { (old places).has(place) }
  claim every place in old places { result.has(place) }
  claim every later, place in result {
    every earlier in result[..later] { earlier.start <= place.start and earlier != place }
  }

  places.sort_by(place => (place.start, place.end))
  places.dedup()
  places
}

fn find_culprits<Found>(
  plan: Plan,
  side: Side,
  find: fn(Side, PortId, Port) -> read Found?,
) -> List<Culprit<Found>> {
  claim never panics
  claim every culprit in result {
    culprit.side == side
      and is_found(plan, find, side, culprit.id)
      and culprit.port.place == port_at(plan, side, culprit.id).place
  }

  claim every id: PortId {
    if is_found(plan, find, side, id) {
      any culprit in result { culprit.id == id }
    }
  }

  var culprits = List<Culprit<Found>>()
  for at, stage in plan.stages {
    for index, port in stage.ports(side) {
      invariant every id: PortId {
        if id.is_before(at, index) and is_found(plan, find, side, id) {
          any culprit in culprits { culprit.id == id }
        }
      }

      id = PortId { stage: at, port: index }
      found = find(side, id, port) else continue
      culprits.push(Culprit { side, id, stage, port, found })
    }
  }

  culprits
}

fn Culprit.name(self) -> Text {
  if @port.label is some(label) { "[{label}]" } else { "an {@side.name} of {@stage.name}" }
}

fn some_names(entries: Entries) -> Text {
  if entries.is_empty() { return "none" }

  shown = entries.keys().first_items(most_names_shown).join(", ")
  if entries.size > most_names_shown {
    "{shown} and {entries.size - most_names_shown} more"
  } else {
    shown
  }
}

fn check_required(declared: Declaration, plan: Plan, side: Side, text_size: Size) {
  claim if succeeds and declared.entries(side) is some(entries) {
    every name, entry in entries {
      entry.is_optional or plan.attached(side).ports_of(name).size > 0
    }
  }

  claim if fails refusal { blames_an_entry(declared, plan, text_size, refusal) }

  entries = declared.entries(side) else return
  for name, entry in entries {
    if not entry.is_optional and plan.attached(side).ports_of(name).is_empty() {
      message = "the required {side.name} [{name}] isn't used"
      fail Refusal {
        reason: :unused_entry,
        message,
        places: [Place { start: text_size, end: text_size }],
      }
    }
  }
}

// The claims above are written in terms of these definitions.

// Each open port has an entry that it fits, and that it names if it has a label. Each required
// entry is used, and only an input that isn't single-use is used twice.
pub spec fn fits_the_entries(
  catalog: Catalog,
  declared: Declaration,
  plan: Plan,
  side: Side,
) -> Bool {
  entries = declared.entries(side) else return true

  (every id: PortId {
    if rules.has_peer(plan.stages, side, id, none) {
      has_a_fitting_entry(catalog, entries, plan, side, id)
    }
  })
    and every name, entry in entries {
      (entry.is_optional or plan.attached(side).ports_of(name).size > 0)
        and (plan.attached(side).ports_of(name).size <= 1
          or (side is :input and not entry.is_single_use))
    }
}

spec fn has_a_fitting_entry(
  catalog: Catalog,
  entries: Entries,
  plan: Plan,
  side: Side,
  id: PortId,
) -> Bool {
  require rules.has_port(plan.stages, side, id)

  port = port_at(plan, side, id)
  plan.attached(side).entry_of(id) is some(name)
    and entries.get(name) is some(entry)
    and pairing.can_flow(catalog, side, port.type, entry)
    and (port.label is none or port.label == name)
}

pub spec fn has_none(catalog: Catalog, declared: Declaration, plan: Plan, reason: Reason) -> Bool {
  every side: Side {
    every id: PortId { not has_mistake(catalog, declared, plan, reason, side, id) }
  }
}

// The places are those of all the ports that have the mistake, in text order, and each once.
pub spec fn blames_ports(
  catalog: Catalog,
  declared: Declaration,
  plan: Plan,
  refusal: Refusal,
) -> Bool {
  refusal.places.size > 0
    and (every place in refusal.places {
      any side: Side {
        any id: PortId {
          has_mistake(catalog, declared, plan, refusal.reason, side, id)
            and port_at(plan, side, id).place == place
        }
      }
    })
    and (every side: Side {
      every id: PortId {
        if has_mistake(catalog, declared, plan, refusal.reason, side, id) {
          refusal.places.has(port_at(plan, side, id).place)
        }
      }
    })
    and every later, place in refusal.places {
      every earlier in refusal.places[..later] { earlier.start <= place.start and earlier != place }
    }
}

pub spec fn blames_an_entry(
  declared: Declaration,
  plan: Plan,
  text_size: Size,
  refusal: Refusal,
) -> Bool {
  refusal.reason == :unused_entry
    and refusal.places == [Place { start: text_size, end: text_size }]
    and any side: Side {
      declared.entries(side) is some(entries) and any name, entry in entries {
        not entry.is_optional and plan.attached(side).ports_of(name).size == 0
      }
    }
}

spec fn has_mistake(
  catalog: Catalog,
  declared: Declaration,
  plan: Plan,
  reason: Reason,
  side: Side,
  id: PortId,
) -> Bool {
  if not rules.has_port(plan.stages, side, id) { return false }

  port = port_at(plan, side, id)
  if reason is :unattached_port {
    return declared.entries(side) is not none
      and port.peer is none
      and plan.attached(side).entry_of(id) is none
  }

  label = port.label else return false
  match reason {
    :label_on_wrong_side => any other: Side {
      other != side and declared.get(other, label) is not none
    }
    :incompatible_entry => declared.get(side, label) is some(entry)
      and not pairing.can_flow(catalog, side, port.type, entry)
    :single_use_shared => side is :input
      and declared.get(:input, label) is some(entry)
      and entry.is_single_use
      and has_a_twin(plan, id, label)
    else => false
  }
}

spec fn is_found<Found>(
  plan: Plan,
  find: fn(Side, PortId, Port) -> read Found?,
  side: Side,
  id: PortId,
) -> Bool {
  rules.has_port(plan.stages, side, id) and find(side, id, port_at(plan, side, id)) is not none
}

// Another input has this label too.
spec fn has_a_twin(plan: Plan, id: PortId, label: Str) -> Bool {
  any other: PortId {
    other != id
      and rules.has_port(plan.stages, :input, other)
      and port_at(plan, :input, other).label == label
  }
}

spec fn port_at(plan: Plan, side: Side, id: PortId) -> Port {
  require rules.has_port(plan.stages, side, id)

  plan.stages[id.stage].ports(side)[id.port]
}
