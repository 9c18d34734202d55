// Refuses a plan that doesn't fit the inputs and outputs that the caller declared.
part misfits_proofs

import ./catalog { Catalog }
import ./declaration { Declaration, Entries }
import ./pairing
import ./plan as planning { Plan }
import ./refusal { Place, Reason, Refusal }
import ./rules
import ./side { Side }
import ./stage { Port, PortId }

// The ways in which a port may not fit, in the order that they're reported.
table Misfit | reason: Reason {
  wrong_side | :label_on_wrong_side
  wrong_type | :incompatible_entry
  shared     | :single_use_shared
  unattached | :unattached_port
}

const most_names_shown = 10

// Fails for the first kind of misfit that any port has, or else for a required entry that's unused.
pub fn check(catalog: Catalog, declared: Declaration, plan: Plan, text_size: Size) {
  proved require planning.is_attached(catalog, declared, plan)
  claim never panics
  claim if succeeds {
    fits_the_entries(catalog, declared, plan, :input)
      and fits_the_entries(catalog, declared, plan, :output)
  }

  claim if succeeds { has_none(catalog, declared, plan, :label_on_wrong_side) }
  claim if fails refusal {
    blames_ports(catalog, declared, plan, refusal)
      or blames_an_entry(declared, plan, text_size, refusal)
  }

  claim if declared.entries(:input) is none and declared.entries(:output) is none { succeeds }

  if declared.entries(:input) is none and declared.entries(:output) is none { return }

  for misfit in Misfit.all { check_ports(catalog, declared, plan, misfit) }
  for side in Side.all { check_required(declared, plan, side, text_size) }

  // With none of those mistakes, each side fits its entries.
  proof checks_are_enough(catalog, declared, plan, :input)
  proof checks_are_enough(catalog, declared, plan, :output)
}

data Culprit { side: Side, id: PortId, place: Place }

fn check_ports(catalog: Catalog, declared: Declaration, plan: Plan, misfit: Misfit) {
  proved require planning.is_attached(catalog, declared, plan)
  claim never panics
  claim succeeds == has_none(catalog, declared, plan, misfit.reason)
  claim if fails refusal { blames_ports(catalog, declared, plan, refusal) }

  // The inputs come first, so that one of them is named if there's a tie.
  culprits = find_culprits(catalog, declared, plan, misfit, :input)
    + find_culprits(catalog, declared, plan, misfit, :output)
  first = culprits.min_by(culprit => culprit.place.start) else return

  // A stage's unlabeled ports are all placed at its name.
  var places = culprits.map(culprit => culprit.place)
  places.sort_by(place => (place.start, place.end))
  places.dedup()
  fail Refusal { reason: misfit.reason, message: describe(declared, plan, misfit, first), places }
}

fn find_culprits(
  catalog: Catalog,
  declared: Declaration,
  plan: Plan,
  misfit: Misfit,
  side: Side,
) -> List<Culprit> {
  proved require planning.is_attached(catalog, declared, plan)
  claim never panics
  claim every culprit in result {
    culprit.side == side
      and has_mistake(catalog, declared, plan, misfit.reason, side, culprit.id)
      and culprit.place == port_at(plan, side, culprit.id).place
  }

  claim every id: PortId {
    if has_mistake(catalog, declared, plan, misfit.reason, side, id) {
      any culprit in result { culprit.id == id }
    }
  }

  var found = List<Culprit>()
  for at, each in plan.stages {
    for index, port in each.ports(side) {
      invariant every id: PortId {
        if id.is_before(at, index)
            and has_mistake(catalog, declared, plan, misfit.reason, side, id) {
          any culprit in found { culprit.id == id }
        }
      }

      id = PortId { stage: at, port: index }
      if has_misfit(catalog, declared, plan, misfit, side, id) {
        found.push(Culprit { side, id, place: port.place })
      }
    }
  }

  found
}

fn has_misfit(
  catalog: Catalog,
  declared: Declaration,
  plan: Plan,
  misfit: Misfit,
  side: Side,
  id: PortId,
) -> Bool {
  proved require planning.is_attached(catalog, declared, plan)
    and rules.has_port(plan.stages, side, id)
  claim result == has_mistake(catalog, declared, plan, misfit.reason, side, id)

  port = plan.stages[id.stage].ports(side)[id.port]
  proof sharing_is_counted(catalog, declared, plan, side, id)
  match misfit {
    :wrong_side => port.label is some(label) and declared.get(side.opposite(), label) is not none
    :wrong_type => port.label is some(label)
      and declared.get(side, label) is some(entry)
      and not pairing.fits(catalog, side, port.type, entry.type)
    :shared => port.label is some(label)
      and declared.get(side, label) is some(entry)
      and entry.is_single_use
      and plan.attached(side).ports_of(label).size > 1
    :unattached => port.peer is none
      and declared.entries(side) is not none
      and plan.attached(side).entry_of(id) is none
  }
}

fn describe(declared: Declaration, plan: Plan, misfit: Misfit, culprit: Culprit) -> Text {
  side = culprit.side
  stage = plan.stages[culprit.id.stage]
  port = stage.ports(side)[culprit.id.port]
  subject = if port.label is some(label) { "[{label}]" } else { "an {side.name} of {stage.name}" }
  match misfit {
    :wrong_side =>
      "{subject} is a declared {side.opposite().name}, so it can't label an {side.name}"
    :wrong_type => {
      entry =
        declared.get(side, port.label else panic("it has a label")) else panic("it names an entry")
      match side {
        :input => "{subject} gives {entry.type}, but {stage.name} takes {port.type}"
        :output => "{stage.name} gives {port.type}, but {subject} takes {entry.type}"
      }
    }
    :shared => "{subject} is single-use, so it can only feed one input"
    :unattached => {
      entries = declared.entries(side) else panic("its side is declared")
      "{subject} has nothing to attach to (declared {side.name}s: {some_names(entries)})"
    }
  }
}

fn some_names(entries: Entries) -> Text {
  if entries.is_empty() { return "none" }

  shown = entries.keys().first_items(most_names_shown).join(", ")
  if entries.size > most_names_shown {
    "{shown} and {entries.size - most_names_shown} more"
  } else {
    shown
  }
}

fn check_required(declared: Declaration, plan: Plan, side: Side, text_size: Size) {
  claim if succeeds and declared.entries(side) is some(entries) {
    every name, entry in entries {
      entry.is_optional or plan.attached(side).ports_of(name).size > 0
    }
  }

  claim if fails refusal { blames_an_entry(declared, plan, text_size, refusal) }

  entries = declared.entries(side) else return
  for name, entry in entries {
    if not entry.is_optional and plan.attached(side).ports_of(name).is_empty() {
      message = "the required {side.name} [{name}] isn't used"
      fail Refusal {
        reason: :unused_entry,
        message,
        places: [Place { start: text_size, end: text_size }],
      }
    }
  }
}

// The claims above are written in terms of these definitions.

// Each open port has an entry that it fits, and that it names if it has a label. Each required
// entry is used, and only an input that isn't single-use is used twice.
pub spec fn fits_the_entries(
  catalog: Catalog,
  declared: Declaration,
  plan: Plan,
  side: Side,
) -> Bool {
  entries = declared.entries(side) else return true

  (every id: PortId {
    if rules.has_peer(plan.stages, side, id, none) {
      has_a_fitting_entry(catalog, entries, plan, side, id)
    }
  })
    and every name, entry in entries {
      (entry.is_optional or plan.attached(side).ports_of(name).size > 0)
        and (plan.attached(side).ports_of(name).size <= 1
          or (side is :input and not entry.is_single_use))
    }
}

spec fn has_a_fitting_entry(
  catalog: Catalog,
  entries: Entries,
  plan: Plan,
  side: Side,
  id: PortId,
) -> Bool {
  require rules.has_port(plan.stages, side, id)

  port = port_at(plan, side, id)
  plan.attached(side).entry_of(id) is some(name)
    and entries.get(name) is some(entry)
    and pairing.can_flow(catalog, side, port.type, entry)
    and (port.label is none or port.label == name)
}

pub spec fn has_none(catalog: Catalog, declared: Declaration, plan: Plan, reason: Reason) -> Bool {
  every side: Side {
    every id: PortId { not has_mistake(catalog, declared, plan, reason, side, id) }
  }
}

// The places are those of all the ports that have the mistake, in text order, and each once.
pub spec fn blames_ports(
  catalog: Catalog,
  declared: Declaration,
  plan: Plan,
  refusal: Refusal,
) -> Bool {
  refusal.places.size > 0
    and (every place in refusal.places {
      any side: Side {
        any id: PortId {
          has_mistake(catalog, declared, plan, refusal.reason, side, id)
            and port_at(plan, side, id).place == place
        }
      }
    })
    and (every side: Side {
      every id: PortId {
        if has_mistake(catalog, declared, plan, refusal.reason, side, id) {
          refusal.places.has(port_at(plan, side, id).place)
        }
      }
    })
    and every later, place in refusal.places {
      every earlier in refusal.places[..later] { earlier.start <= place.start and earlier != place }
    }
}

pub spec fn blames_an_entry(
  declared: Declaration,
  plan: Plan,
  text_size: Size,
  refusal: Refusal,
) -> Bool {
  refusal.reason == :unused_entry
    and refusal.places == [Place { start: text_size, end: text_size }]
    and any side: Side {
      declared.entries(side) is some(entries) and any name, entry in entries {
        not entry.is_optional and plan.attached(side).ports_of(name).size == 0
      }
    }
}

spec fn has_mistake(
  catalog: Catalog,
  declared: Declaration,
  plan: Plan,
  reason: Reason,
  side: Side,
  id: PortId,
) -> Bool {
  if not rules.has_port(plan.stages, side, id) { return false }

  port = port_at(plan, side, id)
  if reason is :unattached_port {
    return declared.entries(side) is not none
      and port.peer is none
      and plan.attached(side).entry_of(id) is none
  }

  label = port.label else return false
  match reason {
    :label_on_wrong_side => any other: Side {
      other != side and declared.get(other, label) is not none
    }
    :incompatible_entry => declared.get(side, label) is some(entry)
      and not pairing.can_flow(catalog, side, port.type, entry)
    :single_use_shared => side is :input
      and declared.get(:input, label) is some(entry)
      and entry.is_single_use
      and has_a_twin(plan, id, label)
    else => false
  }
}

// Another input has this label too.
spec fn has_a_twin(plan: Plan, id: PortId, label: Str) -> Bool {
  any other: PortId {
    other != id
      and rules.has_port(plan.stages, :input, other)
      and port_at(plan, :input, other).label == label
  }
}

spec fn port_at(plan: Plan, side: Side, id: PortId) -> Port {
  require rules.has_port(plan.stages, side, id)

  plan.stages[id.stage].ports(side)[id.port]
}
