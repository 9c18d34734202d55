// Refuses a plan that doesn't fit the inputs and outputs that the caller declared.
import ./catalog { Catalog }
import ./declaration { Declaration, Entries }
import ./node { Side }
import ./pairing
import ./plan { Plan }
import ./refusal { Place, Reason, Refusal }
import ./stage { PortId }

// The ways in which a port may not fit, in the order that they're reported.
table Misfit | reason: Reason {
  wrong_side | :label_on_wrong_side
  wrong_type | :incompatible_entry
  shared     | :single_use_shared
  unattached | :unattached_port
}

const most_names_shown = 10

// Fails for the first kind of misfit that any port has, or else for a required entry that's unused.
pub fn check(catalog: Catalog, declared: Declaration, plan: Plan, text_size: Size) {
  if declared.entries(:input) is none and declared.entries(:output) is none { return }

  for misfit in Misfit.all { check_ports(catalog, declared, plan, misfit) }
  for side in Side.all { check_required(declared, plan, side, text_size) }
}

data Culprit { side: Side, id: PortId, place: Place }

fn check_ports(catalog: Catalog, declared: Declaration, plan: Plan, misfit: Misfit) {
  // The inputs come first, so that one of them is named if there's a tie.
  culprits = find_culprits(catalog, declared, plan, misfit, :input)
    + find_culprits(catalog, declared, plan, misfit, :output)
  first = culprits.min_by(culprit => culprit.place.start) else return

  // A stage's unlabeled ports are all placed at its name.
  var places = culprits.map(culprit => culprit.place)
  places.sort_by(place => place.start)
  places.dedup()
  fail Refusal { reason: misfit.reason, message: describe(declared, plan, misfit, first), places }
}

fn find_culprits(
  catalog: Catalog,
  declared: Declaration,
  plan: Plan,
  misfit: Misfit,
  side: Side,
) -> List<Culprit> {
  var found = List<Culprit>()
  for at, each in plan.stages {
    for index, port in each.ports(side) {
      id = PortId { stage: at, port: index }
      if has_misfit(catalog, declared, plan, misfit, side, id) {
        found.push(Culprit { side, id, place: port.place })
      }
    }
  }

  found
}

fn has_misfit(
  catalog: Catalog,
  declared: Declaration,
  plan: Plan,
  misfit: Misfit,
  side: Side,
  id: PortId,
) -> Bool {
  port = plan.stages[id.stage].ports(side)[id.port]
  match misfit {
    :wrong_side => port.label is some(label) and declared.get(side.opposite(), label) is not none
    :wrong_type => port.label is some(label)
      and declared.get(side, label) is some(entry)
      and not pairing.fits(catalog, side, port.type, entry.type)
    :shared => port.label is some(label)
      and declared.get(side, label) is some(entry)
      and entry.is_single_use
      and plan.attached(side).ports_of(label).size > 1
    :unattached => port.peer is none
      and declared.entries(side) is not none
      and plan.attached(side).entry_of(id) is none
  }
}

fn describe(declared: Declaration, plan: Plan, misfit: Misfit, culprit: Culprit) -> Text {
  side = culprit.side
  stage = plan.stages[culprit.id.stage]
  port = stage.ports(side)[culprit.id.port]
  subject = if port.label is some(label) { "[{label}]" } else { "an {side.name} of {stage.name}" }
  match misfit {
    :wrong_side =>
      "{subject} is a declared {side.opposite().name}, so it can't label an {side.name}"
    :wrong_type => {
      entry =
        declared.get(side, port.label else panic("it has a label")) else panic("it names an entry")
      match side {
        :input => "{subject} gives {entry.type}, but {stage.name} takes {port.type}"
        :output => "{stage.name} gives {port.type}, but {subject} takes {entry.type}"
      }
    }
    :shared => "{subject} is single-use, so it can only feed one input"
    :unattached => {
      entries = declared.entries(side) else panic("its side is declared")
      "{subject} has nothing to attach to (declared {side.name}s: {some_names(entries)})"
    }
  }
}

fn some_names(entries: Entries) -> Text {
  if entries.is_empty() { return "none" }

  shown = entries.keys().first_items(most_names_shown).join(", ")
  if entries.size > most_names_shown {
    "{shown} and {entries.size - most_names_shown} more"
  } else {
    shown
  }
}

fn check_required(declared: Declaration, plan: Plan, side: Side, text_size: Size) {
  entries = declared.entries(side) else return
  for name, entry in entries {
    if not entry.is_optional and plan.attached(side).ports_of(name).is_empty() {
      message = "the required {side.name} [{name}] isn't used"
      fail Refusal {
        reason: :unused_entry,
        message,
        places: [Place { start: text_size, end: text_size }],
      }
    }
  }
}
