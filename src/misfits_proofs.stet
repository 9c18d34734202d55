// The lemmas that prove misfits.stet's claims. Every real name meets their limit on its size. An
// importer's proof needs that limit, though this package's doesn't.
part of misfits

// An entry's list has each of its ports once, so it's longer than one just when two ports have it.
proof fn lists_each_port_once(plan: Plan, side: Side, name: Text) {
  spec attached = plan.attached(side)

  require name.size <= Size.max_items()

  claim every id: PortId {
    attached.ports_of(name).has(id) == (attached.entry_of(id) == name)
  }

  claim attached.ports_of(name).size <= 1
    or attached.ports_of(name)[0] != attached.ports_of(name)[1]

  prove every id: PortId { attached.ports_of(name).count_of(id) <= 1 } by { cases side }
}

// What the pairing means for one port.
proof fn has_its_own_entry(
  catalog: Catalog,
  declared: Declaration,
  plan: Plan,
  side: Side,
  id: PortId,
) {
  require planning.is_attached(catalog, declared, plan)
  claim if plan.attached(side).entry_of(id) is some(name) {
    rules.has_peer(plan.stages, side, id, none)
      and declared.get(side, name) is some(entry)
      and if port_at(plan, side, id).label is some(label) {
        label == name
      } else {
        pairing.can_flow(catalog, side, port_at(plan, side, id).type, entry)
          and every other: PortId { other == id or plan.attached(side).entry_of(other) != name }
      }
  } by {
    cases side
  }

  claim if rules.has_peer(plan.stages, side, id, none)
      and port_at(plan, side, id).label is some(label)
      and declared.get(side, label) is not none {
    plan.attached(side).entry_of(id) == label
  } by {
    cases side
  }
}

// An entry only has several ports if it's an input that several labels name.
proof fn only_labels_share(
  catalog: Catalog,
  declared: Declaration,
  plan: Plan,
  side: Side,
  name: Text,
) {
  require name.size <= Size.max_items()

  spec ports = plan.attached(side).ports_of(name)

  require planning.is_attached(catalog, declared, plan)

  claim if ports.size > 1 {
    side is :input and ports[0] != ports[1] and every id in ports[..2] {
      rules.has_peer(plan.stages, :input, id, none) and port_at(plan, :input, id).label == name
    }
  }

  lists_each_port_once(plan, side, name)
  if ports.size > 1 {
    has_its_own_entry(catalog, declared, plan, side, ports[0])
    has_its_own_entry(catalog, declared, plan, side, ports[1])
  }
}

proof fn sharing_is_counted(catalog: Catalog, declared: Declaration, plan: Plan) {
  require planning.is_attached(catalog, declared, plan)
  claim every side: Side {
    every id: PortId {
      if rules.has_port(plan.stages, side, id) { counts_its_twins(declared, plan, side, id) }
    }
  } by {
    twins_are_listed(catalog, declared, plan, side, id)
  }
}

// The entry that a port's label names has several ports just when another input has that label.
spec fn counts_its_twins(declared: Declaration, plan: Plan, side: Side, id: PortId) -> Bool {
  require rules.has_port(plan.stages, side, id)

  label = port_at(plan, side, id).label else return true
  declared.get(side, label) is none
    or (plan.attached(side).ports_of(label).size > 1)
      == (side is :input and has_a_twin(plan, id, label))
}

proof fn twins_are_listed(
  catalog: Catalog,
  declared: Declaration,
  plan: Plan,
  side: Side,
  id: PortId,
) {
  require planning.is_attached(catalog, declared, plan) and rules.has_port(plan.stages, side, id)
  claim counts_its_twins(declared, plan, side, id)

  if port_at(plan, side, id).label is some(label) and declared.get(side, label) is not none {
    only_labels_share(catalog, declared, plan, side, label)
    lists_each_port_once(plan, side, label)
    has_its_own_entry(catalog, declared, plan, side, id)
    prove every other: PortId {
      if side is :input
          and other != id
          and rules.has_port(plan.stages, :input, other)
          and port_at(plan, :input, other).label == label {
        plan.attached(side).ports_of(label).size > 1
      }
    } by {
      // An output that fed either input would have to feed both, so both are open.
      if port_at(plan, :input, id).peer is some(from) {
        prove rules.honors_label(plan.stages, from, id)
          and rules.honors_label(plan.stages, from, other)
      }

      if port_at(plan, :input, other).peer is some(from) {
        prove rules.honors_label(plan.stages, from, id)
          and rules.honors_label(plan.stages, from, other)
      }

      has_its_own_entry(catalog, declared, plan, side, other)
    }
  }
}

proof fn checks_are_enough(catalog: Catalog, declared: Declaration, plan: Plan, side: Side) {
  require planning.is_attached(catalog, declared, plan)
  require has_none(catalog, declared, plan, :incompatible_entry)
  require has_none(catalog, declared, plan, :single_use_shared)
  require has_none(catalog, declared, plan, :unattached_port)
  require if declared.entries(side) is some(entries) {
    every name, entry in entries {
      entry.is_optional or plan.attached(side).ports_of(name).size > 0
    }
  }

  claim fits_the_entries(catalog, declared, plan, side)

  if declared.entries(side) is some(entries) {
    prove every id: PortId {
      if rules.has_peer(plan.stages, side, id, none) {
        has_a_fitting_entry(catalog, entries, plan, side, id)
      }
    } by {
      has_its_own_entry(catalog, declared, plan, side, id)
    }

    prove every name, entry in entries {
      if plan.attached(side).ports_of(name).size > 1 { side is :input and not entry.is_single_use }
    } by {
      only_labels_share(catalog, declared, plan, side, name)
      prove not has_mistake(
        catalog,
        declared,
        plan,
        :single_use_shared,
        side,
        plan.attached(side).ports_of(name)[0],
      )
    }
  }
}
