// Decides which of the caller's entries each open port gets: first by labels, and then by types.
import ./catalog { Catalog }
import ./declaration { Entries }
import ./node { Side }
import ./stage { Port }

// Returns the position of each port's entry, or none if there's no entry for it. The ports are the
// open ones of one side, in written order.
pub fn pair(catalog: Catalog, side: Side, ports: [Port], entries: Entries) -> List<Size?> {
  var choices: List<Size?> = ports.map(port => entries.position(try port.label))
  take_free(edit choices, ports, entries, (port_type, entry_type) => port_type == entry_type)
  take_free(edit choices, ports, entries, (port_type, entry_type) => {
    fits(catalog, side, port_type, entry_type)
  })

  choices
}

// Data flows from the caller's input to a stage's input, and from a stage's output to the caller's.
pub fn fits(catalog: Catalog, side: Side, port_type: Str, entry_type: Str) -> Bool {
  match side {
    :input => catalog.is_compatible(entry_type, port_type)
    :output => catalog.is_compatible(port_type, entry_type)
  }
}

// Gives each unlabeled port that has no entry yet the first free one whose type suits it.
fn take_free(edit choices: [Size?], ports: [Port], entries: Entries, suits: fn(Str, Str) -> Bool) {
  var is_free = List.filled(entries.size, true)
  for choice in choices {
    if choice is some(at) { is_free[at] = false }
  }

  // An entry never becomes free again, so each type of port resumes where its last search stopped.
  var resume_at = Map<Text, Size>()
  for index, port in ports {
    if port.label is not none or choices[index] is not none { continue }

    var at = resume_at.get(port.type) else 0
    while at < entries.size and not (is_free[at] and suits(port.type, entries.value_at(at).type)) {
      at += 1
    }

    resume_at[port.type] = at
    if at < entries.size {
      choices[index] = at
      is_free[at] = false
    }
  }
}
