// Decides which of the caller's entries each open port gets: first by labels, and then by types.
import ./catalog { Catalog }
import ./declaration { Entries, Entry }
import ./side { Side }

// When an unlabeled port chooses its entry. The leftover outputs wait for the second round, so that
// they can't take an entry from a final output.
pub type Round = first | second

// An open port that needs an entry.
pub data Candidate { type: Text, label: Text?, round: Round }

// Returns the position of each port's entry, or none if there's no entry for it. The ports are the
// open ones of one side, in written order.
pub fn pair(catalog: Catalog, side: Side, ports: [Candidate], entries: Entries) -> List<Size?> {
  claim is_pairing(catalog, side, ports, entries, result)
  claim never panics
  claim terminates

  // The labels choose first, and then each round takes exact types before compatible ones.
  var choices: List<Size?> = ports.map(port => entries.position(try port.label))
  take_free(edit choices, ports, entries, :first, (a, b) => a == b)
  take_free(edit choices, ports, entries, :first, (a, b) => fits(catalog, side, a, b))
  take_free(edit choices, ports, entries, :second, (a, b) => a == b)
  take_free(edit choices, ports, entries, :second, (a, b) => fits(catalog, side, a, b))
  choices
}

// Data flows from the caller's input to a stage's input, and from a stage's output to the caller's.
pub fn fits(catalog: Catalog, side: Side, port_type: Str, entry_type: Str) -> Bool {
  match side {
    :input => catalog.is_compatible(entry_type, port_type)
    :output => catalog.is_compatible(port_type, entry_type)
  }
}

// Gives each unlabeled port of this round that has no entry yet the first free one that suits it.
fn take_free(
  edit choices: [Size?],
  ports: [Candidate],
  entries: Entries,
  round: Round,
  suits: fn(Str, Str) -> Bool,
) {
  proved require choices.size == ports.size
  proved require every choice in choices {
    if choice is some(at) { at < entries.size }
  }

  claim has_taken_turns(old choices, choices, ports, entries, round, suits, ports.size)

  var is_free = List.filled(entries.size, true)
  for choice in choices {
    if choice is some(at) { is_free[at] = false }
  }

  // An entry never becomes free again, so each type of port resumes where its last search stopped.
  var resume_at = Map<Text, Size>()
  for index, port in ports {
    invariant every at in 0..entries.size {
      is_free[at] == not any choice in choices { choice == at }
    }

    // The ports before this one have had their turns.
    invariant has_taken_turns(old choices, choices, ports, entries, round, suits, index)
    invariant every type, end in resume_at {
      end <= entries.size
        and every at in 0..end { not (is_free[at] and suits(type, entries.value_at(at).type)) }
    }

    if port.round != round or port.label is not none or choices[index] is not none { continue }

    var at = resume_at.get(port.type) else 0
    while at < entries.size and not (is_free[at] and suits(port.type, entries.value_at(at).type)) {
      invariant at <= entries.size
      invariant every passed in 0..at {
        not (is_free[passed] and suits(port.type, entries.value_at(passed).type))
      }

      at += 1
    }

    resume_at[port.type] = at
    if at < entries.size {
      choices[index] = at
      is_free[at] = false
    }
  }
}

// The claims above are written in terms of these definitions.

// The data can flow between a port of this type and this entry.
pub spec fn can_flow(catalog: Catalog, side: Side, port_type: Str, entry: Entry) -> Bool {
  (side is :input and catalog.is_compatible(entry.type, port_type))
    or (side is :output and catalog.is_compatible(port_type, entry.type))
}

// A labeled port has the entry of its name, if there is one. An unlabeled port has a compatible
// entry to itself, and only misses a better one if another port has more right to that.
pub spec fn is_pairing(
  catalog: Catalog,
  side: Side,
  ports: [Candidate],
  entries: Entries,
  choices: [Size?],
) -> Bool {
  choices.size == ports.size
    and (every choice in choices {
      if choice is some(at) { at < entries.size }
    })
    and (every index, port in ports {
      if port.label is some(label) {
        choices[index] == entries.position(label)
      } else if choices[index] is some(at) {
        can_flow(catalog, side, port.type, entries.value_at(at)) and is_only_taker(choices, index)
      } else {
        true
      }
    })
    and every index, port in ports {
      every at in 0..entries.size {
        if port.label is none
            and can_flow(catalog, side, port.type, entries.value_at(at))
            and prefers(port, entries, at, choices[index]) {
          any rival, choice in choices {
            choice == at and outranks(ports, rival, index, entries.value_at(at))
          }
        }
      }
    }
}

spec fn is_only_taker(choices: [Size?], index: Int) -> Bool {
  0 <= index < choices.size
    and every other, choice in choices { other == index or choice != choices[index] }
}

// An entry of exactly the port's type is best, and between equals the one that's declared first.
spec fn prefers(port: Candidate, entries: Entries, at: Int, choice: Size?) -> Bool {
  require 0 <= at < entries.size
    and (choice is none or choice is some(held) and held < entries.size)

  chosen = choice else return true
  is_exact = entries.value_at(at).type == port.type
  if is_exact == (entries.value_at(chosen).type == port.type) { at < chosen } else { is_exact }
}

// A label has most right to an entry, then a port of the first round, then a port of exactly its
// type, and then the earlier port.
spec fn outranks(ports: [Candidate], rival: Int, index: Int, entry: Entry) -> Bool {
  require 0 <= rival < ports.size and 0 <= index < ports.size

  if ports[rival].label is not none { return true }
  if ports[rival].round != ports[index].round { return ports[rival].round is :first }

  is_exact = ports[rival].type == entry.type
  if is_exact == (ports[index].type == entry.type) { rival < index } else { is_exact }
}

// Up to `done`, each port of this round that needed an entry took the first suitable one that was
// free by then.
spec fn has_taken_turns(
  before: [Size?],
  after: [Size?],
  ports: [Candidate],
  entries: Entries,
  round: Round,
  suits: fn(Str, Str) -> Bool,
  done: Int,
) -> Bool {
  before.size == ports.size and after.size == ports.size and every index, port in ports {
    if index >= done or port.round != round or port.label is not none or before[index] is not none {
      after[index] == before[index]
    } else {
      (if after[index] is some(at) {
        at < entries.size
          and suits(port.type, entries.value_at(at).type)
          and is_only_taker(after, index)
      } else {
        true
      })
        and every at in 0..entries.size {
          if at < (after[index] else entries.size) and suits(port.type, entries.value_at(at).type) {
            any rival, choice in after { choice == at and (rival < index or before[rival] == at) }
          }
        }
    }
  }
}
