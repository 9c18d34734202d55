// Parses one-line pipelines, such as `[in]split[a][b];[a]blur=2[c];[b][c]mix`, into typed stages
// that are connected and ready to run.
//
// Add your stages to a Catalog, and call `parse`. README.md describes the syntax.

pub module

import ./src/attachments
import ./src/catalog
import ./src/declaration
import ./src/meaning
import ./src/misfits
import ./src/node
import ./src/options
import ./src/order
import ./src/plan
import ./src/refusal
import ./src/side
import ./src/stage
import ./src/syntax
import ./src/wiring

// What the caller registers.
pub type Catalog = catalog.Catalog
pub type StageSpec = catalog.StageSpec
pub type PortSpec = catalog.PortSpec
pub type OptionSpec = options.OptionSpec
pub type Accepts = options.Accepts
pub type BadStage = catalog.BadStage
pub type Flaw = catalog.Flaw

// What the caller supplies and takes.
pub type Declaration = declaration.Declaration
pub type Entry = declaration.Entry
pub type BadEntry = declaration.BadEntry
pub type EntryFlaw = declaration.EntryFlaw

// What a chain string becomes.
pub type Plan = plan.Plan
pub type Connection = plan.Connection
pub type Attachments = attachments.Attachments
pub type Stage = stage.Stage
pub type Port = stage.Port
pub type PortId = stage.PortId
pub type Side = side.Side
pub type Setting = options.Setting
pub type Value = options.Value

// Why a chain string is refused.
pub type Refusal = refusal.Refusal
pub type Reason = refusal.Reason
pub type Place = refusal.Place

// This many ports take 300 MB or more while they're parsed, apart from their stages' settings.
pub const default_max_ports = 1_000_000

// Parses a chain string against the stages that are known, or fails at the first mistake it finds.
// A short text can ask for a great many ports, so max_ports limits those of all its stages
// together. The open ports on each side that's declared are attached to its entries.
pub fn parse(
  known: Catalog,
  text: Str,
  max_ports: Size = default_max_ports,
  declared: Declaration = declaration.nothing,
) -> Plan fails Refusal {
  // Plan's own claims say how its ports are connected. These are the ones that need the catalog.
  claim if succeeds {
    every link in result.connections {
      known.is_compatible(result.output(link.from).type, result.input(link.to).type)
    }
  }

  claim if succeeds {
    every each in result.stages { known.accepts(each.name, each.settings) }
  }

  // No stage is lost or added on the way from the text to the plan.
  claim if succeeds and syntax.read_calls(text) returns calls {
    result.stages.size == calls.size and every call in calls {
      any each in result.stages {
        each.name == call.name.text and each.place == call.name.place
      }
    }
  }

  // Every option value, port, label and connection is the one that the text and the catalog give.
  claim if succeeds and syntax.read_calls(text) returns calls {
    meaning.is_plan_for(known, calls, max_ports, result)
  }

  // The open ports have the entries that their labels and types give them, and those fit.
  claim if succeeds { plan.is_attached(known, declared, result) }
  claim if succeeds {
    misfits.fits_the_entries(known, declared, result, :input)
      and misfits.fits_the_entries(known, declared, result, :output)
      and misfits.has_none(known, declared, result, :label_on_wrong_side)
  }

  // Among the unlabeled outputs, a leftover never takes an entry from a final one.
  claim if succeeds {
    attachments.favors_final_outputs(
      known, declared, result.stages, result.open_outputs, result.attached_outputs,
    )
  }

  // A chain is only refused for a mistake that it has, so one that has none is accepted.
  claim if fails refusal and syntax.read_calls(text) returns calls {
    meaning.is_refusal_for(known, calls, max_ports, refusal)
      or meaning.is_misfit_for(known, calls, max_ports, declared, text.size, refusal)
  }

  claim if syntax.read_calls(text) fails mistake { fails refusal and refusal == mistake }
  claim terminates
  claim never panics

  nodes = node.resolve_all(known, syntax.read_calls(text), max_ports)
  stages = wiring.wire(nodes)
  wiring.check_types(known, stages)
  ordered = order.runnable(stages)
  proof meaning.survives_ordering(nodes, stages, ordered)
  found = plan.assemble(known, declared, ordered)
  misfits.check(known, declared, found, text.size)
  found
}

// Returns an option's value as it has to be written in a chain string. Whatever the value holds,
// it's read back as that one value, and can't add options, labels or stages.
pub fn quote(value: Str) -> Text { syntax.quote(value) }

// Whatever parse refuses can be given to `explain`, which panics at a place outside the text.
pub proof fn refusals_are_inside_the_text(known: Catalog, text: Str, max_ports: Size) {
  // Every real text meets this. An importer's proof needs it, though this package's doesn't.
  require text.size <= Size.max_items()
  claim if parse(known, text, max_ports) fails refusal { meaning.is_inside(text, refusal) }

  declared_refusals_are_inside_the_text(known, text, max_ports, declaration.nothing)
}

// The same holds whatever is declared.
pub proof fn declared_refusals_are_inside_the_text(
  known: Catalog,
  text: Str,
  max_ports: Size,
  declared: Declaration,
) {
  require text.size <= Size.max_items()
  claim if parse(known, text, max_ports, declared) fails refusal {
    meaning.is_inside(text, refusal)
  }

  if parse(known, text, max_ports, declared) fails refusal
      and syntax.read_calls(text) returns calls {
    if meaning.is_refusal_for(known, calls, max_ports, refusal) {
      meaning.blames_what_was_read(known, text, calls, max_ports, refusal)
    } else {
      meaning.misfit_is_inside(known, text, calls, max_ports, declared, refusal)
    }
  }
}

// Declaring only attaches a plan's ports or refuses it, and a chain's own mistakes come first.
pub proof fn declaring_changes_nothing_else(
  known: Catalog,
  text: Str,
  max_ports: Size,
  declared: Declaration,
) {
  require text.size <= Size.max_items()
  claim if parse(known, text, max_ports, declared) returns found {
    parse(known, text, max_ports) returns bare
      and identical(found.stages, bare.stages)
      and found.connections == bare.connections
      and found.open_inputs == bare.open_inputs
      and found.open_outputs == bare.open_outputs
  }

  claim if parse(known, text, max_ports) fails mistake {
    parse(known, text, max_ports, declared) fails refusal and refusal == mistake
  }
}
