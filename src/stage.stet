// Stages whose ports know what they're connected to.
import ./options { Setting, Value }
import ./refusal { Place }
import ./side { Side }

// The index of a stage, and of a port among that stage's inputs or among its outputs.
pub data PortId { stage: Size, port: Size }

// The place is that of the port's label, or of its stage's name if it has no label. The peer is
// the output that feeds an input, or the input that an output feeds. An open port has none.
pub data Port { name: Text, type: Text, label: Text?, place: Place, peer: PortId? }

// The place is that of the stage's name.
pub data Stage {
  name: Text,
  place: Place,
  settings: List<Setting>,
  inputs: List<Port>,
  outputs: List<Port>,
}

pub fn Stage.ports(self, side: Side) -> [Port] {
  if side is :input { @inputs } else { @outputs }
}

// Returns an option's value, whether or not it was written in the text. It's none only if the
// catalog gives the stage no such option. The four below also return none for an option of another
// type.
pub fn Stage.value(self, option: Str) -> read Value? {
  claim (result is none) == @settings.all(setting => setting.name != option)
  claim if result is some(found) {
    any setting in @settings { setting.name == option and identical(setting.value, found) }
  }

  (try @settings.first_where(setting => setting.name == option)).value
}

pub fn Stage.integer(self, option: Str) -> Int? {
  if @value(option) is some(:integer(n)) { n } else { none }
}

pub fn Stage.number(self, option: Str) -> F64? {
  if @value(option) is some(:number(x)) { x } else { none }
}

pub fn Stage.flag(self, option: Str) -> Bool? {
  if @value(option) is some(:flag(is_on)) { is_on } else { none }
}

// Returns the value of a text or a choice.
pub fn Stage.text(self, option: Str) -> Str? {
  if @value(option) is some(:text(text)) { text } else { none }
}

// This port comes before the given one, in a walk through each stage's ports in turn.
pub spec fn PortId.is_before(self, stage: Int, port: Int) -> Bool {
  @stage < stage or (@stage == stage and @port < port)
}
