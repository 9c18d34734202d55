// Stages whose ports know what they're connected to.
import ./node { Side }
import ./options { Setting }
import ./refusal { Place }

// The index of a stage, and of a port among that stage's inputs or among its outputs.
pub data PortId { stage: Size, port: Size }

// The place is that of the port's label, or of its stage's name if it has no label. The peer is
// the output that feeds an input, or the input that an output feeds. An open port has none.
pub data Port { name: Text, type: Text, label: Text?, place: Place, peer: PortId? }

// The place is that of the stage's name.
pub data Stage {
  name: Text,
  place: Place,
  settings: List<Setting>,
  inputs: List<Port>,
  outputs: List<Port>,
}

pub fn Stage.ports(self, side: Side) -> [Port] {
  if side is :input { @inputs } else { @outputs }
}
