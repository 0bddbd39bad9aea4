// The faucet, where an open glove is filled and spilled.
import ../rules/chamber
import ../rules/glove { Glove }
import ../rules/pace
import ./blob { tick }

pub type Pouring = stopped | filling | spilling

pub type Faucet {
  pub readonly pouring: Pouring = :stopped,
  // This is how far it has swung in, from 0 to 1. No water runs until it's all the way there.
  pub readonly swing: F64 = 0.0,
}

pub fn Faucet.new() -> Faucet { Faucet {} }

pub fn Faucet.pour(edit self, pouring: Pouring) { @pouring = pouring }

pub fn Faucet.swing_round(edit self, is_needed: Bool) {
  speed = if is_needed { 2.5 } else { -2.5 }
  @swing = (@swing + speed * tick).clamp(0.0, 1.0)
}

// Lets a tick's water in or out, and stops once there's no more to move.
pub fn Faucet.run(edit self, edit glove: Glove) {
  if @swing < 1.0 { return }
  match @pouring {
    :filling if glove.water() < chamber.brim => glove.pour_in(pace.filling)
    :spilling if glove.loose_water() > 0 => glove.spill(pace.spilling)
    else => @pouring = :stopped
  }
}
