// A pair of tongs closing on one part of the glove.
import ../rules/chamber { Chamber, Drops }
import ../rules/mold { Part }
import ./blob { tick }
import ./body { fill_ratio }
import ./plane { progress }

const hardest = 9000.0

// The same effort presses harder on something small.
table pascals_a_second(part: Part) -> F64 {
  :palm      => 2600.0
  :finger(_) => 5500.0
}

// The tongs lose their hold as water escapes them. That's why the pressure drops when one finger
// gives way, and the others shrink back.
const pascals_lost_a_drop = 0.7

pub type Grip { pub readonly part: Part, pub readonly pressure: F64 = 0.0, last_water: Drops }

pub fn Grip.new(part: Part, held: Chamber) -> Grip { Grip { part, last_water: held.water } }

// All of a grip but the part that it's on.
pub spec data Effort { pressure: F64, last_water: Drops }

pub spec fn Grip.effort(self) -> Effort { Effort { pressure: @pressure, last_water: @last_water } }

pub fn Grip.tighten(edit self, held: Chamber) {
  escaped = F64(@last_water - held.water)
  @last_water = held.water

  // There's less and less to press on as the part goes flat.
  most = hardest * progress(fill_ratio(held), 0.3, 0.7)
  gain = pascals_a_second(@part) * tick - pascals_lost_a_drop * escaped
  @pressure = (@pressure + gain).clamp(0.0, most)
}
