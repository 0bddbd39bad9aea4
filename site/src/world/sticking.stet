// Rubber that's left lying sticks to the counter. Most gloves are still by then. In the rest, water
// firms a finger up, which lifts it and drains it again, and ordinary friction never catches up.
import ./blob { tick }
import ./plane { progress }

// It sticks a little from the first of these seconds, and fast from the second.
const sticks_from = 8.0
const stuck_from = 14.0

// This counts how long the glove has been both dropped and left alone.
pub type Sticking { seconds_lying: F64 = 0.0 }

pub fn Sticking.new() -> Sticking { Sticking {} }

pub fn Sticking.step(edit self, is_hung: Bool, seconds_left_alone: F64) {
  @seconds_lying = if is_hung { 0.0 } else { min(@seconds_lying + tick, seconds_left_alone) }
}

// The share of its motion that the glove loses in a tick.
pub fn Sticking.share_lost(self) -> F64 {
  progress(@seconds_lying, sticks_from, stuck_from).powi(2)
}

pub fn Sticking.is_fast(self) -> Bool { @seconds_lying >= stuck_from }
