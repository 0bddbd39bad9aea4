// How fast water moves when it's poured or evened out, and the pushes that hold a finger to that.
import ./chamber { Chamber, Push, drag, hardest_push, inflow }
import ./rubber

// These are drops in a tick.
pub const filling = 5
pub const spilling = 5

// This is slow enough to watch, and would still take all of a full glove's water out of one finger
// within three seconds.
const evening_out = 9

// What a push on a finger becomes while the glove is evened out. A finger that's past the hump is
// pressed just enough to drain at a steady pace, and from there its own rubber does the rest.
pub fn evened(palm: Chamber, finger: Chamber, push: Push) -> Push {
  most = if finger.fullness() > rubber.hump { -evening_out } else { evening_out }
  limited(palm, finger, push, -evening_out, most)
}

// What a push on a finger becomes while the glove is spilled. Once the palm runs short, each finger
// is pressed just enough to keep up the pace by itself. None takes water in, and none goes faster,
// as a balloon's own rubber would make it on the way back over the hump.
pub fn spilled(palm: Chamber, finger: Chamber, push: Push) -> Push {
  most = if palm.water < spilling { -spilling } else { 0 }
  limited(palm, finger, push, -spilling, most)
}

// The nearest push to this one that sends from `least` to `most` drops into the finger in a tick.
// Drops that come out count as negative.
fn limited(palm: Chamber, finger: Chamber, push: Push, least: Int, most: Int) -> Push {
  require least <= most

  // This is the push at which no water would move.
  balance = finger.pressure() - palm.pressure()
  lead = (push - balance).clamp(least * drag, most * drag)
  (balance + lead).clamp(-hardest_push, hardest_push)
}

// However hard the push was, a finger that's evened out doesn't balloon, and a balloon shrinks.
pub proof fn evening_only_shrinks_balloons(palm: Chamber, finger: Chamber, push: Push) {
  require palm.pressure() <= 50_000

  spec drops = inflow(palm, finger, evened(palm, finger, push))
  claim if not finger.is_ballooned() { 2 * (finger.water + drops) < 7 * finger.room() }
  claim if finger.is_ballooned() and not finger.is_banded {
    drops <= -9 and if finger.pressure() <= 100_000 { drops == -9 }
  }
}

// However hard the push was, a finger that's spilled neither swells nor jumps, and it makes up what
// the palm lacks.
pub proof fn spilling_drains_steadily(palm: Chamber, finger: Chamber, push: Push) {
  require palm.pressure() <= 50_000

  spec drops = inflow(palm, finger, spilled(palm, finger, push))
  claim drops <= 0 and if finger.pressure() <= 100_000 { drops >= -5 }
  claim if palm.water < 5 and not finger.is_banded { drops <= -min(finger.water, 5) }
}
