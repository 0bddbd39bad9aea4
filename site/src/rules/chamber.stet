// One part of the glove, and the law by which water moves between the palm and a finger. A chamber
// doesn't know which finger it is, so the law has no way to prefer one.
import ./rubber { Microns, Millimeters }

const cubic_millimeters_a_drop = 64

// A difference of this many pascals moves one drop in each tick.
pub const drag = 60

// Any more than this runs over the cuff, so no one part can hold more either.
pub const brim = 16_000

pub type Drops = Int where 0 <= it <= brim

// A pressure from outside, which drives water toward a finger: squeezes, weight and swings.
pub const hardest_push = 100_000
pub type Push = Int where -hardest_push <= it <= hardest_push

pub data Chamber {
  thickness: Microns,
  width: Millimeters,
  length: Millimeters,
  water: Drops = 0,
  is_banded: Bool = false,
}

// The drops that it holds without stretching.
pub fn Chamber.room(self) -> Int {
  claim result > 0

  @width * @width * @length / cubic_millimeters_a_drop
}

pub fn Chamber.fullness(self) -> Int {
  claim result * @room() <= @water * 1000 < (result + 1) * @room()

  @water * rubber.snug / @room()
}

pub fn Chamber.pressure(self) -> Int {
  // This ties each part to what rubber.stet proves about the curve.
  claim result == rubber.pressure(@thickness, @width, @fullness())
  claim if @water <= @room() { result == 0 }

  rubber.pressure(@thickness, @width, @fullness())
}

pub fn Chamber.strength(self) -> Int { rubber.strength(@thickness, @width) }

pub fn Chamber.is_ballooned(self) -> Bool {
  claim result == (2 * @water >= 7 * @room())

  @fullness() >= rubber.ballooned
}

// The drops that go from the palm to a finger in one tick, or come back if it's negative.
pub fn inflow(palm: Chamber, finger: Chamber, push: Push) -> Int {
  claim if finger.is_banded { result == 0 }
  claim -finger.water <= result and result * 5 <= palm.water

  // Water never runs against the pressure, and it does run when the pressure is enough.
  spec lead = palm.pressure() + push - finger.pressure()
  claim if result > 0 { lead > 0 }
  claim if result < 0 { lead < 0 }
  claim if not finger.is_banded and lead >= 60 and palm.water >= 5 { result > 0 }
  claim if not finger.is_banded and lead <= -60 and finger.water > 0 { result < 0 }

  if finger.is_banded { return 0 }
  wanted = (palm.pressure() + push - finger.pressure()) / drag

  // Each finger may take a fifth of the palm at most, so that none goes short by being asked last.
  wanted.clamp(-finger.water, palm.water / 5)
}

// Of two fingers that are equally full and equally pushed, the one that is thinner and wider fills
// at least as fast.
pub proof fn the_weaker_finger_takes_more(
  palm: Chamber,
  weak: Chamber,
  strong: Chamber,
  push: Push,
) {
  require weak.thickness <= strong.thickness and weak.width >= strong.width
  require weak.fullness() == strong.fullness() and not weak.is_banded
  claim if inflow(palm, strong, push) > 0 { inflow(palm, weak, push) >= inflow(palm, strong, push) }

  rubber.thin_and_wide_gives_way(
    weak.thickness,
    strong.thickness,
    weak.width,
    strong.width,
    weak.fullness(),
  )

  // The weaker finger pushes back less, so the same push is further ahead of it.
  prove weak.pressure() <= strong.pressure()
}

// Of two fingers that are alike, the one that is pushed harder fills at least as fast.
pub proof fn a_harder_push_moves_more(palm: Chamber, finger: Chamber, soft: Push, hard: Push) {
  require soft <= hard
  claim inflow(palm, finger, soft) <= inflow(palm, finger, hard)
}

// Of any two fingers with no bands, whatever their shapes, the one whose push is further ahead of
// its rubber takes at least as much, unless the other has given back all that it had.
pub proof fn only_pressure_decides(
  palm: Chamber,
  ahead: Chamber,
  ahead_push: Push,
  behind: Chamber,
  behind_push: Push,
) {
  require not ahead.is_banded and not behind.is_banded
  require ahead_push - ahead.pressure() >= behind_push - behind.pressure()
  claim max(inflow(palm, ahead, ahead_push), -behind.water) >= inflow(palm, behind, behind_push)
}

const slack_palm = Chamber { thickness: 100, width: 80, length: 66, water: 5000 }
const snug_thumb = Chamber { thickness: 100, width: 24, length: 54, water: 486 }

expect snug_thumb.room() == 486 and snug_thumb.fullness() == 1000
expect inflow(slack_palm, snug_thumb, 600) == 10
expect inflow(slack_palm, snug_thumb, -600) == -10
expect inflow(Chamber { ..slack_palm, water: 12 }, snug_thumb, 600) == 2
