// The glove, and the account of every drop in it. Only this file can move water.
import ./chamber { Chamber, Push, brim, inflow }
import ./mold { Finger, Mold, Part }

// With less than this, a squeeze may run out of water before a finger gives way.
pub const plump = 10_000

// With this many drops, a squeeze leaves a balloon whatever the coats.
const ample = 14_000

// A knot records how much water it was tied on.
pub type Wrist = open | knotted(Int)

pub type Glove {
  pub readonly palm: Chamber,
  pub readonly fingers: List<Chamber>,
  pub readonly wrist: Wrist = :open,
}
  claim @fingers.size == 5
  claim @palm.width == mold.palm_width and @palm.length == mold.palm_length
  claim @palm.water + @fingers.sum(finger => finger.water) <= brim
  claim if @wrist is :knotted(sealed) {
    @palm.water + @fingers.sum(finger => finger.water) == sealed
  }

// The knot is neither tied nor undone, and if it's there, not a drop has got past it.
pub spec fn Glove.keeps_the_knot_of(self, before: Glove) -> Bool {
  @wrist == before.wrist and if before.wrist is :knotted(sealed) { @water() == sealed }
}

// No band has come or gone, and not a drop has got past one.
pub spec fn Glove.keeps_the_bands_of(self, before: Glove) -> Bool {
  every i, was in before.fingers {
    @fingers[i].is_banded == was.is_banded and if was.is_banded { @fingers[i].water == was.water }
  }
}

// Each part has the thickness, width and length that it had.
pub spec fn Glove.has_the_rubber_of(self, before: Glove) -> Bool {
  @palm == Chamber { ..before.palm, water: @palm.water } and every i, was in before.fingers {
    @fingers[i] == Chamber { ..was, water: @fingers[i].water, is_banded: @fingers[i].is_banded }
  }
}

// The wrist is as asked, and nothing else has changed.
pub spec fn Glove.is_retied(self, before: Glove, wrist: Wrist) -> Bool {
  @wrist == wrist and @palm == before.palm and @fingers == before.fingers
}

// This finger's band is on or off as asked, and nothing else has changed.
pub spec fn Glove.is_rebanded(self, before: Glove, finger: Finger, is_on: Bool) -> Bool {
  @palm == before.palm and @wrist == before.wrist and every i, was in before.fingers {
    @fingers[i] == if i == Int(finger) { Chamber { ..was, is_banded: is_on } } else { was }
  }
}

pub fn peel(dipped: Mold) -> Glove? {
  claim (result is none) == not dipped.is_covered()

  // It's empty and open, and each part is as thick as its own coats make it, by the one formula.
  claim if result is some(made) {
    made.wrist == :open and every part: Part {
      made.chamber(part) == Chamber {
        thickness: mold.thickness(dipped.coats(part)),
        width: part.width(),
        length: if part is :finger(finger) { finger.length } else { mold.palm_length },
      }
    }
  }

  if not dipped.is_covered() { return none }
  palm = Chamber {
    thickness: mold.thickness(dipped.coats(:palm)),
    width: mold.palm_width,
    length: mold.palm_length,
  }

  fingers = Finger.all.map(finger => Chamber {
    thickness: mold.thickness(dipped.coats(:finger(finger))),
    width: finger.width,
    length: finger.length,
  })

  Glove { palm, fingers }
}

// An open glove with ample water, for one that the player doesn't make. The coats are listed as the
// palm, and then from the thumb.
pub fn filled(coats: [Int]) -> Glove {
  claim result.water() == 14_000 and result.wrist == :open
  claim every finger in result.fingers { finger.water == 0 and not finger.is_banded }

  var form = Mold()
  for i, part in mold.parts {
    for _ in 0..coats[i] { form.coat(part) }
  }

  var made = peel(form) else panic("every part needs a coat")
  made.pour_in(ample)
  made
}

pub fn Glove.water(self) -> Int { @palm.water + @fingers.sum(finger => finger.water) }

// The water that no band seals.
pub fn Glove.loose_water(self) -> Int {
  @palm.water + @fingers.sum(finger => if finger.is_banded { 0 } else { finger.water })
}

// Whether a squeeze would leave a balloon. A thick one drains unless the palm is fuller, and these
// figures were found by trying every way to coat a glove.
pub fn Glove.has_enough_water(self) -> Bool {
  has_thin_finger = @fingers.any(finger => finger.thickness <= mold.thickness(2))
  @water() >= if has_thin_finger { plump } else { ample }
}

pub fn Glove.is_knotted(self) -> Bool { @wrist is :knotted(_) }

pub fn Glove.finger(self, finger: Finger) -> Chamber { @fingers[Int(finger)] }

pub fn Glove.chamber(self, part: Part) -> Chamber {
  match part {
    :palm => @palm
    :finger(finger) => @finger(finger)
  }
}

pub fn Glove.balloons(self) -> List<Finger> {
  claim every finger: Finger { result.has(finger) == @fingers[Int(finger)].is_ballooned() }

  Finger.all.filter(finger => @finger(finger).is_ballooned())
}

pub fn Glove.pour_in(edit self, drops: Size) {
  claim if old @is_knotted() { identical(self, old self) }
  claim if not old @is_knotted() { @water() == min(old @water() + drops, brim) }
  claim @fingers == old @fingers and @wrist == old @wrist

  if @is_knotted() { return }
  @palm.water += min(drops, brim - @water())
}

pub fn Glove.spill(edit self, drops: Size) {
  claim if old @is_knotted() { identical(self, old self) }
  claim if not old @is_knotted() { @palm.water == max(old @palm.water - drops, 0) }
  claim @fingers == old @fingers and @wrist == old @wrist

  if @is_knotted() { return }
  @palm.water -= min(drops, @palm.water)
}

pub fn Glove.knot(edit self) {
  claim @wrist == :knotted(old @water())
  claim @palm == old @palm and @fingers == old @fingers

  @wrist = :knotted(@water())
}

pub fn Glove.untie(edit self) {
  claim @wrist == :open
  claim @palm == old @palm and @fingers == old @fingers

  @wrist = :open
}

pub fn Glove.set_band(edit self, finger: Finger, is_banded: Bool) {
  claim @finger(finger) == Chamber { ..old @finger(finger), is_banded }
  claim every i in 0..5 { i == Int(finger) or @fingers[i] == (old @fingers)[i] }
  claim @palm == old @palm and @wrist == old @wrist

  @fingers[Int(finger)].is_banded = is_banded
}

// Lets the water run for one tick, with a push for each finger. Every finger trades with the palm
// as it was when the tick began, so their order doesn't matter.
pub fn Glove.flow(edit self, pushes: [Push]) {
  require pushes.size == 5
  claim @water() == old @water() and @wrist == old @wrist
  claim every i, before in old @fingers {
    if before.is_banded { @fingers[i] == before }
  }

  claim every i, before in old @fingers {
    @fingers[i].water == before.water + inflow(old @palm, before, pushes[i])
  }

  claim @palm == Chamber { ..old @palm, water: @palm.water }
  claim every i, before in old @fingers {
    @fingers[i] == Chamber { ..before, water: @fingers[i].water }
  }

  var taken = 0
  for i in 0..5 {
    invariant taken * 5 <= i * @palm.water
    invariant @fingers.sum(finger => finger.water) + @palm.water - taken == old @water()

    drops = inflow(@palm, @fingers[i], pushes[i])
    @fingers[i].water += drops
    taken += drops
  }

  @palm.water -= taken
}

pub proof fn the_palm_never_balloons(glove: Glove) { claim not glove.palm.is_ballooned() }

// Move a finger to any other place on any glove with the same palm, push it the same, and it ends
// up with exactly the same water.
pub proof fn has_no_favorite_finger(
  one: Glove,
  here: Finger,
  pushes: [Push],
  other: Glove,
  there: Finger,
  other_pushes: [Push],
) {
  require pushes.size == 5 and other_pushes.size == 5
  require one.palm == other.palm and one.finger(here) == other.finger(there)
  require pushes[Int(here)] == other_pushes[Int(there)]
  claim flowed(one, pushes).finger(here).water == flowed(other, other_pushes).finger(there).water
}

fn flowed(take glove: Glove, pushes: [Push]) -> Glove {
  require pushes.size == 5

  glove.flow(pushes)
  glove
}
