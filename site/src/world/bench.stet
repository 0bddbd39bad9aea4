// The dipping bench: a mold that slides up and down over a vat of latex.
import ../rules/mold { Finger, Mold, Part }
import ./plane { center_line, vec }
import ./pose { Pose }

pub const latex_level = 272.0

// These are heights of the mold's cuff.
pub const raised = 44.0
pub const lowered = 248.0

const dipping_speed = 480.0

type Motion = rising | plunging | held(F64)

pub type Bench {
  pub readonly mold: Mold = Mold(),
  pub readonly height: F64 = raised,
  // This is 1 in the vat, and falls to 0 as the latex stops dripping.
  pub readonly wetness: F64 = 0.0,
  soaped: List<Part> = [],
  // A part takes one coat from each dip, however much the mold is jiggled in the vat.
  wetted: List<Part> = [],
  motion: Motion = :rising,
}
  // Coats change only as time passes.
  claim every pub method except [advance] { @mold == old @mold }

pub fn Bench.new() -> Bench { Bench {} }

pub fn Bench.pose(self) -> Pose { pose.at_rest(vec(center_line, @height), 1.0) }

pub fn Bench.is_soaped(self, part: Part) -> Bool { @soaped.has(part) }

pub fn Bench.is_at_rest(self) -> Bool { @motion == :rising and @height == raised }

// Latex doesn't stick to soap, so a soaped part stays thin while the others thicken.
pub fn Bench.toggle_soap(edit self, part: Part) {
  claim every other: Part {
    @is_soaped(other) == ((old @soaped).has(other) != (other == part))
  }

  if @is_soaped(part) { @soaped.retain(other => other != part) } else { @soaped.push(part) }
}

// Sends the mold all the way down, after which it comes back by itself.
pub fn Bench.plunge(edit self) { @motion = :plunging }

pub fn Bench.hold_at(edit self, height: F64) { @motion = :held(height.clamp(raised, lowered)) }

pub fn Bench.let_go(edit self) {
  if @motion is :held(_) { @motion = :rising }
}

pub fn Bench.advance(edit self, seconds: F64) {
  // A soaped part takes no coat, and any other takes one at most.
  claim every part: Part {
    spec before = (old @mold).coats(part)
    before <= @mold.coats(part) <= before + if (old @soaped).has(part) { 0 } else { 1 }
  }

  claim @soaped == old @soaped

  @height = match @motion {
    :rising => max(@height - dipping_speed * seconds, raised)
    :plunging => min(@height + dipping_speed * seconds, lowered)
    :held(height) => height
  }

  if @motion == :plunging and @height == lowered { @motion = :rising }
  hand = @pose()
  if hand.bulbs.any(bulb => bulb.center.y + bulb.radius > latex_level) {
    @wetness = 1.0
    @coat_what_is_under(hand)
  } else {
    @wetness = max(@wetness - seconds / 2.0, 0.0)
    @wetted.clear()
  }
}

fn Bench.coat_what_is_under(edit self, hand: Pose) {
  for part in mold.parts {
    if top_of(hand, part) < latex_level or @wetted.has(part) { continue }
    @wetted.push(part)
    if not @is_soaped(part) { @mold.coat(part) }
  }
}

fn top_of(hand: Pose, part: Part) -> F64 {
  match part {
    :palm => hand.palm.wrist().y
    :finger(finger) => hand.palm.root(finger).y
  }
}
