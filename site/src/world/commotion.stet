// Notices the moments that deserve a noise, and keeps each one while its word is on the screen.
import ../rules/glove { Glove }
import ../rules/mold { Finger }
import ./duck
import ./plane { Vec }
import ./toy { Toy }

pub type Noise = slap | squeak | bloop | snap

pub const lifetime = 0.9

// A part has to hit something at this many millimeters a second to slap it.
const slapping_speed = 550.0

pub data Outburst { noise: Noise, place: Vec, age: F64 = 0.0 }

pub type Commotion { pub readonly outbursts: List<Outburst> = [], last_seen: Glove? = none }

pub fn Commotion.new() -> Commotion { Commotion {} }

// Returns the noises that have just begun. A noise doesn't begin again while it's still showing.
pub fn Commotion.listen(edit self, toy: Toy, seconds: F64) -> List<Noise> {
  for edit outburst in @outbursts { outburst.age += seconds }
  @outbursts.retain(outburst => outburst.age < lifetime)
  var begun = List<Noise>()
  for outburst in knocks(toy) + changes(@last_seen else toy.glove, toy) {
    if @outbursts.any(showing => showing.noise == outburst.noise) { continue }
    @outbursts.push(outburst)
    begun.push(outburst.noise)
  }

  @last_seen = toy.glove
  begun
}

fn knocks(toy: Toy) -> List<Outburst> {
  var found = List<Outburst>()
  for part in mold.parts {
    blob = toy.body.blob(part)
    if blob.impact > slapping_speed { found.push(Outburst { noise: :slap, place: blob.position }) }
  }

  if duck.is_knocked(toy.duck) {
    found.push(Outburst { noise: :squeak, place: toy.duck.position })
  }

  found
}

fn changes(before: Glove, toy: Toy) -> List<Outburst> {
  var found = List<Outburst>()
  for finger in Finger.all {
    (was, now) = (before.finger(finger), toy.glove.finger(finger))
    place = toy.body.blob(:finger(finger)).position
    if now.is_ballooned() and not was.is_ballooned() {
      found.push(Outburst { noise: :bloop, place })
    }

    if now.is_banded != was.is_banded { found.push(Outburst { noise: :snap, place }) }
  }

  found
}
