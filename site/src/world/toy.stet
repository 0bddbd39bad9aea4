// A glove in the kitchen. This joins the water's rules to the body's motion, and to the player.
part toy/moves
part toy/tick_proofs, toy/fairness_proofs, toy/evening_out_proofs, toy/spilling_proofs

import ../rules/chamber { Chamber, Push, hardest_push }
import ../rules/glove { Glove }
import ../rules/mold { Finger, Part }
import ../rules/pace
import ./blob { Blob, tick }
import ./body { Body }
import ./duck
import ./faucet { Faucet, Pouring }
import ./forecast { gives_at }
import ./grip { Effort, Grip }
import ./plane { Vec, vec }
import ./pose { Pose }
import ./sticking { Sticking }
import ./stunt { Pull, Stunt }
import ./supports

const peeling_seconds = 1.0

pub type Toy {
  pub readonly glove: Glove,
  pub readonly body: Body = Body(supports.on_mold),
  pub readonly faucet: Faucet = Faucet(),
  pub readonly duck: Blob = duck.at_first,
  pub readonly is_hung: Bool = true,
  // This is how far the glove is off its mold, from 0 to 1.
  pub readonly peeled: F64 = 0.0,
  // This is how far the tongs have closed on each part, which trails the grip so as to look smooth.
  pinches: List<F64> = List.filled(6, 0.0),
  hold: Hold = :free,
  seconds_held: F64 = 0.0,
  sticking: Sticking = Sticking(),
  unspent_time: F64 = 0.0,
}
  claim @pinches.size == 6
  // Whatever is done to the toy, by these methods or by any that are added, its bands stay as they
  // are and seal their fingers, its knot holds, and it's still made of the same rubber.
  claim every method except [set_band] { @glove.keeps_the_bands_of(old @glove) }
  claim every method except [knot, untie] { @glove.keeps_the_knot_of(old @glove) }
  claim every method { @glove.has_the_rubber_of(old @glove) }
  // While it's knotted, nothing changes what a finger is said to give at.
  claim every method {
    if old @glove.is_knotted() {
      every finger: Finger { gives_at(@glove, finger) == gives_at(old @glove, finger) }
    }
  }
  // Water only moves as time passes.
  claim every pub method except [advance, knot, untie, set_band] { @glove == old @glove }

pub fn Toy.new(take glove: Glove) -> Toy {
  claim result.glove == glove

  Toy { glove }
}

pub fn Toy.pose(self) -> Pose {
  var hand = @body.pose(@glove)
  hand.palm.pinch = max(hand.palm.pinch, @pinch(:palm))
  for finger in Finger.all {
    edit bulb = hand.bulbs[Int(finger)]
    bulb.pinch = @pinch(:finger(finger))
    bulb.is_banded = @glove.finger(finger).is_banded
  }

  hand
}

pub fn Toy.knot(edit self) {
  claim @glove.is_retied(old @glove, :knotted(old @glove.water()))

  @faucet.pour(:stopped)
  @glove.knot()
}

pub fn Toy.untie(edit self) {
  claim @glove.is_retied(old @glove, :open)

  @let_go()
  @is_hung = true
  @glove.untie()
}

pub fn Toy.set_band(edit self, finger: Finger, is_on: Bool) {
  claim @glove.is_rebanded(old @glove, finger, is_on)

  @glove.set_band(finger, is_on)

  // The glove is no longer left alone, but a squeeze or a stunt keeps its time.
  if @hold is :free { @seconds_held = 0.0 }
}

pub fn Toy.advance(edit self, seconds: F64) {
  // A panic here would end the loop of frames, and freeze the scene for good.
  claim never panics

  // Water runs only in a step, which is proved to have no favorite finger.
  claim never uses Glove.flow except [Toy.step]

  @unspent_time += seconds
  while @unspent_time >= tick {
    @unspent_time -= tick
    @step()
  }
}

fn Toy.step(edit self) {
  @change_scenery()
  @run_faucet()
  @move_hands()
  @move_water()
  @trail_pinches()
  @sticking.step(@is_hung, @seconds_left_alone())

  // The duck stops with a glove that's stuck fast, or its bumps would pile up in the body.
  if not @sticking.is_fast() { @move_body_and_duck() }
}

fn Toy.change_scenery(edit self) {
  @peeled = min(@peeled + tick / peeling_seconds, 1.0)
  @faucet.swing_round(is_needed: @peeled > 0.7 and not @glove.is_knotted())
}

fn Toy.run_faucet(edit self) { @faucet.run(edit @glove) }

fn Toy.squeeze_and_weight(self, finger: Finger) -> Push {
  push = @squeeze_on(:palm) - @squeeze_on(:finger(finger)) + @body.head(finger)
  push.to_int_clamped(-hardest_push, hardest_push)
}

// The pascals that drive water from the palm toward a finger.
fn Toy.push_on(self, finger: Finger) -> Push {
  push = @squeeze_and_weight(finger)
  if @hold is :evening_out {
    pace.evened(@glove.palm, @glove.finger(finger), push)
  } else if @faucet.pouring == :spilling {
    pace.spilled(@glove.palm, @glove.finger(finger), push)
  } else {
    push
  }
}

fn Toy.move_water(edit self) {
  pushes = Finger.all.map(finger => @push_on(finger))
  @glove.flow(pushes)
}

fn Toy.move_body_and_duck(edit self) {
  claim identical(@glove, old @glove)

  @body.slow_down(@sticking.share_lost())
  @body.cuff.force += @support()
  if @pull() is some(pull) { pull.act_on(edit @body.blob(pull.part)) }
  duck.step(edit @duck, edit @body)
  @body.step(@glove)
}

// The force that holds up the cuff.
fn Toy.support(self) -> Vec {
  if not @glove.is_knotted() { return supports.pull_of_clothespins(@body.cuff, @peeled) }
  if @is_hung { supports.pull_of_cord(@body.cuff) } else { plane.zero }
}
