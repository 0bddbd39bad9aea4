// Turns presses and drags on the scene into things done in the workshop.
import ../paint/bands
import ../rules/mold { Finger, Part }
import ../world/outline
import ../world/plane { Vec, distance, vec }
import ./referee
import ./screen
import ./workshop

// A press that moves this far has become a drag.
const drag_distance = 12.0

type Gesture =
  | pressing_mold(Part?)
  | moving_mold(offset: F64)
  | pressing_faucet
  | squeezing(Part)
  | carrying(part: Part, offset: Vec)
  | pressing_band(Finger?)
  | carrying_band
  // A press that wanders off calls no finger.
  | calling(Finger?)

data Touch { id: Int, start: Vec, place: Vec, gesture: Gesture }

// Only the first pointer that's down counts.
var touch: Touch? = none

spec fn is_stray(event: PointerEvent, first: Touch?) -> Bool {
  first is some(held) and held.id != event.id
}

pub live carried_band: Vec? = if @touch?.gesture == :carrying_band { @touch?.place } else { none }

// A gesture belongs to what's on the canvas, and a key or a second finger can change that in the
// middle of it.
task cancel_between_screens {
  restart on screen.on_canvas

  cancel()
}

// A button that's let go in another window is never reported.
task cancel_on_leaving {
  loop {
    await Window.wait_for(["blur"])
    cancel()
  }
}

fn place_of(event: PointerEvent) -> Vec {
  vec(event.x, event.y) * (plane.scene_width / event.width)
}

pub fn press(event: PointerEvent) {
  claim if is_stray(event, old @touch) { identical(@touch, old @touch) }

  // A press takes off no band but the one that it lands on.
  claim before workshop.set_band(finger, is_on) {
    not is_on and any outline.band_at(_, _) returned found { found == finger }
  }

  if @touch is not none or event.button != 0 { return }
  start = place_of(event)
  gesture = gesture_at(start) else return
  @touch = Touch { id: event.id, start, place: start, gesture }
  if gesture is :squeezing(part) { workshop.start_squeezing(part) }
  if gesture is :pressing_band(some(finger)) { workshop.set_band(finger, false) }
}

fn gesture_at(place: Vec) -> Gesture? {
  hand = workshop.hand()
  part = outline.part_at(hand, place)
  if referee.game is some(game) and game.trial.answer() is none {
    :finger(finger) = try part else return none
    return if outline.band_at(hand, place) is none { :calling(finger) } else { none }
  }

  match workshop.stage {
    :dipping => :pressing_mold(part)
    :filling => :pressing_faucet
    :playing if outline.band_at(hand, place) is some(finger) => :pressing_band(finger)
    :playing if part is none and distance(place, bands.peg) < 55.0 => :pressing_band(none)
    :playing => :squeezing(try part)
  }
}

pub fn move(event: PointerEvent) {
  claim if is_stray(event, old @touch) { identical(@touch, old @touch) }

  held = @touch else return
  if held.id != event.id { return }
  place = place_of(event)
  gesture = if distance(held.start, place) < drag_distance { held.gesture } else { as_drag(held) }
  @touch = Touch { ..held, place, gesture }
  match gesture {
    :moving_mold(offset) => workshop.hold_mold_at(place.y + offset)
    :carrying(part, offset) => workshop.drag(part, place + offset)
    else => {}
  }
}

fn as_drag(held: Touch) -> Gesture {
  match held.gesture {
    :pressing_mold(_) => :moving_mold(workshop.workbench.height - held.start.y)
    :squeezing(part) => :carrying(part, workshop.hand().center(part) - held.start)
    :pressing_band(_) => :carrying_band
    :calling(_) => :calling(none)
    else => held.gesture
  }
}

pub fn release(event: PointerEvent) {
  claim if is_stray(event, old @touch) { identical(@touch, old @touch) }

  // Letting go puts on only a band that was being carried, on the finger that it's over.
  claim before workshop.set_band(finger, is_on) {
    is_on
      and old @touch?.gesture == :carrying_band
      and any outline.part_at(_, _) returned found { found == :finger(finger) }
  }

  // It calls only the finger that was pressed.
  claim before referee.call(finger) { old @touch?.gesture == :calling(finger) }

  held = @touch else return
  if held.id != event.id { return }
  target = outline.part_at(workshop.hand(), held.place)
  match held.gesture {
    :pressing_mold(some(part)) => workshop.toggle_soap(part)
    :pressing_faucet => workshop.toggle_pouring(:filling)
    :carrying_band if target is some(:finger(finger)) => workshop.set_band(finger, true)
    :calling(some(finger)) => referee.call(finger)
    else => {}
  }

  cancel()
}

pub fn interrupt(event: PointerEvent) {
  claim if is_stray(event, old @touch) { identical(@touch, old @touch) }

  if @touch?.id == event.id { cancel() }
}

// Takes the glove from a pointer that's still down, so that moving or lifting it does nothing more.
pub fn give_up_the_glove() {
  if @touch?.gesture is some(:squeezing(_) | :carrying(_, _)) { cancel() }
}

fn cancel() {
  held = @touch else return
  @touch = none

  // Handling a band mustn't end a squeeze that a button began.
  if held.gesture is :moving_mold(_) | :squeezing(_) | :carrying(_, _) { workshop.let_go() }
}
