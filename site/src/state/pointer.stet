// Turns presses and drags on the scene into things done in the workshop.
import ../rules/mold { Part }
import ../world/outline
import ../world/plane { Vec, distance, vec }
import ./workshop

// A press that moves this far has become a drag.
const drag_distance = 12.0

type Gesture =
  | pressing_mold(Part?)
  | moving_mold(offset: F64)
  | pressing_faucet
  | squeezing(Part)
  | carrying(part: Part, offset: Vec)

data Touch { id: Int, start: Vec, gesture: Gesture }

// Only the first pointer that's down counts.
var touch: Touch? = none

// A gesture belongs to its stage, and a key or a second finger can change that in the middle of it.
task cancel_between_stages {
  restart on workshop.stage

  cancel()
}

// A button that's let go in another window is never reported.
task cancel_on_leaving {
  loop {
    await Window.wait_for(["blur"])
    cancel()
  }
}

fn place_of(event: PointerEvent) -> Vec {
  vec(event.x, event.y) * (plane.scene_width / event.width)
}

pub fn press(event: PointerEvent) {
  if @touch is not none or event.button != 0 { return }
  start = place_of(event)
  gesture = gesture_at(start) else return
  @touch = Touch { id: event.id, start, gesture }
  if gesture is :squeezing(part) { workshop.start_squeezing(part) }
}

fn gesture_at(place: Vec) -> Gesture? {
  part = outline.part_at(workshop.hand(), place)
  match workshop.stage {
    :dipping => :pressing_mold(part)
    :filling => :pressing_faucet
    :playing => :squeezing(try part)
  }
}

pub fn move(event: PointerEvent) {
  held = @touch else return
  if held.id != event.id { return }
  place = place_of(event)
  gesture = if distance(held.start, place) < drag_distance { held.gesture } else { as_drag(held) }
  @touch = Touch { ..held, gesture }
  match gesture {
    :moving_mold(offset) => workshop.hold_mold_at(place.y + offset)
    :carrying(part, offset) => workshop.drag(part, place + offset)
    else => {}
  }
}

fn as_drag(held: Touch) -> Gesture {
  match held.gesture {
    :pressing_mold(_) => :moving_mold(workshop.workbench.height - held.start.y)
    :squeezing(part) => :carrying(part, workshop.hand().center(part) - held.start)
    else => held.gesture
  }
}

pub fn release(event: PointerEvent) {
  held = @touch else return
  if held.id != event.id { return }
  if held.gesture is :pressing_mold(some(part)) { workshop.toggle_soap(part) }
  if held.gesture == :pressing_faucet { workshop.toggle_pouring(:filling) }
  cancel()
}

pub fn cancel() {
  @touch = none
  workshop.let_go()
}
