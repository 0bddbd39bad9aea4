// Turns presses and drags on the scene into things done in the workshop.
import ../rules/mold { Part }
import ../world/outline
import ../world/plane { Vec, distance, vec }
import ./workshop

// A press that moves this far has become a drag.
const drag_distance = 12.0

type Gesture = pressing_mold(Part?) | moving_mold(offset: F64) | pressing_faucet

data Touch { id: Int, start: Vec, gesture: Gesture }

// Only the first pointer that's down counts.
var touch: Touch? = none

fn place_of(event: PointerEvent) -> Vec {
  vec(event.x, event.y) * (plane.scene_width / event.width)
}

pub fn press(event: PointerEvent) {
  if @touch is not none or event.button != 0 { return }
  start = place_of(event)
  if gesture_at(start) is some(gesture) { @touch = Touch { id: event.id, start, gesture } }
}

fn gesture_at(place: Vec) -> Gesture? {
  match workshop.stage {
    :dipping => :pressing_mold(outline.part_at(workshop.workbench.figure(), place))
    :filling => :pressing_faucet
    :playing => none
  }
}

pub fn move(event: PointerEvent) {
  held = @touch else return
  if held.id != event.id { return }
  place = place_of(event)
  gesture = if distance(held.start, place) < drag_distance { held.gesture } else { as_drag(held) }
  @touch = Touch { ..held, gesture }
  if gesture is :moving_mold(offset) { workshop.hold_mold_at(place.y + offset) }
}

fn as_drag(held: Touch) -> Gesture {
  match held.gesture {
    :pressing_mold(_) => :moving_mold(workshop.workbench.height - held.start.y)
    else => held.gesture
  }
}

pub fn release(event: PointerEvent) {
  held = @touch else return
  if held.id != event.id { return }
  if held.gesture is :pressing_mold(some(part)) { workshop.toggle_soap(part) }
  if held.gesture == :pressing_faucet { workshop.toggle_pouring(:filling) }
  cancel()
}

pub fn cancel() {
  @touch = none
  workshop.let_go()
}
