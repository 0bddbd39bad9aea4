// Keeps the second half of a double press off whatever the first half brought up. This hears each
// press before any control does.
//
// Three things close the spot that was just pressed: a new screen, a toast and "Stop spilling".
import browser
import ../world/plane { Vec, distance, vec }
import ./screen

const closed_for = 500ms

// A finger doesn't come down twice on the very same pixel.
const spot_pixels = 20.0

// Spots are in the window, since the page may scroll or change under them. The last one is none if
// a key has pressed something since.
var last_spot: Vec? = none
var closed_spot: Vec? = none

// A press that's ignored stays so until it's over, however long it's held.
var is_ignoring = false

task close_between_screens {
  restart on screen.current

  close_spot()
}

// A toast that's dismissed may have had a button under it.
pub fn close_after_toast() { close_spot() }

// That button stays put, but it turns into "Spill some out", and would then spill it all.
pub fn close_after_stop_spilling() { close_spot() }

// Makes the spot that was just pressed take no other press for a moment.
fn close_spot() {
  if @last_spot is some(spot) { keep_closed(spot) }
}

action keep_closed(spot: Vec) {
  restart if running

  @closed_spot = spot
  await sleep(closed_for)
  @closed_spot = none
}

pub fn watch() {
  window.on_pointerdown(event => begin(event), capture: true)
  window.on_mousedown(event => drop_if_ignored(event), capture: true)
  window.on_click(event => finish(event), capture: true)
}

fn begin(event: MouseEvent) {
  spot = vec(event.client_x, event.client_y)
  @last_spot = spot
  @is_ignoring = @closed_spot is some(closed) and distance(spot, closed) <= spot_pixels
  if @is_ignoring { event.stop_immediate_propagation() }
}

fn finish(event: MouseEvent) {
  is_by_key = event.detail == 0
  if is_by_key { @last_spot = none } else { drop_if_ignored(event) }
}

// Without its default, a press doesn't move the focus, select a word or send a form.
fn drop_if_ignored(event: MouseEvent) {
  if not @is_ignoring { return }
  event.stop_immediate_propagation()
  event.prevent_default()
}
