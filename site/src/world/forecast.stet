// How hard a squeeze each finger can take. This never looks at the body, or at which part the water
// is in, so a squeeze or a swing doesn't change it.
import ../rules/chamber { brim }
import ../rules/glove { Glove }
import ../rules/mold { Finger }

// With more drops than this the palm stretches, and the fingers hang lower.
const taut = 9000

// These are `Body.head` on a glove that hangs still with no balloon, when it's taut and at the
// brim. They were measured, and the coats change them by 10 pascals at most.
table hanging_heads(finger: Finger) -> (Int, Int) {
  :thumb  => (252, 257)
  :index  => (668, 738)
  :middle => (774, 861)
  :ring   => (714, 797)
  :little => (528, 587)
}

// The pascals that take a finger over the hump, beyond what the water's weight puts on it.
pub fn gives_at(glove: Glove, finger: Finger) -> Int {
  (least, most) = hanging_heads(finger)
  head = least + (most - least) * max(glove.water() - taut, 0) / (brim - taut)
  glove.finger(finger).strength() - head
}

// The same, as it's shown.
pub fn gives_at_text(glove: Glove, finger: Finger) -> Text {
  "{(F64(gives_at(glove, finger)) / 1000.0).to_fixed(1)} kPa"
}
