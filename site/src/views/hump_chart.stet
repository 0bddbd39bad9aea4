// The rubber's curve, with a dot for each finger, which shows why a balloon runs away. Dots pile
// up, so each finger's letter runs straight below its dot, in a lane of its own.
import ../rules/mold { Finger }
import ../rules/rubber
import ../state/workshop

const fullest = 21_000

// Fullness is on a log scale, or the climb to the hump would be too narrow to see.
fn x_of(fullness: Int) -> F64 {
  swelling = F64(fullness.clamp(rubber.snug, fullest)) / F64(rubber.snug)
  (10.0 + 380.0 * swelling.ln() / F64(fullest / rubber.snug).ln()).round_to(1)
}

fn y_of(fullness: Int) -> F64 {
  (76.0 - 0.066 * F64(rubber.resistance(min(fullness, fullest)))).round_to(1)
}

fn lane_of(finger: Finger) -> Int { 95 + 18 * Int(finger) }

fn fullness_of(finger: Finger) -> Int { workshop.toy?.glove.finger(finger).fullness() else 0 }

fn curve() -> Text {
  var points = List<Text>()
  for fullness in rubber.snug..=fullest by 100 { points.push("{x_of(fullness)} {y_of(fullness)}") }
  "M {points.join(" L ")}"
}

pub view HumpChart() {
  <figure class="hump">
    <svg
      viewBox="0 0 400 177"
      role="img"
      aria-label="How hard each finger is to inflate, by its size"
    >
      <path class="ground" d="{curve()} V 84 H 10 Z"/>
      <path class="ridge" d={curve()}/>
      <text x={x_of(rubber.hump)} y="60">"hard to start"</text>
      <text x={x_of(rubber.valley) + 15.0} y="40">"easy to swell"</text>
      <path class="finish" d="M {x_of(rubber.hump)} 86 V 176"/>
      for finger in Finger.all {
        (x, y) = (x_of(fullness_of(finger)), y_of(fullness_of(finger)))
        <path class="lane" d="M 10 {lane_of(finger)} H 390"/>
        <path class="stem" d="M {x} {y} V {lane_of(finger)}"/>
        <circle class="dot" cx={x} cy={y} r="3"/>
      }
      // The letters come last, so that no line is drawn over one.
      for finger in Finger.all { <Letter finger={finger}/> }
    </svg>
    <figcaption>"The first finger over the hump takes the others' water."</figcaption>
  </figure>
}

view Letter(finger: Finger) {
  live x = x_of(fullness_of(finger))

  <g class="letter" data-finger={finger.name} transform="translate({@x} {lane_of(finger)})">
    if workshop.is_banded(finger) {
      <rect x="-8" y="-8" width="16" height="16"/>
      <text class="sealed" x={if @x < 200.0 { 32 } else { -32 }} y="4">
        "sealed"
      </text>
    } else {
      <circle r="8.5"/>
    }
    <text y="4.6">{finger.name.first_bytes(1).upper_ascii()}</text>
  </g>
}

expect (x_of(0), y_of(0)) == (10.0, 76.0)
expect (x_of(2200), y_of(2200)) == (108.4, 10.0)
expect (x_of(30_000), y_of(30_000)) == (390.0, 10.0)
