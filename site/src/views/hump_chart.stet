// The rubber's curve, with a dot for each finger, which shows why a balloon runs away.
import ../rules/mold { Finger }
import ../rules/rubber
import ../state/workshop

const fullest = 21_000

// Fullness is on a log scale, or the climb to the hump would be too narrow to see.
fn x_of(fullness: Int) -> F64 {
  swelling = F64(fullness.clamp(rubber.snug, fullest)) / F64(rubber.snug)
  (10.0 + 380.0 * swelling.ln() / F64(fullest / rubber.snug).ln()).round_to(1)
}

fn y_of(fullness: Int) -> F64 {
  (76.0 - 0.066 * F64(rubber.resistance(min(fullness, fullest)))).round_to(1)
}

fn curve() -> Text {
  var points = List<Text>()
  for fullness in rubber.snug..=fullest by 100 { points.push("{x_of(fullness)} {y_of(fullness)}") }
  "M {points.join(" L ")}"
}

pub view HumpChart() {
  <figure class="hump">
    <svg
      viewBox="0 0 400 86"
      role="img"
      aria-label="How hard each finger is to inflate, by its size"
    >
      <path class="ground" d="{curve()} V 84 H 10 Z"/>
      <path class="ridge" d={curve()}/>
      <text x={x_of(rubber.hump)} y="60">"hard to start"</text>
      <text x={x_of(rubber.valley) + 15.0} y="40">"easy to swell"</text>
      for finger in Finger.all {
        fullness = workshop.toy?.glove.finger(finger).fullness() else 0
        <g
          class="dot"
          data-finger={finger.name}
          transform="translate({x_of(fullness)} {y_of(fullness)})"
        >
          <circle r="8"/>
          <text y="3.5">{finger.name.first_bytes(1).upper_ascii()}</text>
        </g>
      }
    </svg>
    <figcaption>"The first finger over the hump takes the others' water."</figcaption>
  </figure>
}

expect (x_of(0), y_of(0)) == (10.0, 76.0)
expect (x_of(2200), y_of(2200)) == (108.4, 10.0)
expect (x_of(30_000), y_of(30_000)) == (390.0, 10.0)
