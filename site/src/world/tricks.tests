import ../rules/chamber { brim }
import ../rules/mold { Finger }
import ../samples { Coating, Plump, counts, dipped, hung, press_squeeze, thin_at }
import ./plane { vec }

fn shown(toy: Toy) -> List<Trick> { Trick.all.filter(trick => trick.is_shown_by(toy)) }

test "a balloon counts as left only once it has stayed up by itself" {
  var toy = hung(thin_at(:ring), 12_000)
  expect shown(toy) == []
  press_squeeze(edit toy, seconds: 4.0)
  expect shown(toy) == []
  toy.advance(1.0)
  expect shown(toy) == [:leave]
  toy.set_band(:ring, true)
  expect shown(toy) == [:seal]
}

test "taking the band off a balloon doesn't count as leaving one" {
  var toy = hung(thin_at(:ring), 12_000)
  press_squeeze(edit toy, seconds: 3.0)
  toy.set_band(:ring, true)
  toy.advance(3.0)
  toy.set_band(:ring, false)
  toy.advance(0.1)
  expect shown(toy) == []
  toy.advance(1.5)
  expect shown(toy) == [:leave]
}

type Move = wait | band(Finger) | squeeze | drag | wave

test "a balloon is never counted as left while a hand or its band has lately held it up" (
  moves: [Move; 8],
) {
  set_time_limit(120s)
  var toy = hung(thin_at(:ring), 12_000)
  press_squeeze(edit toy, seconds: 5.0)

  // Each move takes one second. These count the whole seconds that have passed without help.
  var without_hands = 2, without_band = 2
  for move in moves {
    match move {
      :wait => {}
      :band(finger) => toy.set_band(finger, not toy.glove.finger(finger).is_banded)
      :squeeze => toy.squeeze(:palm)
      :drag => toy.drag(:palm, vec(250, 200))
      :wave => toy.perform(:wave)
    }

    toy.advance(1.0)
    is_handled = move is :squeeze | :drag | :wave
    if is_handled { toy.let_go() }
    without_hands = if is_handled { 0 } else { without_hands + 1 }
    without_band = if toy.glove.finger(:ring).is_banded { 0 } else { without_band + 1 }
    if toy.glove.balloons() == [:ring] and min(without_hands, without_band) < 2 {
      expect not shown(toy).has(:leave)
    }
  }
}

test "someone quick can balloon three fingers of a one-coat glove" {
  var toy = hung(dipped([1, 1, 1, 1, 1, 1]), 16_000)
  toy.squeeze(:palm)
  for _ in 0..600 {
    toy.advance(0.02)
    for finger in toy.glove.balloons() {
      if toy.glove.finger(finger).is_banded { continue }
      toy.advance(0.2)
      toy.set_band(finger, true)
    }
  }

  expect shown(toy) == [:seal, :pair, :trio]
}

// From here on, a player does just what a hint says, and takes half a second to react.

// Time is counted in hundredths of a second.
const moment = 0.01
const half_a_second = 50

const trio_coats = [2, 2, 1, 2, 2, 1]

// Someone with one pointer has to let go to fetch a band, and a button's squeeze runs out.
type Style = holding | letting_go | by_button

fn is_done_within(edit toy: Toy, trick: Trick, moments: Int) -> Bool {
  for _ in 0..moments {
    toy.advance(moment)
    if trick.is_shown_by(toy) { return true }
  }

  false
}

fn start_squeezing(edit toy: Toy, style: Style) {
  toy.squeeze(:palm, seconds: if style == :by_button { 3.0 } else { none })
}

fn squeeze_and_let_go(take toy: Toy, trick: Trick, style: Style) -> Bool {
  start_squeezing(edit toy, style)
  for _ in 0..600 {
    if toy.glove.balloons().is_empty() { toy.advance(moment) }
  }

  toy.advance(0.5)
  if style != :by_button { toy.let_go() }
  is_done_within(edit toy, trick, 500)
}

// Keeps squeezing the palm, and bands each finger a while after it balloons.
fn squeeze_and_band(take toy: Toy, trick: Trick, style: Style, delay: Int = half_a_second) -> Bool {
  var swollen_for = [0; 5]
  start_squeezing(edit toy, style)
  for _ in 0..2000 {
    if is_done_within(edit toy, trick, 1) { return true }
    for i, finger in Finger.all {
      if swollen_for[i] == delay / 2 and style == :letting_go { toy.let_go() }
      if swollen_for[i] == delay { toy.set_band(finger, true) }
      if swollen_for[i] > 0 or toy.glove.finger(finger).is_ballooned() { swollen_for[i] += 1 }
    }

    if toy.seconds_left_alone() > 0.5 { start_squeezing(edit toy, style) }
  }

  false
}

fn swing_at_the_duck(take toy: Toy) -> Bool {
  (aside, duck) = (vec(110, 150), toy.duck.position)
  toy.drag(:palm, aside)
  toy.advance(0.5)
  for step in 1..=100 {
    toy.drag(:palm, aside.mix(duck, plane.progress(F64(step), 0.0, 20.0)))
    if is_done_within(edit toy, :duck, 1) { return true }
  }

  false
}

fn with_bands(take toy: Toy, fingers: [Finger]) -> Toy {
  for finger in fingers { toy.set_band(finger, true) }
  toy
}

// The player keeps these coats and drops unless the hint asks for others. This goes by the hint's
// very words, so that nobody can add or reword one without trying it.
fn follow_hint(trick: Trick, coats: [Int], drops: Int, style: Style) -> Bool {
  toy = hung(dipped(coats), drops)
  match trick.hint {
    "Squeeze the palm until a finger swells, and let go." => squeeze_and_let_go(toy, trick, style)
    "Put a band on a finger while it's swollen." => squeeze_and_band(toy, trick, style)
    "Pull the glove aside and swing it down hard." => swing_at_the_duck(toy)
    "Narrow is strong. Soap it on the mold, or band the rest." => {
      soaped = hung(dipped(List.filled(5, max(coats[0], 2)) + [1]), drops)
      banded = with_bands(toy, [:thumb, :index, :middle, :ring])
      squeeze_and_let_go(soaped, trick, style) and squeeze_and_let_go(banded, trick, style)
    }
    "Fill a glove of up to four coats to the brim, band a finger as it swells, and keep squeezing." => {
      squeeze_and_band(hung(dipped(coats.map(count => min(count, 4))), brim), trick, style)
    }
    "On a new glove, dip once, soap the index and little fingers, and dip again. Fill to the brim, keep squeezing the palm, and band each finger as it swells." => {
      squeeze_and_band(hung(dipped(trio_coats), brim), trick, style)
    }
    else => panic("nobody has tried this hint")
  }
}

test "on any glove with enough water, each trick's hint works with half a second to react" (
  trick: Trick,
  coats: Coating,
  drops: Plump,
  style: Style,
) {
  set_time_limit(120s)
  var filled = dipped(counts(coats))
  filled.pour_in(drops)
  enough = if filled.has_enough_water() { Int(drops) } else { 14_000 }
  expect follow_hint(trick, counts(coats), enough, style)
}

test "two at once does need the water and the coats that its hint asks for" {
  (coats, drops) = each(([2, 2, 2, 2, 2, 2], 10_000), ([1, 5, 5, 5, 5, 5], brim))
  expect not squeeze_and_band(hung(dipped(coats), drops), :pair, :holding)
  expect follow_hint(:pair, coats, drops, each(Style.all))
}

test "the hint for three at once works with about half a second for each band, or up to a second" {
  set_time_limit(120s)
  toy = hung(dipped(trio_coats), brim)
  expect squeeze_and_band(toy, :trio, each(Style.all), delay: 5 * each(9..=20))
}
