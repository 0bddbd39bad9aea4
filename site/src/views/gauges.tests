// What the "Gives at" column says, beside what the glove then does.
import ../rules/mold { Finger, Part }
import ../samples { Coating, Plump, counts, dipped, hung, press_squeeze }
import ../world/toy { Toy }

type Filling = Int where 1000 <= it <= 16_000

fn column(toy: Toy) -> List<Text> { gauges_of(toy.glove).map(row => row.gives_at) }

// A part's figure in pascals, or none if it shows a word.
fn shown(toy: Toy, part: Part) -> Int? {
  kilopascals = try column(toy)[part.number()].strip_suffix(" kPa")
  100 * try kilopascals.replace(".", "").to_int()
}

fn expect_the_lowest_to_go(take toy: Toy) {
  lowest = mold.parts.filter_map(part => shown(toy, part)).min() else panic("there's no figure")
  favorites = Finger.all.filter(
    finger => shown(toy, :finger(finger)) is some(figure) and figure <= lowest + 100
  )

  press_squeeze(edit toy, seconds: 3.0)
  balloons = toy.glove.balloons()
  expect not balloons.is_empty() and balloons.all(finger => favorites.has(finger))
}

test "on any glove with enough water, only fingers within 0.1 kPa of the lowest figure balloon" (
  coats: Coating,
  drops: Plump,
) {
  set_time_limit(120s)
  empty = dipped(counts(coats))
  toy = hung(empty, drops)
  expect_the_lowest_to_go(if toy.glove.has_enough_water() { toy } else { hung(empty, 14_000) })
}

test "a finger's figure is what its rubber bears, less the weight on it as it really hangs" (
  coats: Coating,
  drops: Filling,
) {
  set_time_limit(120s)
  var toy = hung(dipped(counts(coats)), drops)
  toy.advance(3.0)
  for finger in Finger.all {
    margin = F64(toy.glove.finger(finger).strength()) - toy.body.head(finger)

    // Rounding to 0.1 kPa accounts for 50 pascals.
    expect F64(shown(toy, :finger(finger)) else panic("there's no figure")).is_near(margin, 70.0)
  }
}

test "one thin finger has the lowest figure, and balloons" {
  var toy = hung(dipped([3, 3, 3, 3, 1, 3]), 14_000)
  expect column(toy) == ["never", "3.7 kPa", "3.9 kPa", "3.5 kPa", "2.2 kPa", "4.8 kPa"]
  press_squeeze(edit toy, seconds: 3.0)
  expect toy.glove.balloons() == [:ring]
}
