// Gloves for the tests that need no page.
import ./rules/glove { Glove }
import ./rules/mold { Finger, Mold }
import ./world/blob { tick }
import ./world/toy { Toy }

// These are for generated tests. A `Coating` lists the palm, and then each finger from the thumb.
pub type CoatCount = Int where 1 <= it <= 5
pub type Coating = [CoatCount; 6]
pub type AnyDrops = Int where 0 <= it <= 16_000
pub type Plump = Int where 10_000 <= it <= 16_000

pub fn counts(coats: Coating) -> List<Int> { coats.map(count => Int(count)) }

// An empty glove with these coats, for the palm and then each finger from the thumb.
pub fn dipped(coats: [Int]) -> Glove {
  var form = Mold()
  for i, part in mold.parts {
    for _ in 0..coats[i] { form.coat(part) }
  }

  glove.peel(form) else panic("a part is bare")
}

// An empty glove with one coat on this finger and the palm, and three on the other fingers.
pub fn thin_at(thin: Finger) -> Glove {
  dipped([1] + Finger.all.map(finger => if finger == thin { 1 } else { 3 }))
}

// The glove once it has been filled, knotted and left to settle on its cord.
pub fn hung(take empty: Glove, drops: Int) -> Toy {
  var toy = Toy(empty)
  toy.pour(:filling)
  while toy.glove.water() < drops { toy.advance(tick) }
  toy.knot()
  toy.advance(3.0)
  toy
}

// Presses the Squeeze button, whose tongs hold on for three seconds, and lets this much time pass.
pub fn press_squeeze(edit toy: Toy, seconds: F64) {
  toy.squeeze(:palm, seconds: 3.0)
  toy.advance(seconds)
}

// A hanging glove, this many seconds after the Squeeze button was pressed.
pub fn squeezed(coats: [Int], drops: Int, seconds: F64) -> Toy {
  var toy = hung(dipped(coats), drops)
  expect toy.glove.balloons() == []
  press_squeeze(edit toy, seconds)
  toy
}
