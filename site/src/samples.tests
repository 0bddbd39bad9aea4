import ./rules/glove { Glove }
import ./rules/mold { Finger, Mold }
import ./world/blob { tick }
import ./world/toy { Toy }

// An empty glove with these coats, for the palm and then each finger from the thumb.
pub fn dipped(coats: [Int]) -> Glove {
  var form = Mold()
  for i, part in mold.parts {
    for _ in 0..coats[i] { form.coat(part) }
  }

  glove.peel(form) else panic("a part is bare")
}

// An empty glove with one coat on this finger and the palm, and three on the other fingers.
pub fn thin_at(thin: Finger) -> Glove {
  dipped([1] + Finger.all.map(finger => if finger == thin { 1 } else { 3 }))
}

// The glove once it has been filled, knotted and left to settle on its cord.
pub fn hung(take empty: Glove, drops: Int) -> Toy {
  var toy = Toy(empty)
  toy.pour(:filling)
  while toy.glove.water() < drops { toy.advance(tick) }
  toy.knot()
  toy.advance(3.0)
  toy
}
