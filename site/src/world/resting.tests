// A glove that's dropped and left alone.
import ../rules/mold { Finger, Part }
import ../samples { dipped, hung }
import ./plane { distance }
import ./toy { Toy }

fn squeezed(coats: [Int], drops: Int) -> Toy {
  var toy = hung(dipped(coats), drops)
  toy.squeeze(:palm, seconds: 3.0)
  toy.advance(6.0)
  toy
}

// Waits for half a minute, and then watches for ten seconds.
fn expect_to_lie_still(edit toy: Toy) {
  toy.advance(30.0)
  first = copy toy
  for _ in 0..200 {
    toy.advance(0.05)
    for part in mold.parts {
      expect distance(toy.figure().center(part), first.figure().center(part)) <= 0.5
      expect (toy.glove.chamber(part).water - first.glove.chamber(part).water).abs() <= 1
    }
  }
}

test "a full glove with a thin middle finger doesn't go on wagging its thumb" {
  var toy = squeezed(each([3, 3, 3, 1, 3, 3], [3, 4, 2, 1, 3, 4]), 16_000)
  toy.toggle_cord()
  expect_to_lie_still(edit toy)
  expect mold.parts.sum(part => toy.glove.chamber(part).water) == 16_000
}
