import ../samples { hung, thin_at }

fn heard(edit toy: Toy, edit commotion: Commotion, frames: Int) -> List<Noise> {
  var noises = List<Noise>()
  for _ in 0..frames {
    toy.advance(0.05)
    noises.extend(commotion.listen(toy, 0.05))
  }

  noises
}

test "a glove is quiet until something happens, and then each thing is heard once" {
  var toy = hung(thin_at(:ring), 12_000), commotion = Commotion()
  expect heard(edit toy, edit commotion, 20) == []
  toy.squeeze(:palm, seconds: 2.0)
  expect heard(edit toy, edit commotion, 80) == [:bloop]
  toy.set_band(:ring, true)
  expect heard(edit toy, edit commotion, 40) == [:snap]
}

test "a dropped glove slaps, and a slapped duck squeaks" {
  var toy = hung(thin_at(:ring), 12_000), commotion = Commotion()
  toy.perform(:slap)
  expect heard(edit toy, edit commotion, 160).has(:squeak)
  toy = hung(thin_at(:ring), 12_000)
  toy.toggle_cord()
  expect heard(edit toy, edit commotion, 14) == [:slap]
}
