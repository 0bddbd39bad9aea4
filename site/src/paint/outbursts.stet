// The comic-book word for each noise, which pops up, drifts and fades.
import browser
import ../world/commotion { Noise, Outburst, lifetime }
import ../world/plane { Vec, progress, vec }
import ./strokes { Pen, words }

// Each word has its own side, so that two at the same place can both be read.
table offset(noise: Noise) -> Vec {
  :slap   => vec(-70, -30)
  :squeak => vec(10, -85)
  :bloop  => vec(115, -20)
  :snap   => vec(-105, -20)
}

pub fn paint(pen: Pen, outburst: Outburst) {
  drifted = outburst.place + offset(outburst.noise) - vec(0, 25.0 * outburst.age)
  place = drifted.max(vec(70, 30)).min(vec(490, 435))
  size = 27.0 * (1.0 - 0.6 * (-9.0 * outburst.age).exp() * (22.0 * outburst.age).cos())
  word = "{outburst.noise.name}!"
  pen.save()
  pen.translate(place.x, place.y)
  pen.rotate(-0.14)
  pen.global_alpha = progress(outburst.age, lifetime, 0.6 * lifetime)
  words(pen, word, vec(2, 2), size, "#06313a")
  words(pen, word, vec(0, 0), size, "#fff8e0")
  pen.restore()
}
