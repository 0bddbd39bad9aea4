import browser
import ../world/blob { Blob }
import ../world/plane { vec }
import ./skin { white }
import ./strokes { Pen, disk, oval }

const yellow = "#ffd93b"

pub fn paint(pen: Pen, duck: Blob) {
  pen.save()
  pen.translate(duck.position.x, duck.position.y)
  pen.transform(1.0 + duck.strain.x, duck.strain.y, duck.strain.y, 1.0 - duck.strain.x, 0, 0)
  pen.rotate((duck.velocity.x / 1500.0).clamp(-0.8, 0.8))

  // The duck keeps an eye on the glove.
  if duck.position.x < plane.center_line { pen.scale(-1, 1) }
  oval(pen, vec(25, -1), vec(7, 15), yellow, angle: 0.6)
  oval(pen, vec(2, 9), vec(29, 18), yellow)
  oval(pen, vec(7, 9), vec(15, 9), "#f4b81f", angle: -0.25)
  oval(pen, vec(-28, -13), vec(10, 4.5), "#ff7a2e")
  disk(pen, vec(-11, -17), 16.0, yellow)
  oval(pen, vec(-7, -28), vec(5, 2), white(0.6), angle: 0.3)
  alarm = plane.progress(duck.strain.length(), 0.05, 0.15)
  disk(pen, vec(-16, -21), 4.0 + 3.0 * alarm, "white")
  disk(pen, vec(-17, -22), 2.3, "#1d2b30")
  pen.restore()
}
