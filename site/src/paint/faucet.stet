// The faucet, and the water that runs from it.
import browser
import ../world/plane { Vec, center_line, counter_top, vec }
import ../world/toy { Toy }
import ./kitchen
import ./skin { white }
import ./strokes { Pen, box, curve, disk, oval, scatter }

const blue = "rgb(125 215 250 / 0.88)"
const spout = vec(center_line, 88)

const pipe: List<Vec> = [
  vec(84, counter_top),
  vec(84, 190),
  vec(84, 26),
  vec(center_line, 26),
  spout,
]

pub fn paint(pen: Pen, toy: Toy) {
  pen.save()
  pen.translate(-320.0 * (1.0 - toy.faucet.swing).powi(2), 0)
  curve(pen, pipe.map(point => point + vec(13, 10)), 22.0, kitchen.shade)
  paint_steel(pen, pipe, 22.0)
  box(pen, spout + vec(-15, -4), vec(30, 17), "#7d949c", rounding: 4.0)
  box(pen, spout + vec(-9, -2), vec(5, 13), white(0.7), rounding: 2.0)
  lever_end = if toy.faucet.pouring == :filling { vec(138, 338) } else { vec(156, 390) }
  paint_steel(pen, [vec(90, 396), lever_end], 11.0)
  disk(pen, lever_end, 11.0, "#2ea6dd")
  disk(pen, lever_end + vec(-3, -4), 3.0, white(0.7))
  paint_steel(pen, [vec(84, 392), vec(84, counter_top)], 40.0)
  pen.restore()
}

pub fn paint_steel(pen: Pen, points: [Vec], width: F64) {
  curve(pen, points, width, "#6f8790")
  curve(pen, points.map(point => point - vec(0.08, 0.08) * width), width * 0.7, "#b9cbd1")
  curve(pen, points.map(point => point - vec(0.17, 0.17) * width), width * 0.2, "#f6fbfc")
}

pub fn paint_stream(pen: Pen, toy: Toy, time: F64) {
  if toy.faucet.swing < 1.0 { return }
  cuff = toy.body.cuff.position
  match toy.faucet.pouring {
    :filling => paint_jet(pen, cuff, time)
    :spilling => paint_spill(pen, cuff, time)
    :stopped => {}
  }
}

fn paint_jet(pen: Pen, cuff: Vec, time: F64) {
  curve(pen, [spout, cuff], 15.0 + (time * 40.0).sin(), blue)
  for i in 1..=8 {
    along = (time * 3.0 + scatter(i)).floor_mod(1.0)
    oval(pen, spout.mix(cuff, along) + vec(F64(i) * 1.2 - 5.4, 0), vec(0.8, 7), white(0.8))
  }
}

fn paint_spill(pen: Pen, cuff: Vec, time: F64) {
  for i in 1..=50 {
    age = (time * 1.3 + scatter(i)).floor_mod(1.0)
    side = if i % 2 == 0 { 1.0 } else { -1.0 }
    flight = vec(side * (20.0 + age * (90.0 + 60.0 * scatter(i + 50))), age * (480.0 * age - 150.0))
    oval(pen, cuff + flight, vec(2.5, 3.5), blue)
  }
}
