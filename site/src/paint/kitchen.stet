// The wall, the counter and the things that stand on it.
import browser
import ../world/plane { counter_top, scene_height, scene_width, vec, zero }
import ./strokes { Pen, box, curve, disk, scatter }

pub const shade = "rgb(3 38 44 / 0.22)"

pub fn paint_wall(pen: Pen) {
  box(pen, zero, vec(scene_width, scene_height), "#0f4d55")
  for row in 0..13 {
    for column in 0..9 {
      corner = vec(F64(column * 70 - row % 2 * 35), F64(row * 35))
      lightness = 29.0 + 3.5 * scatter(row * 9 + column)
      box(pen, corner + vec(1, 1), vec(68, 33), "hsl(184 56% {lightness}%)", rounding: 3.0)
      box(pen, corner + vec(5, 3), vec(60, 1.5), "rgb(255 255 255 / 0.07)")
    }
  }

  lamplight = pen.create_radial_gradient(250, 190, 20, 280, 230, 400)
  lamplight.add_color_stop(0, "rgb(200 255 235 / 0.24)")
  lamplight.add_color_stop(0.55, "rgb(60 150 150 / 0)")
  lamplight.add_color_stop(1, "rgb(0 25 35 / 0.45)")
  pen.fill_style = lamplight
  pen.fill_rect(0, 0, scene_width, scene_height)
  paint_shelf(pen)
}

fn paint_shelf(pen: Pen) {
  box(pen, vec(445, 120), vec(125, 12), shade, rounding: 4.0)
  for x in [548.0, 530.0] {
    disk(pen, vec(x + 2.0, 80), 37.0, shade)
    disk(pen, vec(x, 79), 36.0, "#cfe0da")
    disk(pen, vec(x, 79), 31.0, "#4f86ad")
    disk(pen, vec(x, 79), 29.0, "#cfe0da")
    disk(pen, vec(x, 79), 20.0, "#bed3cd")
  }

  // This is the bottle of dish soap.
  box(pen, vec(463, 42), vec(6, 12), "#cfe0da", rounding: 2.0)
  box(pen, vec(459, 50), vec(14, 12), "#cfe0da", rounding: 2.0)
  box(pen, vec(451, 59), vec(30, 57), "#54b565", rounding: 9.0)
  box(pen, vec(456, 78), vec(20, 24), "#dcebd0", rounding: 10.0)
  box(pen, vec(438, 114), vec(130, 9), "#b9844f", rounding: 3.0)
}

pub fn paint_counter(pen: Pen) {
  box(pen, vec(0, counter_top), vec(scene_width, scene_height - counter_top), "#c98f55")
  box(pen, vec(0, counter_top), vec(scene_width, 7), "#e8b97f")
  for grain in 0..14 {
    start = vec(scatter(grain) * scene_width - 50.0, counter_top + 13.0 + F64(grain) * 2.2)
    curve(pen, [start, start + vec(60, -2), start + vec(140, 0)], 1.0, "rgb(110 60 20 / 0.16)")
  }
}
