// How hard stretched rubber pushes back. Pressures are in pascals.

pub type Microns = Int where 1 <= it <= 1000
pub type Millimeters = Int where 8 <= it <= 200

// A fullness is in thousandths of what a part holds without stretching.
pub const snug = 1000
pub const hump = 2200
pub const ballooned = 3500
pub const valley = 8000

// The rubber's resistance, in thousandths of what it is at the hump. It climbs to the hump, and
// then falls as the wall thins, until the rubber runs out of stretch and stiffens again.
pub fn resistance(fullness: Int) -> Int {
  claim result >= 0
  claim if fullness <= snug { result == 0 }
  claim if fullness == hump { result == 1000 }

  if fullness <= snug { return 0 }
  if fullness <= 1500 { return along(fullness, (snug, 0), (1500, 650)) }
  if fullness <= 1850 { return along(fullness, (1500, 650), (1850, 920)) }
  if fullness <= hump { return along(fullness, (1850, 920), (hump, 1000)) }
  if fullness <= ballooned { return along(fullness, (hump, 1000), (ballooned, 560)) }
  if fullness <= 5000 { return along(fullness, (ballooned, 560), (5000, 260)) }
  if fullness <= valley { return along(fullness, (5000, 260), (valley, 130)) }
  if fullness <= 15000 { return along(fullness, (valley, 130), (15000, 220)) }
  along(fullness, (15000, 220), (21000, 1000))
}

// The height at x of the straight line through two points.
fn along(x: Int, from: (Int, Int), to: (Int, Int)) -> Int {
  from.1 + (x - from.0) * (to.1 - from.1) / (to.0 - from.0)
}

// The pressure that takes a tube over the hump. As in Laplace's law, it goes by the thickness of
// the wall over the width of the tube.
pub fn strength(thickness: Microns, width: Millimeters) -> Int {
  claim result > 0

  600 * thickness / width
}

pub fn pressure(thickness: Microns, width: Millimeters, fullness: Int) -> Int {
  strength(thickness, width) * resistance(fullness) / 1000
}

pub proof fn is_easier_once_it_bulges(
  thickness: Microns,
  width: Millimeters,
  less: Int,
  more: Int,
) {
  require less <= more

  spec before = pressure(thickness, width, less)
  spec after = pressure(thickness, width, more)
  claim if more <= hump { before <= after }
  claim if hump <= less and more <= valley { before >= after }
  claim if valley <= less { before <= after }
  claim 5 * pressure(thickness, width, valley) < pressure(thickness, width, hump)
  claim pressure(thickness, width, hump) == strength(thickness, width)

  // Once it has run out of stretch, it's at least as hard to inflate as it was at the hump.
  claim if more >= 21_000 { after >= strength(thickness, width) }
}

pub proof fn thin_and_wide_gives_way(
  thin: Microns,
  thick: Microns,
  wide: Millimeters,
  narrow: Millimeters,
  fullness: Int,
) {
  require thin <= thick and wide >= narrow
  claim pressure(thin, wide, fullness) <= pressure(thick, narrow, fullness)
}

expect pressure(100, 24, 900) == 0
expect pressure(100, 24, 1250) == 812
expect pressure(100, 24, hump) == 2500
expect pressure(100, 24, valley) == 325
expect pressure(200, 24, hump) == 5000
expect pressure(100, 12, hump) == 5000
expect pressure(100, 24, 27000) == 4450
