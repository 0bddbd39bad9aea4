// The hand-shaped mold, and the coats of rubber that dipping leaves on it.
import ./rubber { Microns, Millimeters }

pub table Finger | label: Str      | width: Millimeters | length: Millimeters {
  thumb          | "thumb"         | 24                 | 54
  index          | "index finger"  | 21                 | 70
  middle         | "middle finger" | 22                 | 76
  ring           | "ring finger"   | 20                 | 70
  little         | "little finger" | 18                 | 58
}

pub type Part = palm | finger(Finger)

pub const parts: List<Part> = [Part.palm] + Finger.all.map(finger => Part.finger(finger))

pub const palm_width = 80
pub const palm_length = 66

pub fn Part.label(self) -> Str {
  match self {
    :palm => "palm"
    :finger(finger) => finger.label
  }
}

pub fn Part.width(self) -> Millimeters {
  match self {
    :palm => palm_width
    :finger(finger) => finger.width
  }
}

// The part's place in `parts`.
pub fn Part.number(self) -> Int {
  match self {
    :palm => 0
    :finger(finger) => Int(finger) + 1
  }
}

pub const max_coats = 5

pub type Coats = Int where 0 <= it <= max_coats

// Latex clings to the bare mold better than to itself, so the first coat is the thickest.
pub fn thickness(coats: Coats) -> Microns {
  require coats > 0

  70 + 30 * coats
}

// Coats and width do count. One more coat makes any finger harder to balloon, and of two fingers
// with the same coats, the wider is easier.
pub proof fn coats_and_width_count(finger: Finger, other: Finger, coats: Coats) {
  require coats > 0

  spec strength = rubber.strength(thickness(coats), finger.width)
  claim if coats < max_coats {
    strength < rubber.strength(thickness(coats + 1), finger.width)
  }

  claim if finger.width > other.width { strength < rubber.strength(thickness(coats), other.width) }
}

pub type Mold { layers: List<Coats> = [0, 0, 0, 0, 0, 0] }
  claim @layers.size == 6

pub fn Mold.new() -> Mold { Mold {} }

pub fn Mold.coats(self, part: Part) -> Coats { @layers[part.number()] }

// Adds one coat to a part. Past the most that it can carry, the latex runs off.
pub fn Mold.coat(edit self, part: Part) {
  claim @coats(part) == min(old @coats(part) + 1, max_coats)
  claim every other: Part { other == part or @coats(other) == (old self).coats(other) }

  @layers[part.number()] = min(@coats(part) + 1, max_coats)
}

// A glove with a bare patch would hold no water.
pub fn Mold.is_covered(self) -> Bool {
  claim result == every part: Part { @coats(part) > 0 }

  prove every i in 0..6 { @coats(parts[i]) == @layers[i] }
  @layers.all(coats => coats > 0)
}

test "the mold is covered only when its last part has a coat" {
  var mold = Mold()
  for part in parts {
    expect not mold.is_covered()
    mold.coat(part)
  }

  expect mold.is_covered()
}

expect parts.map(part => part.number()) == [0, 1, 2, 3, 4, 5]
expect thickness(1) == 100 and thickness(5) == 220
