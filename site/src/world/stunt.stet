// Moves that a button makes the glove do. Each drags it along a path, as a player could.
import ../rules/mold { Part }
import ./blob { Blob }
import ./plane { Vec, center_line, limit, progress, vec }

pub data Pull { part: Part, to: Vec }

pub fn Pull.act_on(self, edit held: Blob) {
  // A fingertip is held more gently, or it would stretch across the kitchen.
  stiffness = if @part == :palm { 260_000.0 } else { 100_000.0 }
  spring = limit(@to - held.position, 90.0) * stiffness
  held.force += spring - held.velocity * (300.0 * held.mass.sqrt())
}

pub table Stunt | seconds: F64 {
  wave          | 2.6
  slap          | 0.9
}

pub fn Stunt.pull(self, time: F64, duck: Vec) -> Pull {
  match self {
    :wave => Pull { part: :palm, to: vec(center_line + 70.0 * (time * 11.0).sin(), 215) }
    :slap => Pull { part: :palm, to: slap_path(time, duck) }
  }
}

// A slap winds up on the side away from the duck, and then comes down on it.
fn slap_path(time: F64, duck: Vec) -> Vec {
  away = if duck.x > center_line { -1.0 } else { 1.0 }
  wound_up = vec(center_line + away * 170.0 * progress(time, 0.0, 0.4), 150)
  wound_up.mix(duck + vec(away * 25.0, -40), progress(time, 0.55, 0.75))
}
