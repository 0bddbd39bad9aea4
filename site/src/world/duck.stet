// The rubber duck on the counter, which only the glove can set moving.
import ../rules/mold
import ./blob { Blob, collide }
import ./body { Body }
import ./plane { vec }

pub const at_first = Blob { position: vec(450, 429), mass: 130.0, radius: 27.0 }

pub fn is_knocked(duck: Blob) -> Bool { duck.strain_rate.length() > 2.5 }

// The duck pushes back on whatever bumps it, which the body feels in its own next step.
pub fn step(edit duck: Blob, edit body: Body) {
  for part in mold.parts { collide(edit body.blob(part), edit duck) }
  duck.stay_in_kitchen()
  duck.step()
}
