// A lump of water in rubber: a point with a mass, which also wobbles out of round.
// Masses are in grams, and times in seconds.
import ./plane { Vec, counter_top, limit, scene_width, vec, zero }

// The whole simulation moves in steps of this length, whatever the screen's frame rate is.
pub const tick = 1.0 / 600.0

// This is a third of real gravity, which leaves time to watch the wobble.
pub const gravity = vec(0, 3200)

pub data Blob {
  position: Vec,
  mass: F64,
  radius: F64,
  velocity: Vec = zero,
  force: Vec = zero,
  // A strain's length is how far the blob is stretched, and its angle is twice that of the stretch.
  strain: Vec = zero,
  strain_rate: Vec = zero,
  stress: Vec = zero,
  // This is the speed at which it last hit a wall or the counter, which fades in a few frames.
  impact: F64 = 0.0,
}

// Pulls on the blob from outside, which both moves it and draws it out.
pub fn Blob.tug(edit self, force: Vec) {
  @force += force
  @stress += force.rotate(force.normalize_or_zero())
}

// Presses on the blob from outside, which both moves it and flattens it.
fn Blob.press(edit self, force: Vec) {
  @force += force
  @stress -= force.rotate(force.normalize_or_zero())
}

// Contacts are soft springs, so that a blob squashes against what it hits.
fn contact_force(mass: F64, overlap: F64, closing_speed: F64) -> F64 {
  mass * max(4500.0 * overlap + 45.0 * closing_speed, 0.0)
}

pub fn collide(edit one: Blob, edit other: Blob) {
  apart = other.position - one.position
  overlap = one.radius + other.radius - apart.length()
  if overlap <= 0.0 { return }
  normal = apart.normalize_or_zero()
  closing_speed = (one.velocity - other.velocity).dot(normal)
  force = normal * contact_force(min(one.mass, other.mass), overlap, closing_speed)
  one.press(zero - force)
  other.press(force)
}

pub fn Blob.stay_in_kitchen(edit self) {
  @meet_wall(vec(0, -1), counter_top - @position.y)
  @meet_wall(vec(1, 0), @position.x)
  @meet_wall(vec(-1, 0), scene_width - @position.x)
  @meet_wall(vec(0, 1), @position.y)
}

fn Blob.meet_wall(edit self, normal: Vec, clearance: F64) {
  if clearance >= @radius { return }
  closing_speed = -@velocity.dot(normal)
  @impact = max(@impact, closing_speed)
  @press(normal * contact_force(@mass, @radius - clearance, closing_speed))
  sliding = @velocity + normal * closing_speed
  @force -= sliding * (@mass * 7.0)

  // The spring alone would let a heavy palm drive a light fingertip through the wall.
  if clearance < 0.0 {
    @position -= normal * clearance
    @velocity = sliding
  }
}

pub fn Blob.step(edit self) {
  @velocity += (gravity + @force * (1.0 / @mass) - @velocity * 0.7) * tick
  @position += @velocity * tick
  @strain_rate += (@stress * (0.006 / @mass) - @strain * 520.0 - @strain_rate * 5.0) * tick
  strain = limit(@strain + @strain_rate * tick, 0.3)
  @strain_rate = (strain - @strain) * (1.0 / tick)
  @strain = strain
  @impact *= 1.0 - 5.0 * tick
  @force = zero
  @stress = zero
}

test "a dropped blob comes to rest on the counter, a little wider than it's tall" {
  var blob = Blob { position: vec(280, 200), mass: 500.0, radius: 50.0 }, hardest = 0.0
  for _ in 0..3000 {
    blob.stay_in_kitchen()
    blob.step()
    hardest = max(hardest, blob.impact)
  }

  expect blob.position.y.is_near(counter_top - 50.0, 1.0) and blob.velocity.length() < 1.0
  expect blob.strain.x > 0.02 and hardest > 900.0 and blob.impact < 1.0
}
