// What holds a glove up by its cuff: clothespins while it's open, and a cord once it's knotted.
import ./bench
import ./blob { Blob }
import ./plane { Vec, center_line, limit, vec }

pub const on_mold = vec(center_line, bench.raised)
pub const under_faucet = vec(center_line, 138)

// The cord is elastic, and hangs from here, which is just out of sight.
pub const hook = vec(center_line, -20)
pub const cord_length = 80.0

// The pins carry the cuff from the mold to the faucet, as `peeled` goes from 0 to 1.
pub fn pull_of_clothespins(cuff: Blob, peeled: F64) -> Vec {
  place = on_mold.mix(under_faucet, peeled.powi(3))
  limit(place - cuff.position, 12.0) * 600_000.0 - cuff.velocity * 7000.0
}

pub fn pull_of_cord(cuff: Blob) -> Vec {
  stretch = plane.distance(cuff.position, hook) - cord_length
  if stretch < 0.0 { return plane.zero }
  upward = (hook - cuff.position).normalize_or_zero()
  upward * (min(stretch, 150.0) * 42_000.0 - cuff.velocity.dot(upward) * 2200.0)
}
