// Where things are on the floor. Its middle is the origin, and the head is at the top.
import math { tau }
import ./figures { RingSize }

pub const ring_radius = 220.0

pub data Point { x: F64, y: F64 }

pub fn Point.svg(self) -> Text { "{tenths(@x)} {tenths(@y)}" }

// Adding zero turns a negative zero into a plain one.
fn tenths(length: F64) -> Text { ((length * 10.0).round() / 10.0 + 0.0).to_fixed(1) }

pub fn spot(place: Int, size: RingSize) -> Point {
  angle = tau * F64(place) / F64(size)
  Point { x: ring_radius * angle.sin(), y: -ring_radius * angle.cos() }
}

// Returns how large to draw the dancers, who shrink as the ring fills.
pub fn stature(size: RingSize) -> F64 { 1.55 - 0.045 * F64(size) }
