// Where things are on the floor. Its middle is the origin, and the head is at the top.
import math { tau }
import ./figures { RingSize, Way }

pub const ring_radius = 220.0

pub data Point { x: F64, y: F64 }

pub fn Point.svg(self) -> Text { "{tenths(@x)} {tenths(@y)}" }

// Adding zero turns a negative zero into a plain one.
fn tenths(length: F64) -> Text { ((length * 10.0).round() / 10.0 + 0.0).to_fixed(1) }

pub fn spot(place: Int, size: RingSize) -> Point {
  angle = tau * F64(place) / F64(size)
  Point { x: ring_radius * angle.sin(), y: -ring_radius * angle.cos() }
}

// Returns how large to draw the dancers, who shrink as the ring fills.
pub fn stature(size: RingSize) -> F64 { 1.56 - 0.042 * F64(size) }

// The way from one place to another is a quadratic curve.
pub data Curve { from: Point, control: Point, to: Point }

// Each dancer bears to their own left, so that two who trade places pass each other. In a reversed
// figure they bear right, which retraces the same tracks backward.
pub fn curve(journey: (Int, Int), size: RingSize, way: Way) -> Curve {
  (from, to) = (spot(journey.0, size), spot(journey.1, size))
  bend = if way is :as_called { 0.38 } else { -0.38 }
  control = Point {
    x: (from.x + to.x) / 2.0 + (to.y - from.y) * bend,
    y: (from.y + to.y) / 2.0 - (to.x - from.x) * bend,
  }

  Curve { from, control, to }
}

pub fn Curve.at(self, fraction: F64) -> Point {
  @from.toward(@control, fraction).toward(@control.toward(@to, fraction), fraction)
}

pub fn Curve.svg(self) -> Text { "M {@from.svg()} Q {@control.svg()} {@to.svg()}" }

fn Point.toward(self, other: Point, fraction: F64) -> Point {
  Point { x: @x + (other.x - @x) * fraction, y: @y + (other.y - @y) * fraction }
}

// Turns steady progress from 0 to 1 into a motion that starts and stops gently.
pub fn eased(progress: F64) -> F64 { progress * progress * (3.0 - 2.0 * progress) }
