// Where things are on the floor. Its middle is the origin, and the head is at the top.
import math { tau }
import ./figures { RingSize, Way }

pub const ring_radius = 220.0

pub data Point { x: F64, y: F64 }

pub fn Point.svg(self) -> Text { "{tenths(@x)} {tenths(@y)}" }

// Adding zero turns a negative zero into a plain one.
fn tenths(length: F64) -> Text { ((length * 10.0).round() / 10.0 + 0.0).to_fixed(1) }

pub fn spot(place: Int, size: RingSize) -> Point {
  angle = tau * F64(place) / F64(size)
  Point { x: ring_radius * angle.sin(), y: -ring_radius * angle.cos() }
}

// Returns how large to draw the dancers, who shrink as the ring fills.
pub fn stature(size: RingSize) -> F64 { 1.56 - 0.042 * F64(size) }

// The way from one place to another is a quadratic curve. `start` and `duration` say when the
// dancer travels it, as fractions of the figure's time.
pub data Curve { from: Point, control: Point, to: Point, start: F64 = 0.0, duration: F64 = 1.0 }

// Each dancer bears to their own left, so that two who trade places pass each other. In a reversed
// figure they bear right, which retraces the same tracks backward.
pub fn curve(journey: (Int, Int), size: RingSize, way: Way) -> Curve {
  (from, to) = (spot(journey.0, size), spot(journey.1, size))
  bend = if way is :as_called { 0.38 } else { -0.38 }
  control = Point {
    x: (from.x + to.x) / 2.0 + (to.y - from.y) * bend,
    y: (from.y + to.y) / 2.0 - (to.x - from.x) * bend,
  }

  Curve { from, control, to }
}

// These are the turns that a Mirror's pairs take, from the head down. Neighbors are never next to
// each other in time.
const mirror_turns = [1.0, 3.0, 0.0, 2.0]

// In a Mirror everybody has to cross one line, which has no room for them all. So the pairs take
// turns, and bear left and right alternately. Their ways dip toward the middle of the floor, to
// clear those who are standing. A reversed Mirror is the same dance backward.
pub fn mirror_curve(journey: (Int, Int), size: RingSize, way: Way) -> Curve {
  (from, to) = (spot(journey.0, size), spot(journey.1, size))
  pair = min(journey.0, journey.1)
  (across, down) = (to.x - from.x, to.y - from.y)
  bears_left = (pair % 2 == 0) == (way is :as_called)
  bend = (if bears_left { 65.0 } else { -65.0 }) / (across * across + down * down).sqrt()
  middle = from.toward(to, 0.5)
  control = Point { x: 0.3 * middle.x + down * bend, y: 0.3 * middle.y - across * bend }
  start = mirror_turns[pair % 4] / 6.0
  Curve {
    from,
    control,
    to,
    start: if way is :as_called { start } else { 0.5 - start },
    duration: 0.5,
  }
}

// Returns where the dancer is, as the figure's progress goes from 0 to 1.
pub fn Curve.position(self, progress: F64) -> Point {
  @at(eased(((progress - @start) / @duration).clamp(0.0, 1.0)))
}

pub fn Curve.at(self, fraction: F64) -> Point {
  @from.toward(@control, fraction).toward(@control.toward(@to, fraction), fraction)
}

pub fn Curve.svg(self) -> Text { "M {@from.svg()} Q {@control.svg()} {@to.svg()}" }

fn Point.toward(self, other: Point, fraction: F64) -> Point {
  Point { x: @x + (other.x - @x) * fraction, y: @y + (other.y - @y) * fraction }
}

// Turns steady progress from 0 to 1 into a motion that starts and stops gently.
pub fn eased(progress: F64) -> F64 { progress * progress * (3.0 - 2.0 * progress) }
