// The figures that a caller can call, and where each one sends the dancer in each place.
// Places are numbered clockwise from the head.

pub const head = 0
pub const min_guests = 8
pub const max_guests = 16

// Guests come in couples, so that everybody has a partner and somebody opposite.
pub type RingSize = Int where min_guests <= it <= max_guests and it % 2 == 0

pub table Figure | title: Str         | description: Str {
  partners       | "Swap partners"    | "The two dancers in each couple trade places."
  cross          | "Cross the circle" | "Everybody trades with the dancer opposite."
  along          | "Two along"        | "Everybody moves two places clockwise."
  corners        | "Swap corners"     | "Everybody trades with the neighbor who isn't their partner."
  chain          | "Grand chain"      | "Partners set off in opposite directions, two places each."
  mirror         | "Mirror"           | "The order flips, so the head trades with the last dancer, and so on."
  star           | "Star of three"    | "The head and both neighbors wheel round one place."
  ends           | "Head to foot"     | "Only the dancers at the head and the foot trade places."
  cast           | "Cast off"         | "The head runs down to the foot, and the right side steps up."
}

pub type Way = as_called | reversed

// Returns the place where the dancer who begins a figure in `place` ends it.
pub fn Figure.destination(self, way: Way, size: RingSize, place: Int) -> Int {
  require 0 <= place < size
  claim 0 <= result < size

  // A figure goes as it's described, and its reverse makes the same journeys backward.
  claim if way is :as_called { is_as_described(self, size, place, result) }
  claim if way is :reversed { is_as_described(self, size, result, place) }

  // Nobody lingers at the head, so whoever stands there after a figure has just reached it.
  claim if place == head { result != head }

  foot = size / 2
  forward = if way is :as_called { 1 } else { -1 }
  toward_partner = if place % 2 == 0 { 1 } else { -1 }
  match self {
    :partners => place + toward_partner
    :cross => wrap(place + foot, size)
    :along => wrap(place + 2 * forward, size)
    :corners => wrap(place - toward_partner, size)
    :chain => wrap(place + 2 * forward * toward_partner, size)
    :mirror => size - 1 - place
    :star => wrap(wheel(wrap(place + 1, size), 3, forward) - 1, size)
    :ends => if place == head or place == foot { foot - place } else { place }
    :cast => wheel(place, foot + 1, -forward)
  }
}

// This is each figure's description again, as a test of one dancer's journey. It shares no
// arithmetic with `destination`, so that one slip can't change both.
spec fn is_as_described(figure: Figure, size: RingSize, from: Int, to: Int) -> Bool {
  foot = size / 2
  last = size - 1
  steps_clockwise = if to >= from { to - from } else { size + to - from }
  is_same_couple = from / 2 == to / 2
  match figure {
    :partners => is_same_couple and to != from
    :cross => 2 * steps_clockwise == size
    :along => steps_clockwise == 2
    :corners => (steps_clockwise == 1 or steps_clockwise == last) and not is_same_couple
    :chain => steps_clockwise == if from % 2 == 0 { 2 } else { size - 2 }
    :mirror => from + to == last
    :star if from == last => to == 0
    :star => to == if from == 0 { 1 } else if from == 1 { last } else { from }
    :ends => to == if from == 0 { foot } else if from == foot { 0 } else { from }
    :cast => to == if from == 0 { foot } else if from <= foot { from - 1 } else { from }
  }
}

// Moves the first `count` places round among themselves, and leaves the rest alone.
fn wheel(place: Int, count: Int, step: Int) -> Int {
  if place < count { wrap(place + step, count) } else { place }
}

// Brings a place that's less than one lap out of range back into it.
fn wrap(place: Int, size: Int) -> Int {
  if place < 0 { place + size } else if place >= size { place - size } else { place }
}

pub fn Way.opposite(self) -> Way {
  if self is :as_called { :reversed } else { :as_called }
}

// A figure and its reverse undo each other, which is also why no two dancers ever collide.
pub proof fn reversing_undoes(figure: Figure, way: Way, size: RingSize, place: Int) {
  require 0 <= place < size
  claim figure.destination(way.opposite(), size, figure.destination(way, size, place)) == place
}
