// Who stands where, and what one figure does to that. A guest is known by the number of their
// home, which is the place where they begin.
import ./figures { Figure, RingSize, Way, head }
import ./tunes { Tune }

// The way that the spotlight travels round the ring.
pub type Direction = clockwise | counterclockwise

pub fn Direction.opposite(self) -> Direction {
  if self is :clockwise { :counterclockwise } else { :clockwise }
}

// `guests` has the guest in each place.
pub type Ring {
  pub readonly size: RingSize,
  pub readonly guests: List<Int>,
  pub readonly direction: Direction,
}
  // Each place holds exactly one of the guests, nobody is in two places, and nobody is left out.
  claim @guests.size == @size
  claim every place in 0..@size { 0 <= @guests[place] < @size }
  claim every a in 0..@size {
    every b in 0..@size { a == b or @guests[a] != @guests[b] }
  }
  claim every guest in 0..@size { @guests.has(guest) }

pub fn Ring.opening(size: RingSize) -> Ring {
  claim result.size == size and result.is_home()

  Ring { size, guests: List.filled_by(size, place => place), direction: :clockwise }
}

pub fn Ring.is_everybody_in_place(self) -> Bool {
  claim result == every place in 0..@size { @guests[place] == place }

  for place, guest in @guests {
    if guest != place { return false }
  }

  true
}

pub fn Ring.is_home(self) -> Bool {
  claim result == (@direction == :clockwise and every place in 0..@size { @guests[place] == place })

  @direction is :clockwise and @is_everybody_in_place()
}

pub fn Ring.place_of(self, guest: Int) -> Int {
  require 0 <= guest < @size
  claim 0 <= result < @size and @guests[result] == guest

  @guests.find(guest) else panic("every guest has a place")
}

// Returns the way that the next figure will be danced.
pub fn Ring.next_way(self, left_footed: Int?) -> Way {
  claim (result is :reversed) == (left_footed == @guests[0])

  if left_footed == @guests[head] { :reversed } else { :as_called }
}

pub fn Ring.after(self, figure: Figure, left_footed: Int?) -> Ring {
  claim result.size == @size
  claim never panics

  // Away from the head, the left-footed guest changes nothing.
  claim if left_footed != @guests[head] {
    has_danced(self, result, figure, :as_called) and result.direction == @direction
  }

  // At the head, they reverse the figure and turn the spotlight round.
  claim if left_footed == @guests[head] {
    has_danced(self, result, figure, :reversed) and result.direction != @direction
  }

  way = @next_way(left_footed)
  back = way.opposite()
  guests = List.filled_by(@size, place => @guests[figure.destination(back, @size, place)])
  prove every guest in 0..@size { guests.has(guest) } by {
    prove guests[figure.destination(way, @size, @place_of(guest))] == guest
  }

  direction = if way is :reversed { @direction.opposite() } else { @direction }
  Ring { size: @size, guests, direction }
}

spec fn has_danced(from: Ring, to: Ring, figure: Figure, way: Way) -> Bool {
  every place in 0..from.size {
    to.guests.get(figure.destination(way, from.size, place)) == from.guests[place]
  }
}

// Returns the guests in the order that the spotlight reaches them, starting at the head.
pub fn Ring.melody(self) -> List<Int> {
  claim never panics
  claim if @direction is :clockwise { result == @guests }
  claim if @direction is :counterclockwise { result == [@guests[0]] + @guests[1..].reversed() }

  // Nobody's note is dropped or sung twice.
  claim result.size == @size and every guest in 0..@size { result.has(guest) }

  List.filled_by(@size, beat => @guests[@lit_place(beat)])
}

// Returns the pitches of the melody.
pub fn Ring.notes(self, tune: Tune) -> List<Int> {
  @melody().map(guest => tune.pitch(@size, guest))
}

// This goes by ear, so guests who share a note can stand in for each other.
pub fn Ring.sings_opening_melody(self, tune: Tune) -> Bool {
  claim result == (@notes(tune) == Ring.opening(@size).notes(tune))

  // In the other tunes, only the same guests in the same order can sing it.
  claim if tune is not :twinkle { result == (@melody() == Ring.opening(@size).melody()) }

  // A ring that sings it without being home really does have somebody in the wrong place.
  claim if result and @is_everybody_in_place() { @is_home() }

  for beat in 0..@size {
    if tune.pitch(@size, @guests[@lit_place(beat)]) != tune.pitch(@size, beat) { return false }
  }

  true
}

fn Ring.lit_place(self, beat: Int) -> Int {
  if @direction is :clockwise or beat == 0 { beat } else { @size - beat }
}
