// A slow, plain model of a dance, for tests to compare with. It's written from the figures'
// descriptions, and calls none of the page's code, so that one slip can't change both.
import ./dance { Dance }
import ./figures { Figure }

// `guests` has the guest in each place.
pub data PlainRing { guests: List<Int>, is_backward: Bool = false }

pub fn opening(size: Int) -> PlainRing {
  PlainRing { guests: List.filled_by(size, guest => guest) }
}

// Returns a figure as circles of places. In each circle, everybody moves on to the next place.
fn circles(figure: Figure, size: Int) -> List<List<Int>> {
  places = opening(size).guests
  evens = places.filter(place => place % 2 == 0)
  odds = places.filter(place => place % 2 == 1)
  (foot, last) = (size / 2, size - 1)
  match figure {
    :partners => evens.map(place => [place, place + 1])
    :cross => places[..foot].map(place => [place, place + foot])
    :along => [evens, odds]
    :corners => odds.map(place => [place, (place + 1) % size])
    :chain => [evens, odds.reversed()]
    :mirror => places[..foot].map(place => [place, last - place])
    :star => [[last, 0, 1]]
    :ends => [[0, foot]]
    :cast => [places[..foot + 1].reversed()]
  }
}

pub fn PlainRing.after(self, figure: Figure, left_footed: Int?) -> PlainRing {
  trips = left_footed == @guests[0]
  var guests = copy @guests
  for circle in circles(figure, @guests.size) {
    for i, place in circle {
      next = circle[(i + 1) % circle.size]
      if trips { guests[place] = @guests[next] } else { guests[next] = @guests[place] }
    }
  }

  PlainRing { guests, is_backward: @is_backward != trips }
}

pub fn PlainRing.place_of(self, guest: Int) -> Int { @guests.find(guest) else panic("not dancing") }

pub fn PlainRing.melody(self) -> List<Int> {
  if @is_backward { [@guests[0]] + @guests[1..].reversed() } else { @guests }
}

// Returns the opening and then each round's last ring, until one comes up for the second time.
pub fn rounds(dance: Dance) -> List<PlainRing> {
  var ring = opening(dance.size), seen = Set<PlainRing>(), found = List<PlainRing>()
  loop {
    found.push(ring)
    if seen.has(ring) { return found }
    seen.add(ring)
    for figure in dance.figures { ring = ring.after(figure, dance.left_footed) }
  }
}

pub fn first_round(dance: Dance, is_wanted: fn(PlainRing) -> Bool) -> Int? {
  rounds(dance)[1..].find_where(is_wanted).map(index => index + 1)
}

pub fn homecoming(dance: Dance) -> Int? { first_round(dance, ring => ring == opening(dance.size)) }

// For a ring that never gets home, returns the first two rounds that end alike.
pub fn repeat(dance: Dance) -> (Int, Int)? {
  rings = rounds(dance)
  last = rings.size - 1
  earlier = rings.find(rings[last]) else panic("it's there")
  if earlier == 0 { none } else { (earlier, last) }
}

// This is for a tune in which each guest has a note of their own.
pub fn reprise(dance: Dance) -> Int? {
  first_round(dance, ring => ring.melody() == opening(dance.size).guests)
}

pub fn twinkle_reprise(dance: Dance) -> Int? {
  notes = "CCGGAAGGFFEEDDCC".bytes
  first_round(dance, ring => ring.melody().map(guest => notes[guest]) == notes[..dance.size])
}

const buttons: List<Figure> = [
  :partners, :cross, :along, :corners, :chain, :mirror, :star, :ends, :cast,
]

// Returns the name and the figures of each single change, in the order that settles a tie.
fn changes(called: [Figure]) -> List<(Text, List<Figure>)> {
  var found = List<(Text, List<Figure>)>()
  for at in 1..=called.size {
    found.push(("Remove figure {at}", called[..at - 1] + called[at..]))
  }

  for at in 1..=called.size {
    for figure in buttons {
      found.push(
        ("Replace figure {at} with {figure.title}", called[..at - 1] + [figure] + called[at..])
      )
    }
  }

  for at in 1..=called.size + 1 {
    for figure in buttons {
      found.push(
        ("Add {figure.title} as figure {at}", called[..at - 1] + [figure] + called[at - 1..])
      )
    }
  }

  found
}

// Returns the name, the dance and the count of each offer.
pub fn offers(dance: Dance, wanted: Int) -> List<(Text, Dance, Int)> {
  var seen = Set.of([dance.figures]), found = List<(Text, Dance, Int)>()
  for (name, figures) in changes(dance.figures) {
    if seen.has(figures) or not (1 <= figures.size <= 12) { continue }
    seen.add(figures)
    changed = Dance { ..dance, figures }
    if homecoming(changed) is some(count) { found.push((name, changed, count)) }
  }

  found.sort_by(((_, _, count)) => ((count - wanted).abs(), count))
  found.truncate(5)
  found
}
