import ./plain

fn parts(dance: Dance, count: Int) -> List<(Int, Part)> {
  var phrase = song(dance, 0), found = List<(Int, Part)>()
  for _ in 0..count {
    found.push((phrase.round, phrase.part))
    phrase = phrase.next()
  }

  found
}

test "a performance sings after each round, and ends with a bow" {
  swap = Part.figure(:partners, :as_called)
  expect parts(Dance { size: 8, figures: [:partners] }, 7)
    == [(0, :song), (1, swap), (1, :song), (2, swap), (2, :song), (2, :bow), (2, :bow)]
}

test "passing through home in the middle of a round isn't a homecoming" {
  performance = parts(Dance { size: 8, figures: [:cross, :cross, :cross] }, 12)
  expect performance.first_where(((_, part)) => part is :bow) == some((2, Part.bow))
}

test "with no figures there are no rounds" {
  expect parts(Dance { size: 8, figures: [] }, 2) == [(0, :song), (0, :song)]
}

test "every guest begins a phrase where they ended the last" (
  size: figures.RingSize,
  called: (Figure, Figure, Figure),
  left_footed: u8,
) {
  dance = Dance {
    size,
    figures: [called.0, called.1, called.2],
    left_footed: Int(left_footed) % size,
  }

  var phrase = song(dance, 0)
  for _ in 0..24 {
    next = phrase.next()
    for guest in 0..size { expect phrase.journey(guest).1 == next.journey(guest).0 }
    if next.part is :song { expect next == song(dance, next.round) }
    phrase = next
  }
}

test "a long performance sings the model's rings, however it gets to them, and then bows" {
  dance = Dance { size: 16, figures: [:along, :corners, :star], left_footed: 0 }
  var phrase = song(dance, 0), rings = List<List<Int>>()
  while phrase.part is not :bow and phrase.round <= 420 {
    if phrase.part is :song { rings.push(phrase.ring.guests) }
    phrase = phrase.next()
  }

  expect phrase.round == 420 and rings == plain.rounds(dance).map(ring => ring.guests)
  for round in [1, 61, 257, 419, 420] { expect song(dance, round).ring.guests == rings[round] }
}
