test "without left feet, a homecoming is the least common multiple of the routes' lengths" {
  expect Dance { size: 8, figures: [:partners] }.homecoming() == 2
  expect Dance { size: 8, figures: [:along] }.homecoming() == 4
  expect Dance { size: 14, figures: [:along] }.homecoming() == 7
  expect Dance { size: 16, figures: [:cast] }.homecoming() == 9

  // The routes are 0-1-4-5, 2-3 and 6-7.
  expect Dance { size: 8, figures: [:partners, :ends] }.homecoming() == 4
}

test "a homecoming waits for the spotlight's direction too" {
  dance = Dance { size: 8, figures: [:partners], left_footed: 0 }
  expect dance.after_rounds(2).is_everybody_in_place()
  expect dance.homecoming() == 4
}

test "left feet that bounce off the head can keep the ring from ever coming home" {
  // Guest 4 goes to places 6, 0, 6, 0 and so on.
  expect Dance { size: 8, figures: [:along], left_footed: 4 }.homecoming() is none
}

test "left feet that never reach the head change nothing" {
  expect Dance { size: 8, figures: [:along], left_footed: 3 }.homecoming() == 4
}

test "the opening melody comes back at the homecoming, or sooner if the ring is mirrored" {
  expect Dance { size: 8, figures: [:partners], left_footed: 0 }.reprise() == 4

  mirrored = Dance { size: 8, figures: [:cast, :mirror, :cast, :ends], left_footed: 7 }
  expect mirrored.after_rounds(1).guests == [0, 7, 6, 5, 4, 3, 2, 1]
  expect mirrored.reprise() == 1 and mirrored.homecoming() == 10
}

// This follows each guest's place, where the ring keeps each place's guest. The left-footed guest
// is back within 16 rounds or never, a shuffle of the other 15 repeats within 105 goes, and the
// spotlight can double that.
fn plain_homecoming(dance: Dance) -> Int? {
  homes = List.filled_by(dance.size, guest => Int(guest))
  var places = copy homes, reversals = 0
  for round in 1..=16 * 105 * 2 {
    for figure in dance.figures {
      trips = dance.left_footed is some(guest) and places[guest] == 0
      if trips { reversals += 1 }
      for edit place in places {
        place = figure.destination(if trips { :reversed } else { :as_called }, dance.size, place)
      }
    }

    if places == homes and reversals % 2 == 0 { return round }
  }

  none
}

type FewFigures = List<Figure> where it.size <= 5

test "the search agrees with a plain model" (size: RingSize, calls: FewFigures, guest: u8?) {
  dance = Dance { size, figures: calls, left_footed: guest.map(number => Int(number) % size) }
  expect dance.homecoming() == plain_homecoming(dance)
}
