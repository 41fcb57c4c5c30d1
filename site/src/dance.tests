import ./plain

test "without left feet, a homecoming is the least common multiple of the routes' lengths" {
  expect Dance { size: 8, figures: [:partners] }.homecoming() == 2
  expect Dance { size: 8, figures: [:along] }.homecoming() == 4
  expect Dance { size: 14, figures: [:along] }.homecoming() == 7
  expect Dance { size: 16, figures: [:cast] }.homecoming() == 9

  // The routes are 0-1-4-5, 2-3 and 6-7.
  expect Dance { size: 8, figures: [:partners, :ends] }.homecoming() == 4
}

test "a homecoming waits for the spotlight's direction too" {
  dance = Dance { size: 8, figures: [:partners], left_footed: 0 }
  expect dance.after_rounds(2).is_everybody_in_place()
  expect dance.homecoming() == 4
}

test "left feet that bounce off the head can keep the ring from ever coming home" {
  // Guest 4 goes to places 6, 0, 6, 0 and so on.
  expect Dance { size: 8, figures: [:along], left_footed: 4 }.homecoming() is none
}

test "a loop ends at the first round that repeats both the places and the direction" {
  dance = Dance { size: 8, figures: [:along], left_footed: 4 }
  expect dance.after_rounds(3).guests == dance.after_rounds(1).guests
  expect dance.ending() == :lost(Loop { earlier: 1, last: 5 })
  expect Dance { ..dance, left_footed: 3 }.ending() == :home(4)
  expect Dance { ..dance, figures: [] }.ending() is :no_figures
}

test "a round past the loop's end goes back to the one that it repeats" {
  expect [0, 1, 5, 6, 7, 9, 10].map(round => Loop { earlier: 1, last: 5 }.original(round))
    == [0, 1, 5, 2, 3, 5, 2]
  expect Loop { earlier: 1, last: 2 }.original(1_000_000) == 2
}

test "left feet that never reach the head change nothing" {
  expect Dance { size: 8, figures: [:along], left_footed: 3 }.homecoming() == 4
}

test "the opening melody comes back at the homecoming, or sooner if the ring is mirrored" {
  expect Dance { size: 8, figures: [:partners], left_footed: 0 }.reprise(:hill) == 4

  mirrored = Dance { size: 8, figures: [:cast, :mirror, :cast, :ends], left_footed: 7 }
  expect mirrored.after_rounds(1).guests == [0, 7, 6, 5, 4, 3, 2, 1]
  expect mirrored.reprise(:hill) == 1 and mirrored.homecoming() == 10
}

test "the opening melody comes back when only guests who share a note have traded places" {
  swap = Dance { size: 16, figures: [:partners] }
  expect swap.reprise(:twinkle) == 1 and swap.reprise(:bells) == 2 and swap.homecoming() == 2

  // Ada, Bo and Pia all carry C4, but Nia has D4.
  expect Dance { size: 16, figures: [:star] }.reprise(:twinkle) == 1
  expect Dance { size: 14, figures: [:star] }.reprise(:twinkle) == 3
}

type FewFigures = List<Figure> where it.size <= 5

fn expect_plain_answers(dance: Dance) {
  expect dance.homecoming() == plain.homecoming(dance)
  expect dance.reprise(:twinkle) == plain.twinkle_reprise(dance)
  reprise = plain.reprise(dance)
  for tune in [Tune.hill, :scale, :bells, :midnight] { expect dance.reprise(tune) == reprise }
  match dance.ending() {
    :no_figures => expect dance.figures.is_empty()
    :home(round) => expect plain.homecoming(dance) == round and plain.repeat(dance) is none
    :lost(found) => expect plain.repeat(dance) == (found.earlier, found.last)
  }
}

test "the search agrees with a plain model" (size: RingSize, calls: FewFigures, guest: u8?) {
  expect_plain_answers(Dance {
    size,
    figures: calls,
    left_footed: guest.map(number => Int(number) % size),
  })
}

test "each figure by itself agrees with the model, for every ring and every pair of left feet" {
  size: RingSize = each(8, 10, 12, 14, 16)
  for figure in Figure.all {
    for guest in 0..=size {
      dance = Dance {
        size,
        figures: [figure],
        left_footed: if guest < size { guest } else { none },
      }

      expect_plain_answers(dance)
      for round, expected in plain.rounds(dance) {
        ring = dance.after_rounds(round)
        expect ring.guests == expected.guests and ring.melody() == expected.melody()
      }
    }
  }
}

test "a dance of hundreds of rounds agrees with the model" {
  dance = Dance { size: 16, figures: [:along, :corners, :star], left_footed: 0 }
  expect_plain_answers(dance)
  expect dance.homecoming() == 420
}

test "a full round that takes thousands of rounds agrees with the model" {
  figures: List<Figure> = [
    :chain, :cast, :cross, :along, :chain, :partners,
    :partners, :ends, :cast, :partners, :cast, :ends,
  ]

  dance = Dance { size: 16, figures, left_footed: 1 }
  expect_plain_answers(dance)
  expect dance.homecoming() == 2940
}
