import ./figures { RingSize }
import ./link
import ./plain

fn expect_plain_offers(sheet: Sheet, wanted: Wanted) {
  found = best_offers(sheet.dance(), wanted)
  expect found.map(offer => (offer.change.title(), offer.taken(sheet).dance(), offer.rounds))
    == plain.offers(sheet.dance(), wanted)
  expect found.all(offer => offer.taken(sheet).tune == sheet.tune)
}

type FewFigures = List<Figure> where it.size <= 3

test "the offers agree with a plain model" (
  size: RingSize,
  calls: FewFigures,
  guest: u8?,
  number: u8,
) {
  set_time_limit(2m)
  left_footed = guest.map(it => Int(it) % size)
  expect_plain_offers(Sheet(size, calls, left_footed, :bells), 1 + Int(number) % 40)
}

test "so do those for an empty round, a single figure, twins, and a round that's full or nearly" {
  set_time_limit(2m)
  called =
    each("", ".star", ".cast.cast.mirror.cast", ".star".repeat(11), ".chain.cast.ends".repeat(4))
  sheet = link.decode("8.scale.{each("nobody", "3")}{called}") else panic("it's a whole dance")
  expect_plain_offers(sheet, each(1, 7, 9_999))
}

test "a round is never left empty or given a thirteenth figure, even to get home at once" {
  single = Dance { size: 8, figures: [:star] }
  expect best_offers(single, 1).all(offer => offer.change is not :remove(_))

  // One more Cross the circle would undo the first.
  full = Dance { size: 8, figures: [Figure.cross] + List.filled(9, Figure.star) + [:ends, :ends] }
  expect best_offers(full, 1).all(offer => offer.change is not :add(_, _))
}

test "the number is a whole one from 1 to 9,999, with or without its comma" {
  for number in 1..=9_999 {
    expect read_wanted("{number}") == number and read_wanted(number.with_commas()) == number
  }

  expect read_wanted(" 12 ") == 12 and read_wanted("007") == 7
  for text in [
    "", " ", "0", "10000", "10,000", "2.5", "8.0", "eight", "-3", "+3", "1e3", "0x10", "1_000",
    "1 000", ",", "2,5", "10,00", ",100", "100,", "0,008", "1,,000", "99999999999999999999999",
  ] {
    expect read_wanted(text) is none
  }
}
