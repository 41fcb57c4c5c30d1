import test_tabs { BrowserTab, css, open_tab, wait }
import ./dance { Dance }
import ./figures { Figure, max_guests, min_guests }
import ./helpers { SilentSpeaker, detail, forecast, headline, in_pager, open_phone, standing, sung }
import ./plain
import ./samples
import ./synth { Speaker }
import ./guests
import ./tunes { Tune }

with test_tabs, Speaker = SilentSpeaker {}

fn in_round(round: Int, selector: Str) -> Text { css("[data-round='{round}'] {selector}") }

fn first_shown(tab: BrowserTab) -> Text { tab.name_of(css(".round-chart:first-child")) }

test "the chart traces each guest through every figure, as far as the homecoming" {
  tab = open_tab("/")
  expect tab.count(css(".round-chart")) == 5 and tab.is_visible("Round 4, home")
  expect tab.texts(in_round(1, ".bead")).join("") == "HGBADCFE"
  expect tab.texts(in_round(2, ".bead")).join("") == "ABCDEFGH"

  // Finn goes from place 5 to 4, crosses to the head, and then moves two along the wrong way.
  expect tab.attribute(in_round(1, "[data-guest='5']"), "d")
    == "M 0 5 C 0.5 5 0.5 4 1 4 C 1.5 4 1.5 0 2 0 C 2.5 0 2.5 6 3 6 h 1"
  expect tab.attribute(in_round(1, ".stumble"), "x") == "50%"
  expect [1, 2, 3, 4].map(round => tab.count(in_round(round, ".stumble"))) == [1, 0, 1, 0]
  expect [1, 2, 3, 4].map(round => tab.count(in_round(round, ".backward"))) == [1, 1, 0, 0]
}

test "picking a round stands the guests there, and sings the melody that's drawn" {
  tab = open_tab("/")
  tab.click("Round 1")
  wait(5s)
  expect standing(tab) == "Hana Gus Bo Ada Dev Cleo Finn Elsa"
  expect sung() == "D4 C5 A4 G4 B4 C4 E4 F4"

  // C4 is drawn 56 pixels down, and each step of the scale is 7 higher.
  for beat, y in [49, 7, 21, 28, 14, 56, 42, 35] {
    expect tab.attribute(in_round(1, ".tone:nth-child({beat + 1})"), "y") == "{y}"
  }
}

test "in every tune and size of ring, a higher note is drawn higher, and all are within the staff" {
  set_time_limit(2m)
  tab = open_tab("/")
  for tune in Tune.all {
    for size in min_guests..=max_guests by 2 {
      tab.visit("/#{size}.{tune.name}.nobody")
      staff = tab.bounding_box(css(".staff"))
      tones = tab.bounding_boxes(css(".tone"))
      expect tones.size == size
      for guest, tone in tones {
        expect staff.y <= tone.y and tone.y + tone.height <= staff.y + staff.height
        for other in 0..size {
          expect (tone.y < tones[other].y) == (tune.pitch(size, guest) > tune.pitch(size, other))
        }
      }
    }
  }
}

test "a long dance turns its pages as it goes, and its homecoming can be jumped to" {
  tab = open_tab("/")
  tab.set_frame_rate(20)
  tab.click("Remove Two along")
  tab.click("Call Cast off")
  tab.click(css(".choice", showing: "Bo"))
  tab.click("Round 11")
  wait(3s)
  expect first_shown(tab) == "Opening"
  tab.click("Step")
  wait(2s)
  expect first_shown(tab) == "Round 12"
  tab.click(in_pager("below", "Next page"))
  tab.click("Round 30, home")
  expect headline(tab) == "Homecoming!" and tab.count(css(".round-chart")) == 7
  tab.click("Clear")
  expect first_shown(tab) == "Opening" and tab.count(css(".round-chart")) == 1
}

fn current(tab: BrowserTab) -> Text { tab.name_of(css(".round-chart[aria-current]")) }

test "a lost ring's chart ends at its first repeat, and marks each round of the loop" {
  (address, first, last) = each(
    ("/#8.midnight.4.along", 2, 5),
    ("/#8.hill.1.partners.chain.corners", 2, 2),
    (samples.reprise_and_lost_at_4, 3, 4),
  )
  tab = open_tab(address)
  expect tab.count(css(".round-chart")) == last + 1 and tab.count(css("nav")) == 0
  expect tab.count(css(".round-chart .home")) == 0
  for round in 0..=last {
    expect tab.count(in_round(round, ".loop")) == if round >= first { 1 } else { 0 }
  }

  tab.click(css(".choice", showing: "Nobody"))
  expect tab.count(css(".round-chart .loop")) == 0
}

test "a lost ring dances on past the chart, which follows in the round that's repeated" {
  tab = open_tab("/#8.midnight.4.along")
  tab.set_frame_rate(10)
  tab.click("Round 5, in the loop")
  expect detail(tab).starts_with("Round 5 · ")
  for (round, original) in [(6, 2), (7, 3), (8, 4), (9, 5), (10, 2)] {
    // Each round has a figure and a song.
    for _ in 0..2 {
      tab.click("Step")
      wait(300ms)
      expect detail(tab).starts_with("Round {round}, same as round {original} · ")
      expect current(tab) == "Round {original}, in the loop"
      expect tab.count(css(".playhead")) == 1 and tab.count(in_round(original, ".playhead")) == 1
    }

    expect tab.count(in_round(original, ".sounding")) == 1
    expect detail(tab).ends_with("spotlight counterclockwise") == (round is 7 | 8)
  }

  expect tab.count(css(".round-chart")) == 6
}

test "picking a round sets a lost ring's count back to it" {
  tab = open_tab("/#8.midnight.4.along")
  tab.click("Round 5, in the loop")
  tab.click("Step")
  expect detail(tab).starts_with("Round 6, same as round 2 ·")
  tab.click("Round 2, in the loop")
  expect detail(tab) == "Round 2 · 0 of 8 in place · spotlight clockwise"
}

test "a long loop has a last page, and the chart turns back when the dance goes past it" {
  tab = open_tab(samples.lost_at_1681)
  tab.click(in_pager("above", "Page 141"))
  expect tab.is_disabled(in_pager("above", "Next page"))
  expect first_shown(tab) == "Round 1,680, in the loop" and tab.count(css(".round-chart")) == 2
  tab.click("Round 1,681, in the loop")
  tab.click("Step")
  wait(100ms)
  expect detail(tab).starts_with("Round 1,682, same as round 2 · ")
  expect first_shown(tab) == "Opening" and current(tab) == "Round 2, in the loop"
}

test "a round's marks keep within its own width" {
  set_time_limit(2m)
  tab = open_tab("/#8.midnight.4.along")
  for width in [340, 390, 560, 1000, 1280] {
    tab.resize(width, 800)
    round = tab.bounding_box(css("[data-round='3']"))
    marks = tab.bounding_boxes(in_round(3, ".title span"))
    expect marks.size == 2 and not tab.overflows_horizontally(css("html, .title"))
    expect marks.all(mark => round.x <= mark.x and mark.x + mark.width <= round.x + round.width)
  }
}

test "the playhead and the floor's tracks show the figure that's about to be danced" {
  tab = open_tab("/")
  tab.click("Step")
  tab.click("Step")
  wait(2s)
  expect tab.attribute(in_round(1, ".playhead"), "x") == "25%"

  // Bo has swapped up to the head, and crosses to the foot.
  expect tab.count(css(".track[d='M 0.0 -220.0 Q 167.2 0.0 0.0 220.0']")) == 1
}

// The scale tune gives each guest the next of these notes.
const scale = ["C4", "D4", "E4", "F4", "G4", "A4", "B4", "C5", "D5", "E5"]

test "every page of a large ring's chart has the model's rings, melodies and stumbles" {
  dance = Dance { size: 10, figures: [:cast, :chain], left_footed: 0 }
  rings = plain.rounds(dance)
  tab = open_tab("/#10.scale.0.cast.chain")
  for round, ring in rings {
    if round > 0 and round % 12 == 0 { tab.click(in_pager("below", "Next page")) }
    expect tab.attribute(css("[data-round='{round}']"), "aria-description")
      == ring.melody().map(guest => scale[guest]).join(" ")
    expect tab.count(in_round(round, ".backward")) == if ring.is_backward { 1 } else { 0 }
    expect tab.count(in_round(round, ".home")) == if round == rings.size - 1 { 1 } else { 0 }
    if round == 0 { continue }

    start = rings[round - 1]
    middle = start.after(:cast, 0)
    expect tab.texts(in_round(round, ".bead"))
      == ring.guests.map(guest => "{Char(u8(guest) + 'A')}")
    expect tab.count(in_round(round, ".stumble")) == [start, middle].count(it => it.guests[0] == 0)
    (a, b, c) = (start.place_of(9), middle.place_of(9), ring.place_of(9))
    expect tab.attribute(in_round(round, "[data-guest='9']"), "d")
      == "M 0 {a} C 0.5 {a} 0.5 {b} 1 {b} C 1.5 {b} 1.5 {c} 2 {c} h 1"
  }

  expect rings.size == 61 and tab.is_disabled(in_pager("below", "Next page"))
}

test "the last pages of a dance of hundreds of rounds can be heard, up to the homecoming" {
  rings = plain.rounds(Dance { size: 16, figures: [:along, :corners, :star], left_footed: 0 })
  tab = open_tab("/#16.scale.0.along.corners.star")
  tab.click(in_pager("below", "Page 36"))
  tab.click(in_pager("below", "Previous page"))
  tab.click("Round 419")
  expect tab.texts(css(".guest:has(.singing) .name")) == [guests.name(rings[419].guests[0])]
  expect detail(tab).starts_with("Round 419 of 420 ")
  expect tab.name_of(css(".round-chart[aria-current]")) == "Round 419"
  tab.click(in_pager("below", "Next page"))
  tab.click("Round 420, home")
  expect headline(tab) == "Homecoming!" and detail(tab).starts_with("Round 420 of 420 ")
}

test "a bead is in its guest's row, and a melody runs from left to right" {
  tab = open_tab("/")
  tab.click("Round 1")
  wait(300ms)

  // Elsa stands in the last place, and sings second since the spotlight runs backward.
  expect tab.attribute(css("[data-round='1'] .bead", text: "E"), "y") == "140"
  expect tab.attribute(css(".tone.sounding"), "x") == "20%"
}

test "there's a pager above the rounds as well as below, and both show the same page" {
  tab = open_tab(samples.home_after_1470)
  expect tab.count(css("nav + .rounds + nav")) == 1
  tab.click(in_pager(each("above", "below"), "Page 123"))
  expect tab.texts(css("nav [aria-current]")) == ["123", "123"]
  expect tab.count(css(".round-chart")) == 7 and tab.count(in_round(1470, ".home")) == 1
  tab.visit("/#8.hill.5.partners.cross.along")
  expect tab.count(css("nav")) == 0
}

test "a new tune keeps the chart's page, and a new dance turns it back, even by Undo" {
  tab = open_tab(samples.home_after_1470)
  tab.click(in_pager("above", "Page 123"))
  tab.type("Tune", "Do re mi")
  expect first_shown(tab) == "Round 1,464"
  tab.click(css(".choice", showing: "Nobody"))
  expect forecast(tab) == "Home after 39 rounds" and first_shown(tab) == "Opening"
  tab.click("Undo")
  expect forecast(tab) == "Home after 1,470 rounds" and first_shown(tab) == "Opening"
}

test "every count and number of a round has its comma, and fits a small phone" {
  tab = open_phone(samples.home_after_1470)
  tab.resize(340, 700)
  expect tab.texts(css(".count")) == ["1,470"]
  expect tab.texts(css(".choice", showing: "Ivo")) == ["Ivo 1,470"]
  tab.tap(in_pager("above", "Page 123"))
  expect tab.texts(css(".round-chart:last-child .title")) == ["Round 1,470 home"]
  tab.tap("Round 1,470, home")
  expect detail(tab).starts_with("Round 1,470 of 1,470 ")
  for text in [tab.screen()] + tab.texts(css("main")) {
    expect not any at in 0..text.size - 3 { text.bytes[at..at + 4].all(byte => byte.is_digit()) }
  }

  expect not tab.overflows_horizontally(css("html, nav, .forecast, .choice, .title, .column-name"))
}

test "each round names its columns, and a red band is under the name of the figure that's reversed" {
  tab = open_tab("/#8.hill.5.partners.cross.along")
  expect tab.count(in_round(0, ".column-name")) == 0
  for round in 1..=4 {
    expect tab.texts(in_round(round, ".column-name"))
      == ["Swap partners", "Cross the circle", "Two along"]
    reversed: List<Text> = if round is 1 | 3 { ["Two along"] } else { [] }
    expect tab.texts(in_round(round, ".reversed")) == reversed
    if reversed.is_empty() { continue }
    name = tab.bounding_box(in_round(round, ".reversed"))
    band = tab.bounding_box(in_round(round, ".stumble"))
    expect (name.x - band.x).abs() < 1.0 and (name.width - band.width).abs() < 1.0
  }
}

test "every name keeps within its own column, for any number of figures and in any width" {
  set_time_limit(3m)
  tab = open_phone("/")
  tab.resize(each(340, 390, 560, 1000, 1280), 800)
  figures = Figure.all[..] + Figure.all
  for count in 1..=12 {
    called = figures[..count]
    tab.visit("/#8.hill.0.{called.map(figure => "{figure.name}").join(".")}")
    expect tab.texts(in_round(1, ".column-name")) == called.map(figure => "{figure.title}")
    round = tab.bounding_box(css("[data-round='1']"))
    title = tab.bounding_box(in_round(1, ".title"))
    braid = tab.bounding_box(in_round(1, ".head-row"))
    width = round.width / F64(count + 1)
    for step, name in tab.bounding_boxes(in_round(1, ".column-name span")) {
      left = round.x + F64(step) * width
      expect left - 0.5 <= name.x and name.x + name.width <= left + width + 0.5
      expect title.y + title.height - 0.5 <= name.y and name.y + name.height <= braid.y
    }

    // The opening has no names, but its routes have to meet those of a round that's beside it.
    if tab.bounding_box(css("[data-round='0']")).y == round.y {
      expect tab.bounding_box(in_round(0, ".head-row")).y == braid.y
    }

    expect not tab.overflows_horizontally(css("html, .column-name"))
  }
}
