import test_tabs { BoundingBox, BrowserTab, css, open_tab, wait }
import ./helpers { SilentSpeaker, forecast, headline, open_phone, sung }
import ./samples
import ./synth { Speaker }

with test_tabs, Speaker = SilentSpeaker {}

test "a mirrored ring sings the opening melody early, and that isn't called a homecoming" {
  tab = open_tab(samples.mirrored_reprise)
  expect forecast(tab) == "Home after 10 rounds"
    and tab.has_text(css(".forecast .reprise"), "round 1:")
  expect tab.texts(css(".choice strong")).join(" ") == "8 ∞ 10 ∞ ∞ ∞ ∞ ∞ 10"
  tab.click("Round 1")
  expect headline(tab) == "The right tune, the wrong places"
  wait(3s)
  expect sung() == "C4 D4 E4 F4 G4 A4 B4 C5" and headline(tab) == "Cast off!"
  tab.click(css(".choice", showing: "Nobody"))
  expect tab.count(css(".forecast .reprise")) == 0
}

test "a ring that never gets home can still bring back the opening melody" {
  tab = open_tab(samples.reprise_and_lost_at_20)
  expect forecast(tab) == "This ring never gets home"
    and tab.has_text(css(".forecast .reprise"), "round 9:")
}

test "a ring that never gets home is told its first repeat, and the rounds of its loop" {
  (address, words) = each(
    ("/#8.midnight.4.along", "Round 5 ends just like round 1, so rounds 2 to 5 repeat forever."),
    (
      "/#8.hill.1.partners.chain.corners",
      "Round 2 ends just like round 1, so round 2 alone repeats forever.",
    ),
    (
      samples.reprise_and_lost_at_4,
      "Round 4 ends just like round 2, so rounds 3 to 4 repeat forever.",
    ),
    (
      samples.lost_at_1681,
      "Round 1,681 ends just like round 1, so rounds 2 to 1,681 repeat forever.",
    ),
  )
  tab = open_tab(address)
  expect tab.texts(css(".count")) == ["∞"] and tab.texts(css(".forecast .loop")) == [words]
  expect tab.has_text(css(".forecast"), "Listen for round 3:")
    == (address == samples.reprise_and_lost_at_4)
  tab.click(css(".choice", showing: "Nobody"))
  expect tab.count(css(".forecast .loop")) == 0
}

test "a figure's button stays under the pointer when its call brings an early reprise" {
  tab = open_tab("/#8.scale.7.cast.mirror.cast")
  tab.resize(1280, 800)
  before = tab.bounding_box("Call Head to foot")
  tab.click("Call Head to foot")
  expect tab.has_text(css(".forecast .reprise"), "round 1:")
  expect tab.bounding_box("Call Head to foot") == before
}

// The first Undo turns the forecast from a long loop's into a short homecoming's.
test "two taps on the spot where Undo is take back two calls" {
  tab = open_phone("/#16.hill.14.mirror.ends.chain")
  tab.resize(390, 844)
  for _ in 0..2 { tab.tap("Call Cast off") }

  (main, undo) = (tab.bounding_box(css("main")), tab.bounding_box("Undo"))
  (x, y) = (undo.x - main.x + undo.width / 2.0, undo.y - main.y + undo.height / 2.0)
  expect tab.bounding_box(css(".forecast")).y >= 0.0
  for _ in 0..2 {
    tab.finger_down(css("main"), x, y)
    tab.finger_up()
    wait(1s)
  }

  expect tab.address() == "/#16.hill.14.mirror.ends.chain"
  expect forecast(tab) == "Home after 8 rounds"
}

// Returns where Undo, Redo, Clear and the figures are on the page, however far it's scrolled.
fn button_places(tab: BrowserTab) -> List<BoundingBox> {
  top = tab.bounding_box(css("main")).y
  boxes = tab.bounding_boxes(css(".commands button, .figures button"))
  boxes.map(box => BoundingBox { ..box, y: (box.y - top).round() })
}

test "every kind of forecast is shown whole, above buttons that stay put, by touch and by mouse" {
  set_time_limit(3m)
  tab = if each(true, false) { open_phone("/") } else { open_tab("/") }
  for width in [320, 344, 360, 390, 412, 768, 1024] {
    tab.resize(width, 844)
    places = button_places(tab)
    expect places.size == 12
    for address in [
      "/#8.hill.5",
      "/#8.hill.5.partners.cross.along",
      "/#8.hill.5.partners.cross.along.mirror",
      samples.lost_at_2103,
      samples.reprise_and_lost_at_4,
      "/#8.twinkle.nobody.partners",
      samples.lost_at_2941,
    ] {
      tab.visit(address)
      expect button_places(tab) == places
      card = tab.bounding_box(css(".forecast"))
      for words in tab.bounding_boxes(css(".forecast > *")) {
        expect card.y <= words.y and words.y + words.height <= card.y + card.height
      }

      expect not tab.overflows_horizontally(css("html, .forecast, .forecast *"))
    }
  }
}
