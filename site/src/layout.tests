// The page fits its window, and no change of words moves a button. test/widths.mjs tries many more
// widths, and chart.tests has the chart's own layout.
import test_tabs { BoundingBox, BrowserTab, css, open_tab, wait }
import ./helpers { SilentSpeaker, forecast, headline, in_pager, open_phone }
import ./samples
import ./synth { Speaker }

with test_tabs, Speaker = SilentSpeaker {}

test "the largest dance fits a small phone" {
  tab = open_tab("/#16.bells.15" + ".cross.cast.star".repeat(4))
  tab.resize(340, 700)
  expect tab.count(css(".call")) == 12 and not tab.overflows_horizontally(css("html"))
}

test "the Dance button is on the first screen of a laptop and of a phone" {
  (width, height) = each((1280, 680), (390, 740))
  tab = open_tab("/")
  tab.resize(width, height)
  button = tab.bounding_box("Dance")
  expect button.y + button.height <= F64(height)
}

// Returns where the buttons below the announcement and the forecast are on the page, however far
// it's scrolled. Those are the transport's four, Undo, Redo, Clear and the nine figures.
fn button_places(tab: BrowserTab) -> List<BoundingBox> {
  top = tab.bounding_box(css("main")).y
  boxes = tab.bounding_boxes(css(".transport button, .commands button, .figures button"))
  expect boxes.size == 16
  boxes.map(box => BoundingBox { ..box, y: (box.y - top).round() })
}

test "every kind of forecast is shown whole, above buttons that stay put, by touch and by mouse" {
  set_time_limit(3m)
  tab = if each(true, false) { open_phone("/") } else { open_tab("/") }
  for width in [320, 344, 360, 390, 412, 768, 1024] {
    tab.resize(width, 844)
    places = button_places(tab)
    for address in [
      "/#8.hill.5",
      "/#8.hill.5.partners.cross.along",
      "/#8.hill.5.partners.cross.along.mirror",
      samples.lost_at_2103,
      samples.reprise_and_lost_at_4,
      "/#8.twinkle.nobody.partners",
      samples.lost_at_2941,
    ] {
      tab.visit(address)
      expect button_places(tab) == places
      card = tab.bounding_box(css(".forecast"))
      for words in tab.bounding_boxes(css(".forecast > *")) {
        expect card.y <= words.y and words.y + words.height <= card.y + card.height
      }

      expect not tab.overflows_horizontally(css("html, .forecast, .forecast *"))
    }
  }
}

test "no forecast or announcement moves the buttons below it, in any width of window" {
  set_time_limit(3m)
  tab = open_tab("/")
  tab.set_frame_rate(2)
  tab.resize(each(340, 390, 560, 1000, 1280), 800)
  places = button_places(tab)

  // These have each kind of forecast. Their steps have each kind of headline, and the longest.
  for (address, steps) in [
    ("/#8.hill.nobody", 0),
    ("/#8.hill.4.along", 0),
    (samples.reprise_and_lost_at_20, 0),
    (samples.reprise_and_lost_at_257, 0),
    (samples.lost_at_2103, 0),
    (samples.reprise_and_lost_at_1261, 0),
    (samples.long_with_reprise, 0),
    (samples.mirrored_reprise, 6),
    ("/#8.hill.7.mirror.cross", 3),
    ("/#8.hill.0.partners", 10),
    (samples.home_after_2940, 0),
  ] {
    tab.visit(address)
    expect button_places(tab) == places
    for _ in 0..steps {
      tab.click("Step")
      expect button_places(tab) == places
    }

    if steps > 0 { tab.click("Start over") }
  }

  for button in ["Page 246", "Previous page"] { tab.click(in_pager("below", button)) }

  tab.click("Round 2,929")
  expect button_places(tab) == places
}

test "naming the round that's repeated doesn't move the buttons below it" {
  set_time_limit(3m)
  tab = open_tab(samples.lost_at_1059)
  tab.set_frame_rate(2)
  tab.resize(each(340, 511, 615), 800)
  places = button_places(tab)
  tab.click(in_pager("above", "Page 89"))
  tab.click(css(".round-chart:last-child"))
  for _ in 0..6 {
    tab.click("Step")
    expect tab.has_text(css(".detail"), ", same as round 10 ") and button_places(tab) == places
  }
}

test "a figure's button stays under the pointer when its call brings an early reprise" {
  tab = open_tab("/#8.scale.7.cast.mirror.cast")
  tab.resize(1280, 800)
  before = tab.bounding_box("Call Head to foot")
  tab.click("Call Head to foot")
  expect tab.has_text(css(".forecast .reprise"), "round 1:")
  expect tab.bounding_box("Call Head to foot") == before
}

test "Step stays under the pointer when a long headline is announced below a narrow floor" {
  tab = open_tab("/")
  tab.resize(1024, 768)
  before = tab.bounding_box("Step")
  for _ in 0..9 { tab.click("Step") }
  expect headline(tab) == "The right places, the wrong way round"
  expect tab.bounding_box("Step") == before
}

// The first Undo turns the forecast from a long loop's into a short homecoming's.
test "two taps on the spot where Undo is take back two calls" {
  tab = open_phone("/#16.hill.14.mirror.ends.chain")
  tab.resize(390, 844)
  for _ in 0..2 { tab.tap("Call Cast off") }

  (main, undo) = (tab.bounding_box(css("main")), tab.bounding_box("Undo"))
  (x, y) = (undo.x - main.x + undo.width / 2.0, undo.y - main.y + undo.height / 2.0)
  expect tab.bounding_box(css(".forecast")).y >= 0.0
  for _ in 0..2 {
    tab.finger_down(css("main"), x, y)
    tab.finger_up()
    wait(1s)
  }

  expect tab.address() == "/#16.hill.14.mirror.ends.chain"
  expect forecast(tab) == "Home after 8 rounds"
}
