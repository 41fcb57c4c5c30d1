import test_tabs { BrowserTab, css, open_tab, wait }
import ./helpers { SilentSpeaker, in_pager, open_explanations, open_phone }
import ./samples

with test_tabs, Speaker = SilentSpeaker {}

test "the largest dance fits a small phone" {
  tab = open_tab("/#16.bells.15" + ".cross.cast.star".repeat(4))
  tab.resize(340, 700)
  expect tab.count(css(".call")) == 12 and not tab.overflows_horizontally(css("html"))
}

test "the Dance button is on the first screen of a laptop and of a phone" {
  (width, height) = each((1280, 680), (390, 740))
  tab = open_tab("/")
  tab.resize(width, height)
  button = tab.bounding_box("Dance")
  expect button.y + button.height <= F64(height)
}

// Returns how far down the page each button of the transport and each figure's is, in pixels.
fn button_depths(tab: BrowserTab) -> List<F64> {
  top = tab.bounding_box(css("h1")).y
  tab.bounding_boxes(css(".transport button, .figures button")).map(it => (it.y - top).round())
}

test "no forecast or announcement moves the buttons below it, in any width of window" {
  set_time_limit(3m)
  tab = open_tab("/")
  tab.set_frame_rate(2)
  tab.resize(each(340, 390, 560, 1000, 1280), 800)
  depths = button_depths(tab)

  // These have each kind of forecast. Their steps have each kind of headline, and the longest.
  for (address, steps) in [
    ("/#8.hill.nobody", 0),
    ("/#8.hill.4.along", 0),
    (samples.reprise_and_lost_at_20, 0),
    (samples.reprise_and_lost_at_257, 0),
    (samples.lost_at_2103, 0),
    (samples.reprise_and_lost_at_1261, 0),
    (samples.long_with_reprise, 0),
    (samples.mirrored_reprise, 6),
    ("/#8.hill.7.mirror.cross", 3),
    ("/#8.hill.0.partners", 10),
    (samples.home_after_2940, 0),
  ] {
    tab.visit(address)
    expect button_depths(tab) == depths
    for _ in 0..steps {
      tab.click("Step")
      expect button_depths(tab) == depths
    }

    if steps > 0 { tab.click("Start over") }
  }

  for button in ["Page 246", "Previous page"] { tab.click(in_pager("below", button)) }

  tab.click("Round 2,929")
  expect button_depths(tab) == depths
}

test "naming the round that's repeated doesn't move the buttons below it" {
  set_time_limit(3m)
  tab = open_tab(samples.lost_at_1059)
  tab.set_frame_rate(2)
  tab.resize(each(340, 511, 615), 800)
  depths = button_depths(tab)
  tab.click(in_pager("above", "Page 89"))
  tab.click(css(".round-chart:last-child"))
  for _ in 0..6 {
    tab.click("Step")
    expect tab.has_text(css(".detail"), ", same as round 10 ") and button_depths(tab) == depths
  }
}

test "Tab shows every tooltip on the page, however many figures are called" {
  set_time_limit(2m)
  tab = open_tab("/#8.hill.nobody" + ".cross".repeat(each(0, 1, 11, 12)))
  var shown = Set<Text>()
  for _ in 0..tab.count(css("button, input, select, summary, a, [tabindex]")) {
    tab.press("tab")
    wait(500ms)
    for tip in tab.texts(css("[role=tooltip]")) { shown.add(tip) }
  }

  expect shown.size > 0 and shown.size == tab.count(css("[data-tip]"))
}

test "a finger can read every tooltip's words, and that leaves the dance alone" {
  set_time_limit(2m)
  address = "/#8.hill.5" + ".along".repeat(each(0, 1, 11, 12))
  tab = open_phone(address)
  tab.set_frame_rate(10)
  tab.tap("Dance")
  wait(500ms)
  before = tab.attribute(css(".beam"), "transform")
  open_explanations(tab)
  expect tab.is_visible("Pause") and tab.attribute(css(".beam"), "transform") == before

  // Each pass finds the tooltips that are left, and reads the first of them.
  var unread = "[data-tip]"
  while tab.count(css(unread)) > 0 {
    tip = tab.attribute(css("{unread}:nth-child(1 of {unread})"), "data-tip")
      else panic("it has one")
    expect tab.is_visible(tip)
    unread.add(":not([data-tip=\"{tip}\"])")
  }

  expect tab.address() == address and tab.is_disabled("Undo")
  expect not tab.overflows_horizontally(css("html"))
}

test "random presses in the middle of a dance never break the page" {
  set_time_limit(2m)
  tab = open_tab("/")
  tab.set_frame_rate(10)
  tab.click("Dance")
  tab.run_random_steps(80)
}
