import test_tabs { css, open_tab, wait }
import ./helpers { SilentSpeaker }

with test_tabs, Speaker = SilentSpeaker {}

test "the largest dance fits a small phone" {
  tab = open_tab("/#16.bells.15" + ".cross.cast.star".repeat(4))
  tab.resize(340, 700)
  expect tab.count(css(".call")) == 12 and not tab.overflows_horizontally(css("html"))
}

test "the Dance button is on the first screen of a laptop and of a phone" {
  (width, height) = each((1280, 680), (390, 740))
  tab = open_tab("/")
  tab.resize(width, height)
  button = tab.bounding_box("Dance")
  expect button.y + button.height <= F64(height)
}

test "Tab shows every tooltip on the page, however many figures are called" {
  set_time_limit(2m)
  tab = open_tab("/#8.hill.nobody" + ".cross".repeat(each(0, 1, 11, 12)))
  var shown = Set<Text>()
  for _ in 0..tab.count(css("button, input, select, a, [tabindex]")) {
    tab.press("tab")
    wait(500ms)
    for tip in tab.texts(css("[role=tooltip]")) { shown.add(tip) }
  }

  expect shown.size > 0 and shown.size == tab.count(css("[data-tip]"))
}

test "random presses in the middle of a dance never break the page" {
  set_time_limit(2m)
  tab = open_tab("/")
  tab.set_frame_rate(10)
  tab.click("Dance")
  tab.run_random_steps(80)
}
