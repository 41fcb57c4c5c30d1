import test_tabs { css, open_tab, wait }
import ./helpers { SilentSpeaker, open_explanations, open_phone }

with test_tabs, Speaker = SilentSpeaker {}

test "Tab shows every tooltip on the page, however many figures are called" {
  set_time_limit(2m)
  tab = open_tab("/#8.hill.nobody" + ".cross".repeat(each(0, 1, 11, 12)))
  var shown = Set<Text>()
  for _ in 0..tab.count(css("button, input, select, summary, a, [tabindex]")) {
    tab.press("tab")
    wait(500ms)
    for tip in tab.texts(css("[role=tooltip]")) { shown.add(tip) }
  }

  expect shown.size > 0 and shown.size == tab.count(css("[data-tip]"))
}

test "a finger can read every tooltip's words, and that leaves the dance alone" {
  set_time_limit(2m)
  address = "/#8.hill.5" + ".along".repeat(each(0, 1, 11, 12))
  tab = open_phone(address)
  tab.set_frame_rate(10)
  tab.tap("Dance")
  wait(500ms)
  before = tab.attribute(css(".beam"), "transform")
  open_explanations(tab)
  expect tab.is_visible("Pause") and tab.attribute(css(".beam"), "transform") == before

  // Each pass finds the tooltips that are left, and reads the first of them.
  var unread = "[data-tip]"
  while tab.count(css(unread)) > 0 {
    tip = tab.attribute(css("{unread}:nth-child(1 of {unread})"), "data-tip")
      else panic("it has one")
    expect tab.is_visible(tip)
    unread.add(":not([data-tip=\"{tip}\"])")
  }

  expect tab.address() == address and tab.is_disabled("Undo")
  expect not tab.overflows_horizontally(css("html"))
}

test "random presses in the middle of a dance never break the page" {
  set_time_limit(2m)
  tab = open_tab("/")
  tab.set_frame_rate(10)
  tab.click("Dance")
  tab.run_random_steps(80)
}
