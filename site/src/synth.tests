import test_tabs { open_tab, wait }
import ./helpers { headline }

// Making an AudioContext moves this test to Chromium.
test "a real browser plays a song, the band and a stumble without complaint" with test_tabs {
  tab = open_tab("/")
  tab.set_frame_rate(20)
  tab.click("Dance")
  wait(6s)
  expect headline(tab) == "The tune, reshuffled" and tab.browser_messages().is_empty()
}
