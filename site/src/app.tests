import test_tabs { open_tab }
import ./helpers { SilentSpeaker }

with test_tabs, Speaker = SilentSpeaker {}

test "random presses in the middle of a dance never break the page" {
  set_time_limit(2m)
  tab = open_tab("/")
  tab.set_frame_rate(10)
  tab.click("Dance")
  tab.run_random_steps(80)
}
