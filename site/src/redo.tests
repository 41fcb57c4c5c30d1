// Whatever Undo replaces, Redo brings it back.
import test_tabs { css, open_tab }
import ./helpers { SilentSpeaker, forecast }
import ./synth { Speaker }

with test_tabs, Speaker = SilentSpeaker {}

test "one Undo too many is taken back by Redo, even after two reloads" {
  six_figures = "/#12.bells.5.cast.star.mirror.chain.ends.mirror"
  tab = open_tab("/#12.bells.5.cast.star.mirror.chain.ends")
  tab.click("Call Mirror")
  tab.click("Clear")
  expect tab.is_disabled("Redo")
  for _ in 0..2 { tab.click("Undo") }
  expect forecast(tab) == "Home after 12 rounds" and tab.is_disabled("Undo")
  for _ in 0..2 { tab.reload() }
  tab.click("Redo")
  expect tab.address() == six_figures
  expect tab.has_text(css(".loop"), "Round 32 ends just like round 4,")
  tab.click("Redo")
  expect tab.address() == "/#12.bells.5" and tab.is_disabled("Redo")
  tab.click("Undo")
  expect tab.address() == six_figures
}
