import test_tabs { css, open_tab, wait }
import ./helpers { SilentSpeaker, forecast, headline, sung }
import ./synth { Speaker }

with test_tabs, Speaker = SilentSpeaker {}

test "a mirrored ring sings the opening melody early, and that isn't called a homecoming" {
  tab = open_tab("/#8.scale.7.cast.mirror.cast.ends")
  expect forecast(tab) == "Home after 10 rounds" and tab.has_text(css(".reprise"), "round 1:")
  expect tab.texts(css(".choice strong")).join(" ") == "8 ∞ 10 ∞ ∞ ∞ ∞ ∞ 10"
  tab.click("Round 1")
  expect headline(tab) == "The right tune, the wrong places"
  wait(3s)
  expect sung() == "C4 D4 E4 F4 G4 A4 B4 C5" and headline(tab) == "Cast off!"
  tab.click(css(".choice", showing: "Nobody"))
  expect tab.count(css(".reprise")) == 0
}

test "a ring that never gets home can still bring back the opening melody" {
  tab = open_tab("/#8.scale.2.partners.star.cast.ends.cast")
  expect forecast(tab) == "This ring never gets home" and tab.has_text(css(".reprise"), "round 9:")
}

test "a figure's button stays under the pointer when its call brings an early reprise" {
  tab = open_tab("/#8.scale.7.cast.mirror.cast")
  tab.resize(1280, 800)
  before = tab.bounding_box("Call Head to foot")
  tab.click("Call Head to foot")
  expect tab.has_text(css(".reprise"), "round 1:")
  expect tab.bounding_box("Call Head to foot") == before
}
