import test_tabs { css, open_tab, wait }
import ./helpers { SilentSpeaker, forecast, headline, sung }
import ./samples
import ./synth { Speaker }

with test_tabs, Speaker = SilentSpeaker {}

test "a mirrored ring sings the opening melody early, and that isn't called a homecoming" {
  tab = open_tab(samples.mirrored_reprise)
  expect forecast(tab) == "Home after 10 rounds"
    and tab.has_text(css(".forecast .reprise"), "round 1:")
  expect tab.texts(css(".choice strong")).join(" ") == "8 ∞ 10 ∞ ∞ ∞ ∞ ∞ 10"
  tab.click("Round 1")
  expect headline(tab) == "The right tune, the wrong places"
  wait(3s)
  expect sung() == "C4 D4 E4 F4 G4 A4 B4 C5" and headline(tab) == "Cast off!"
  tab.click(css(".choice", showing: "Nobody"))
  expect tab.count(css(".forecast .reprise")) == 0
}

test "a ring that never gets home can still bring back the opening melody" {
  tab = open_tab(samples.reprise_and_lost_at_20)
  expect forecast(tab) == "This ring never gets home"
    and tab.has_text(css(".forecast .reprise"), "round 9:")
}

test "a ring that never gets home is told its first repeat, and the rounds of its loop" {
  (address, words) = each(
    ("/#8.midnight.4.along", "Round 5 ends just like round 1, so rounds 2 to 5 repeat forever."),
    (
      "/#8.hill.1.partners.chain.corners",
      "Round 2 ends just like round 1, so round 2 alone repeats forever.",
    ),
    (
      samples.reprise_and_lost_at_4,
      "Round 4 ends just like round 2, so rounds 3 to 4 repeat forever.",
    ),
    (
      samples.lost_at_1681,
      "Round 1,681 ends just like round 1, so rounds 2 to 1,681 repeat forever.",
    ),
  )
  tab = open_tab(address)
  expect tab.texts(css(".count")) == ["∞"] and tab.texts(css(".forecast .loop")) == [words]
  expect tab.has_text(css(".forecast"), "Listen for round 3:")
    == (address == samples.reprise_and_lost_at_4)
  tab.click(css(".choice", showing: "Nobody"))
  expect tab.count(css(".forecast .loop")) == 0
}
