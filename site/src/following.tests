import test_tabs { css, open_tab }
import ./helpers { SilentSpeaker, sung }
import ./synth { Speaker }

with test_tabs, Speaker = SilentSpeaker {}

test "a guest who's clicked sings their note, and stands out until everybody is followed" {
  tab = open_tab("/")
  tab.click(css(".guest", showing: "Cleo"))
  expect sung() == "G4" and tab.attribute("Follow Cleo", "aria-pressed") == "true"
  expect tab.texts(css(".guest:not(.faded) .name")) == ["Cleo"]
  expect tab.attribute(css("[data-round='1'] .route:not(.faded)"), "data-guest") == "2"
  tab.click(each("Everybody", "Follow Cleo"))
  expect tab.count(css(".faded")) == 0
}

test "nobody stays faded when the followed guest leaves" {
  tab = open_tab("/")
  tab.type("Guests", "10")
  tab.click("Follow Juno")
  tab.type("Guests", "8")
  expect tab.count(css(".faded")) == 0
}

test "a guest who's away from home still sings their own note" {
  tab = open_tab("/")
  tab.click("Round 1")
  tab.click("Follow Cleo")

  // Hana has begun the round's song.
  expect sung() == "D4 G4"
}
