import test_tabs { css, open_tab, wait }
import ./helpers { SilentSpeaker, forecast, headline, left_footed, sung }
import ./synth { Speaker }

with test_tabs, Speaker = SilentSpeaker {}

test "each guest's button says what their left feet would do, and gives them the hat" {
  tab = open_tab("/")
  expect tab.texts(css(".choice strong")).join(" ") == "4 8 ∞ ∞ 8 8 4 4 8"
  tab.click(css(".choice", showing: "Dev"))
  expect forecast(tab) == "Home after 8 rounds"
  expect left_footed(tab) == "Dev"
  expect tab.texts(css(".guest:has(.party-hat) .name")) == ["Dev"]
  tab.click(css(".choice", showing: "Nobody"))
  expect tab.count(css(".party-hat")) == 0
  tab.click("Clear")
  expect tab.texts(css(".choice strong")).join(" ") == "? ? ? ? ? ? ? ? ?"
  expect tab.texts(css(".count")) == ["?"] and tab.count(css(".forecast .reprise")) == 0
}

test "shrinking the ring in mid-dance sends a left-footed latecomer away" {
  tab = open_tab("/")
  tab.type("Guests", "16")
  tab.click(css(".choice", showing: "Pia"))
  tab.click("Dance")
  wait(3900ms)
  expect tab.texts(css(".guest:has(.singing) .name")) == ["Pia"]
  tab.type("Guests", "8")
  wait(1s)
  expect tab.count(css(".guest")) == 8
  expect left_footed(tab) == "Nobody"
}

test "a new tune changes the notes without interrupting the dance" {
  tab = open_tab("/")
  tab.click("Dance")
  wait(900ms)
  tab.type("Tune", "Do re mi")
  wait(1500ms)
  expect sung() == "C4 E4 G4 B4 G4 A4 B4 C5" and headline(tab) == "Swap partners!"
  expect tab.texts(css(".guest .note")).join(" ") == "C4 D4 E4 F4 G4 A4 B4 C5"
}
