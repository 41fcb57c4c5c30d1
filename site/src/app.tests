import test_tabs { css, open_tab, wait }
import ./helpers { SilentSpeaker, forecast, headline, left_footed }

with test_tabs, Speaker = SilentSpeaker {}

test "the first dance in README.md goes as it says" {
  tab = open_tab("/#8.hill.nobody")
  tab.set_frame_rate(10)
  expect forecast(tab) == "Nobody has left home yet"
  tab.click("Call Swap partners")
  expect forecast(tab) == "Home after 2 rounds"
  for button in ["Call Cross the circle", "Call Two along"] { tab.click(button) }

  expect forecast(tab) == "Home after 4 rounds"
  tab.click("Dance")
  wait(500ms)
  expect headline(tab) == "The opening melody"
  for words in [
    "The tune, reshuffled",
    "The tune, reshuffled",
    "The tune, reshuffled",
    "Homecoming!",
  ] {
    wait(5s)
    expect headline(tab) == words
  }

  tab.click(css(".choice", showing: "Dev"))
  expect forecast(tab) == "Home after 8 rounds"
  tab.click(css(".choice", showing: "Bo"))
  expect forecast(tab) == "This ring never gets home"
  tab.click("Undo")
  expect left_footed(tab) == "Dev" and tab.address() == "/#8.hill.3.partners.cross.along"
}

test "random presses in the middle of a dance never break the page" {
  set_time_limit(2m)
  tab = open_tab("/")
  tab.set_frame_rate(10)
  tab.click("Dance")
  tab.run_random_steps(80)
}
