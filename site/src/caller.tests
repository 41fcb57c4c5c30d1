import test_tabs { becomes_true, css, open_tab }
import ./changes { changes_of_dance, make, prepare_redo }
import ./helpers { SilentSpeaker, detail, forecast, headline }
import ./synth { Speaker }

with test_tabs, Speaker = SilentSpeaker {}

test "every kind of change in mid-dance starts again from the opening" {
  set_time_limit(2m)
  change = each(changes_of_dance)
  tab = open_tab("/#8.hill.0.partners.chain.along")
  tab.click(css(".choice", showing: "Finn"))
  prepare_redo(tab)
  tab.click("Round 1")
  expect headline(tab) == "The tune, reshuffled"
  make(change, tab)
  expect headline(tab) == "The opening melody"
}

test "after the left feet change hands in mid-dance, the bow comes in the new forecast's round" {
  set_time_limit(2m)
  tab = open_tab("/")
  tab.set_frame_rate(10)
  tab.type("Tempo", "500")
  tab.click("Dance")
  expect becomes_true(10s, () => detail(tab).starts_with("Round 2 of 4 "))
  make(:left_feet, tab)
  expect forecast(tab) == "Home after 8 rounds"
  expect becomes_true(30s, () => headline(tab) == "Everybody's home. Take a bow!")
  expect detail(tab) == "Round 8 of 8 · 8 of 8 in place · spotlight clockwise"
}
