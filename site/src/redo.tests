// Whatever Undo replaces, Redo brings it back.
import test_tabs { css, open_blank_tab, open_tab, wait }
import ./helpers { SilentSpeaker, ask_for, detail, forecast, headline, left_footed, offer, offered }
import ./synth { Speaker }

with test_tabs, Speaker = SilentSpeaker {}

test "one Undo too many is taken back by Redo, even after two reloads" {
  six_figures = "/#12.bells.5.cast.star.mirror.chain.ends.mirror"
  tab = open_tab("/#12.bells.5.cast.star.mirror.chain.ends")
  tab.click("Call Mirror")
  tab.click("Clear")
  expect tab.is_disabled("Redo")
  for _ in 0..2 { tab.click("Undo") }
  expect forecast(tab) == "Home after 12 rounds" and tab.is_disabled("Undo")
  for _ in 0..2 { tab.reload() }
  tab.click("Redo")
  expect tab.address() == six_figures
  expect tab.has_text(css(".loop"), "Round 32 ends just like round 4,")
  tab.click("Redo")
  expect tab.address() == "/#12.bells.5" and tab.is_disabled("Redo")
  tab.click("Undo")
  expect tab.address() == six_figures
}

test "a damaged link leaves what could be redone, and a call ends it" {
  tab = open_tab("/#8.hill.5.partners.cross.along")
  tab.click(css(".choice", showing: "Dev"))
  tab.click("Undo")
  tab.visit("/#10.bells.nobody.sta")
  expect tab.is_visible("That link doesn't hold a whole dance.")
  tab.click("Redo")
  expect left_footed(tab) == "Dev"
  expect forecast(tab) == "Home after 8 rounds"
  tab.click("Undo")
  tab.click("Call Head to foot")
  expect tab.is_disabled("Redo")
  tab.reload()
  expect tab.is_disabled("Redo")
}

test "with full storage, Redo starts the dance again, takes the offers away and stamps no dare" {
  set_time_limit(2m)
  tab = open_blank_tab()
  tab.set_storage_full(true)
  tab.visit("/#8.hill.nobody.cross")
  tab.set_frame_rate(10)
  ask_for(tab, "7")
  tab.click(offer(2))
  for button in ["Undo", "Dance"] { tab.click(button) }

  ask_for(tab, "7")
  wait(2400ms)
  expect offered(tab).size == 5 and headline(tab) == "Cross the circle!"
  tab.click("Redo")
  expect tab.address() == "/#8.hill.nobody.cross.cast" and forecast(tab) == "Home after 7 rounds"
  expect headline(tab) == "The opening melody" and offered(tab).is_empty()
  expect tab.is_visible("0 of 6 dares met") and tab.count(css(".toast")) == 0
  tab.click("Undo")
  tab.reload()
  expect tab.is_disabled("Redo")
}

test "redoing a change of tune keeps the dance's place and its offers" {
  tab = open_tab("/#8.hill.5.partners.cross.along")
  tab.type("Tune", "Do re mi")
  for button in ["Undo", "Round 1"] { tab.click(button) }

  ask_for(tab, "8")
  tab.click("Redo")
  expect tab.address() == "/#8.scale.5.partners.cross.along"
  expect detail(tab).starts_with("Round 1 ") and offered(tab).size == 5
}

test "each tab has its own Redo" {
  tab = open_tab("/#8.hill.0.star")
  for button in ["Call Mirror", "Undo"] { tab.click(button) }

  second = open_tab("/#8.hill.0.star")
  expect second.is_disabled("Redo")
  second.click("Clear")
  tab.reload()
  tab.click("Redo")
  expect tab.address() == "/#8.hill.0.star.mirror" and second.address() == "/#8.hill.0"
}

test "a reload while the address lags behind a burst of Undos leaves what could be redone" {
  tab = open_tab("/#8.hill.2")
  saved = `{"links":["8.hill.0"],"undone":["8.hill.1","8.hill.2","8.hill.3"]}`
  tab.store(:session, "undo", saved, is_heard: false)
  tab.reload()
  expect tab.address() == "/#8.hill.2" and tab.is_enabled("Redo")
  for guest in 1..=3 {
    tab.click("Redo")
    expect tab.address() == "/#8.hill.{guest}"
  }

  // A link ends them, even in a page that was reloaded.
  tab.click("Undo")
  tab.visit("/#8.hill.7")
  expect tab.is_disabled("Redo")
}
