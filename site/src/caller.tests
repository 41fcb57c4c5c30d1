import test_tabs { becomes_true, css, open_blank_tab, open_tab }
import ./changes { changes_of_dance, make, prepare_redo }
import ./helpers { SilentSpeaker, called, detail, forecast, headline, left_footed }
import ./synth { Speaker }

with test_tabs, Speaker = SilentSpeaker {}

test "every kind of change in mid-dance starts again from the opening" {
  set_time_limit(2m)
  change = each(changes_of_dance)
  tab = open_tab("/#8.hill.0.partners.chain.along")
  tab.click(css(".choice", showing: "Finn"))
  prepare_redo(tab)
  tab.click("Round 1")
  expect headline(tab) == "The tune, reshuffled"
  make(change, tab)
  expect headline(tab) == "The opening melody"
}

test "after the left feet change hands in mid-dance, the bow comes in the new forecast's round" {
  set_time_limit(2m)
  tab = open_tab("/")
  tab.set_frame_rate(10)
  tab.type("Tempo", "500")
  tab.click("Dance")
  expect becomes_true(10s, () => detail(tab).starts_with("Round 2 of 4 "))
  make(:left_feet, tab)
  expect forecast(tab) == "Home after 8 rounds"
  expect becomes_true(30s, () => headline(tab) == "Everybody's home. Take a bow!")
  expect detail(tab) == "Round 8 of 8 · 8 of 8 in place · spotlight clockwise"
}

test "a link that's opened is one step of Undo, with or without a reload" {
  tab = open_tab("/#8.hill.5.partners.cross.along")
  tab.click("Call Mirror")
  expect forecast(tab) == "This ring never gets home"
  tab.visit("/#10.bells.nobody.star")
  expect called(tab) == ["Star of three"] and forecast(tab) == "Home after 3 rounds"
  if each(false, true) { tab.reload() }
  expect tab.is_enabled("Undo")
  tab.click("Undo")
  expect tab.address() == "/#8.hill.5.partners.cross.along.mirror"
  tab.click("Undo")
  expect tab.address() == "/#8.hill.5.partners.cross.along"
  expect forecast(tab) == "Home after 4 rounds" and tab.is_disabled("Undo")
}

test "a damaged link leaves the dance, its place and its Undo as they were" {
  tab = open_tab("/")
  tab.click("Remove Two along")
  tab.click("Round 1")
  tab.visit("/#10.bells.nobody.sta")
  expect tab.is_visible("That link doesn't hold a whole dance.")
  expect tab.address() == "/#8.hill.5.partners.cross" and detail(tab).starts_with("Round 1 ")
  if each(false, true) { tab.reload() }
  tab.click("Undo")
  expect called(tab) == ["Swap partners", "Cross the circle", "Two along"]
  expect tab.is_disabled("Undo")
}

test "a dance that was cleared comes back with one Undo, even after two reloads" {
  tab = open_tab("/#12.bells.5.cast.star.mirror.chain.ends")
  expect forecast(tab) == "Home after 12 rounds"
  tab.click("Clear")
  tab.reload()
  tab.reload()
  expect tab.is_enabled("Undo")
  tab.click("Undo")
  expect called(tab) == ["Cast off", "Star of three", "Mirror", "Grand chain", "Head to foot"]
  expect tab.texts(css(".guest:has(.party-hat) .name")) == ["Finn"]
  expect forecast(tab) == "Home after 12 rounds" and tab.is_disabled("Undo")
  expect tab.address() == "/#12.bells.5.cast.star.mirror.chain.ends"
}

test "each tab keeps its own steps" {
  tab = open_tab("/#8.hill.5.partners.cross.along")
  make(:left_feet, tab)
  expect forecast(tab) == "Home after 8 rounds"
  second = open_tab("/#10.bells.nobody.star")
  expect second.is_disabled("Undo")
  second.click("Call Mirror")
  before = second.screen()
  tab.reload()
  tab.click("Undo")
  expect left_footed(tab) == "Finn"
  expect forecast(tab) == "Home after 4 rounds" and tab.is_disabled("Undo")
  expect second.screen() == before
}

test "the latest fifty steps last through a reload, and earlier ones until then" {
  set_time_limit(2m)
  (reloads, steps) = each((true, 50), (false, 55))
  tab = open_tab("/#8.hill.0")
  links = List.filled_by(56, i => "/#{8 + i / 8 % 5 * 2}.hill.{i % 8}")
  for address in links[1..] { tab.visit(address) }

  if reloads { tab.reload() }
  for step in 1..=steps {
    tab.click("Undo")
    expect tab.address() == links[55 - step]
  }

  expect tab.is_disabled("Undo")
}

test "Undo works in a browser that won't save" {
  tab = open_blank_tab()
  tab.set_storage_full(true)
  tab.visit("/#8.hill.5.partners.cross.along")
  tab.click("Clear")
  tab.visit("/#10.bells.nobody.star")
  tab.click("Undo")
  expect called(tab).is_empty()
  tab.click("Undo")
  expect called(tab) == ["Swap partners", "Cross the circle", "Two along"]
}

test "once a save has failed, a reload doesn't offer steps that skip a dance" {
  tab = open_tab("/#8.hill.0.star")
  tab.click("Call Mirror")
  tab.set_storage_full(true)
  tab.click("Call Cast off")
  tab.click("Call Cast off")
  tab.reload()
  expect tab.address() == "/#8.hill.0.star.mirror.cast.cast" and tab.is_disabled("Undo")
}

test "saved steps that can't be read are dropped, and the page opens as usual" {
  tab = open_blank_tab()
  tab.store(:session, "undo", each("", "null", `{"links":["8.hill.0.st`, `{"links":["9.hill.0"]}`))
  tab.visit("/#10.bells.nobody.star")
  expect forecast(tab) == "Home after 3 rounds" and tab.is_disabled("Undo")
  expect tab.count(css(".toast")) == 0
  tab.click("Clear")
  tab.reload()
  tab.click("Undo")
  expect called(tab) == ["Star of three"]
}
