import test_tabs { css, open_tab, wait }
import ./helpers { SilentSpeaker, called, forecast, headline, standing }
import ./synth { Speaker }

with test_tabs, Speaker = SilentSpeaker {}

test "the forecast follows each change, and Undo takes each one back" {
  tab = open_tab("/")
  expect forecast(tab) == "Home after 4 rounds" and tab.is_disabled("Undo")
  tab.click("Clear")
  expect forecast(tab) == "Nobody has left home yet" and tab.is_disabled("Clear")
  tab.click("Call Star of three")
  expect forecast(tab) == "Home after 3 rounds" and tab.texts(css(".count")) == ["3"]
  tab.click("Call Cast off")
  tab.click("Remove Star of three")
  expect called(tab) == ["Cast off"] and forecast(tab) == "Home after 5 rounds"
  for _ in 0..4 { tab.click("Undo") }
  expect called(tab) == ["Swap partners", "Cross the circle", "Two along"]
}

test "dragging a figure changes the order, and can strand the ring" {
  tab = open_tab("/")
  tab.drag(css(".call", text: "Two along"), css(".call", text: "Cross the circle"))
  wait(1s)
  expect called(tab) == ["Swap partners", "Two along", "Cross the circle"]
  expect forecast(tab) == "This ring never gets home"
    and tab.has_text(css(".forecast"), "Finn trips it")
}

test "removing the figure that's being danced starts again from the opening" {
  set_time_limit(2m)
  tab = open_tab("/")
  tab.click("Dance")
  wait(4500ms)
  expect tab.texts(css(".call[aria-current].stumble")) == ["Two along"]
  tab.click("Remove Two along")
  expect standing(tab) == "Ada Bo Cleo Dev Elsa Finn Gus Hana"
  wait(2500ms)
  expect tab.texts(css(".call[aria-current]")) == ["Swap partners"]
}

test "a full round says so, until a figure is removed" {
  tab = open_tab("/")
  for _ in 0..9 { tab.click("Call Mirror") }
  expect tab.is_disabled("Call Mirror")
  expect tab.is_visible("A round holds 12 figures. Remove one to call another.")
  tab.click("Remove Two along")
  expect tab.is_enabled("Call Mirror")
}

test "an empty round never announces a homecoming" {
  tab = open_tab("/")
  tab.click("Clear")
  tab.click("Dance")
  wait(5s)
  expect headline(tab) == "The opening melody"
}

test "a figure's button draws just the dancers that it moves" {
  tab = open_tab("/")
  moving = "[aria-label='Call Head to foot'] g:not(.still)"
  expect tab.count(css(moving)) == 2
  expect tab.attribute(css("{moving}:first-child path"), "d")
    == "M 0.0 -220.0 Q 167.2 0.0 0.0 220.0"
}
