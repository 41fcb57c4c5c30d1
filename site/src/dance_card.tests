import test_tabs { css, open_tab }
import ./helpers { forecast, stamped }

with test_tabs

test "a dare is stamped once, and stays stamped after a reload" {
  tab = open_tab("/#8.hill.nobody.along")
  for size in ["14", "12", "14", "8"] { tab.type("Guests", size) }
  expect tab.count(css(".toast")) == 1
  tab.reload()
  expect stamped(tab) == ["Lucky seven"] and tab.is_visible("1 of 6 dares met")
}

test "somebody else's link earns no stamp, even with a new tune" {
  tab = open_tab("/#14.hill.nobody.along")
  tab.type("Tune", "Do re mi")
  expect tab.is_visible("0 of 6 dares met")
}

test "neither a link nor Undo stamps a dare, with or without a reload" {
  tab = open_tab("/")
  tab.visit("/#14.hill.nobody.along")
  tab.click("Clear")
  if each(false, true) { tab.reload() }
  tab.click("Undo")
  expect tab.is_visible("Home after 7 rounds") and tab.is_visible("0 of 6 dares met")
}

test "a stamp stays when the change that earned it is undone" {
  tab = open_tab("/#8.hill.nobody.corners.partners")
  tab.click("Call Grand chain")
  expect forecast(tab) == "Home after 1 round" and stamped(tab) == ["Short errand"]
  tab.click("Undo")
  expect forecast(tab) == "Home after 4 rounds" and stamped(tab) == ["Short errand"]
  tab.reload()
  expect stamped(tab) == ["Short errand"]
}
