import test_tabs { css, open_tab }
import ./helpers { called, forecast }

with test_tabs

test "a ready-made dance replaces the sheet, and can be undone" {
  (title, answer) = each(
    ("The Bell Ringers' Braid", "Home after 6 rounds"),
    ("Threes Against Fives", "Home after 15 rounds"),
    ("Elsa's Lost Again", "This ring never gets home"),
    ("The Whole Village", "Home after 48 rounds"),
    ("The Wandering Star", "Home after 8 rounds"),
  )
  tab = open_tab("/#10.bells.nobody.star")
  tab.click("Try a dance")
  tab.click(title)
  expect forecast(tab) == answer
  tab.click("Undo")
  expect called(tab) == ["Star of three"] and tab.address() == "/#10.bells.nobody.star"
}

test "a dance survives a reload, and its link can be copied" {
  tab = open_tab("/")
  tab.type("Guests", "12")
  tab.reload()
  expect tab.count(css(".guest")) == 12 and tab.value("Guests") == "12"
  tab.click("Copy link")
  expect (tab.copied() else "").ends_with("/#12.hill.5.partners.cross.along")
}

test "a link that's been cut short says so, and leaves a dance to play" {
  tab = open_tab("/#8.hill.5.partners.cro")
  expect tab.is_visible("That link doesn't hold a whole dance.")
  expect forecast(tab) == "Home after 4 rounds"
}
