import test_tabs { BrowserTab, css, open_tab, wait }
import ./changes { changes_of_dance, make, prepare_redo }
import ./helpers {
  SilentSpeaker, ask_for, detail, forecast, headline, offer, offered, open_phone, stamped,
}
import ./samples
import ./synth { Speaker }

with test_tabs, Speaker = SilentSpeaker {}

const field = "Rounds wanted"
const lost_dance = "/#8.hill.5.partners.cross.along.mirror"

fn status(tab: BrowserTab) -> Text { tab.texts(css("#way-home-status")).join("") }

test "an offer gives the count that it promised, as one step of Undo" {
  tab = open_tab(lost_dance)
  expect forecast(tab) == "This ring never gets home" and tab.value(field) == "8"
  tab.click("Round 1")
  tab.click("Ask for offers")
  wait(100ms)
  expected: List<Text> = [
    "Replace figure 3 with Swap corners 8 rounds",
    "Replace figure 3 with Head to foot 8 rounds",
    "Replace figure 4 with Cast off 8 rounds",
    "Remove figure 3 4 rounds",
    "Remove figure 4 4 rounds",
  ]

  expect offered(tab) == expected and tab.is_disabled("Undo") and tab.address() == lost_dance
  tab.type("Tune", "Do re mi")
  expect offered(tab) == expected and detail(tab).starts_with("Round 1 ")
  tab.click(offer(3))
  expect tab.address() == "/#8.scale.5.partners.cross.along.cast"
  expect forecast(tab) == "Home after 8 rounds" and headline(tab) == "The opening melody"
  expect offered(tab).is_empty() and status(tab) == ""
  tab.reload()
  tab.click("Undo")
  expect tab.address() == "/#8.scale.5.partners.cross.along.mirror"
}

test "an offer stamps no dare, though the same change of one's own does" {
  tab = open_tab("/#8.hill.nobody.cross")
  ask_for(tab, "7")
  expect offered(tab) == [
    "Add Cast off as figure 1 7 rounds",
    "Add Cast off as figure 2 7 rounds",
    "Add Star of three as figure 1 6 rounds",
    "Add Star of three as figure 2 6 rounds",
    "Replace figure 1 with Cast off 5 rounds",
  ]

  tab.click(offer(2))
  expect forecast(tab) == "Home after 7 rounds" and tab.is_visible("0 of 6 dares met")
  tab.click("Undo")
  tab.click("Call Cast off")
  expect stamped(tab) == ["Lucky seven"]
}

test "changes that give the same figures are one offer, and an empty round can only be added to" {
  tab = open_tab("/#8.hill.nobody.star.star")
  ask_for(tab, "3")
  expect offered(tab) == [
    "Remove figure 1 3 rounds",
    "Replace figure 1 with Head to foot 4 rounds",
    "Replace figure 2 with Head to foot 4 rounds",
    "Add Head to foot as figure 1 4 rounds",
    "Add Cast off as figure 1 4 rounds",
  ]

  tab.click("Clear")
  expect offered(tab).is_empty()
  tab.click("Ask for offers")
  wait(100ms)
  expect offered(tab) == [
    "Add Star of three as figure 1 3 rounds",
    "Add Swap partners as figure 1 2 rounds",
    "Add Cross the circle as figure 1 2 rounds",
    "Add Swap corners as figure 1 2 rounds",
    "Add Mirror as figure 1 2 rounds",
  ]
}

test "a ring that no change gets home is told so, and a bad number gets a message" {
  tab = open_tab(samples.lost_with_no_offers)
  expect tab.has_text(css(".forecast"), "rounds 2 to 61 repeat")
  ask_for(tab, "8")
  expect status(tab) == "No single change gets this ring home." and offered(tab).is_empty()
  for address in [tab.address(), lost_dance] {
    tab.visit(address)
    for number in ["0", "10,000", "2.5", "eight", ""] {
      ask_for(tab, number)
      expect status(tab) == "Give a whole number of rounds, from 1 to 9,999."
      expect offered(tab).is_empty() and tab.attribute(field, "aria-invalid") == "true"
    }
  }
}

// Asks for 12 rounds, and interrupts either the search or its offers. The field then holds
// `number`.
fn expect_offers_go(is_answered: Bool, number: Str, interrupt: fn(BrowserTab)) {
  tab = open_tab("/#8.hill.5.partners.cross.along")
  tab.click("Call Mirror")
  prepare_redo(tab)
  tab.type(field, "12")
  tab.click("Ask for offers")
  expect status(tab) == "Trying every single change…"
  if is_answered { wait(100ms) }
  expect offered(tab).size == if is_answered { 5 } else { 0 }
  interrupt(tab)
  expect offered(tab).is_empty() and status(tab) == "" and tab.value(field) == number

  // Nor do they come back with the dance and the number that they were for.
  tab.visit(lost_dance)
  tab.type(field, "12")
  wait(6s)
  expect offered(tab).is_empty() and status(tab) == ""
}

test "any change to the dance takes the offers away, and stops a search" {
  set_time_limit(2m)
  change = each(changes_of_dance)
  expect_offers_go(each(true, false), "12", tab => make(change, tab))
}

test "editing the number takes the offers away, and stops a search" {
  expect_offers_go(each(true, false), "13", tab => tab.type(field, "13"))
}

test "a new tune keeps the offers and the search, whether it's picked, linked to or undone" {
  tab = open_tab(lost_dance)
  tab.click("Ask for offers")
  tab.type("Tune", "Do re mi")
  wait(100ms)
  before = offered(tab)
  tab.visit("/#8.bells.5.partners.cross.along.mirror")
  tab.click("Undo")
  expect before.size == 5 and offered(tab) == before
}

test "only the latest of several quick questions is answered" {
  tab = open_tab("/#8.hill.nobody.cross")
  tab.click("Ask for offers")
  tab.click("Ask for offers")
  tab.click("Clear")
  tab.type(field, "3")
  tab.click("Ask for offers")
  wait(6s)
  expect offered(tab).first() == "Add Star of three as figure 1 3 rounds"
}

test "asking again leaves the offers that are showing" {
  tab = open_tab(lost_dance)
  ask_for(tab, "8")
  before = offered(tab)
  tab.click("Ask for offers")
  expect before.size == 5 and offered(tab) == before
}

test "the keyboard can ask and take an offer, and keeps its place" {
  tab = open_tab("/#8.hill.nobody.cross")
  tab.type(field, "7")
  tab.press("enter")
  wait(100ms)
  for key in ["tab", "tab", "tab", "enter"] { tab.press(key) }
  expect tab.address() == "/#8.hill.nobody.cross.cast"
  tab.press("tab")
  expect tab.is_focused(field)
}

test "a finger can ask about a long dance while it plays, and the offers fit a small phone" {
  set_time_limit(2m)
  tab = open_phone(samples.home_after_1470)
  tab.resize(340, 700)
  tab.set_frame_rate(10)
  tab.tap("Dance")
  tab.type(field, "1,000")
  tab.tap("Ask for offers")
  wait(4500ms)
  expect tab.is_visible("Pause") and headline(tab) == "Cast off!"
  expect offered(tab) == [
    "Remove figure 8 280 rounds",
    "Remove figure 4 240 rounds",
    "Replace figure 2 with Cast off 180 rounds",
    "Replace figure 3 with Cross the circle 132 rounds",
    "Replace figure 8 with Swap partners 126 rounds",
  ]

  expect not tab.overflows_horizontally(css("html, .offer, .offer span"))
  expect tab.bounding_boxes(css(".offer")).all(it => it.x >= 0.0 and it.x + it.width <= 340.0)
  tab.tap("Ask for offers")
  tab.tap(css(".choice", showing: "Ada"))
  expect offered(tab).is_empty()
  wait(6s)
  expect offered(tab).is_empty()
}

test "a finger can take an offer, whose count has its comma" {
  tab = open_phone(samples.one_short_of_1470)
  tab.type(field, "1470")
  tab.tap("Ask for offers")
  wait(100ms)
  expect offered(tab)[0].ends_with(" 1,470 rounds")
  tab.tap(offer(1))
  expect forecast(tab) == "Home after 1,470 rounds"
}
