// The page opens with three figures at four beats a second. So a figure takes a second, a song
// takes two, and a round takes five.
import test_tabs { css, open_tab, wait }
import ./helpers { SilentSpeaker, detail, headline, standing }
import ./synth { Speaker }

with test_tabs, Speaker = SilentSpeaker {}

const opening = "Ada Bo Cleo Dev Elsa Finn Gus Hana"

test "Step dances one phrase at a time, and Finn reverses a figure only from the head" {
  tab = open_tab("/")
  for (ring, next) in [
    (opening, "Swap partners!"),
    ("Bo Ada Dev Cleo Finn Elsa Hana Gus", "Cross the circle!"),
    ("Finn Elsa Hana Gus Bo Ada Dev Cleo", "Two along, reversed by Finn!"),
    ("Hana Gus Bo Ada Dev Cleo Finn Elsa", "The tune, reshuffled"),
    ("Hana Gus Bo Ada Dev Cleo Finn Elsa", "Swap partners!"),
  ] {
    tab.click("Step")
    wait(3s)
    expect standing(tab) == ring and headline(tab) == next
  }

  expect detail(tab) == "Round 2 of 4 · 0 of 8 in place · spotlight counterclockwise"
}

test "the homecoming is announced only once the places and the direction both match" {
  tab = open_tab("/")
  tab.set_frame_rate(20)
  tab.click("Dance")
  wait(11s)
  expect standing(tab) == opening and headline(tab) == "The right places, the wrong way round"
  expect detail(tab) == "Round 2 of 4 · 8 of 8 in place · spotlight counterclockwise"
  wait(10s)
  expect standing(tab) == opening and headline(tab) == "Homecoming!"
  wait(10s)
  expect headline(tab) == "Everybody's home. Take a bow!" and tab.is_disabled("Step")
  expect detail(tab) == "Round 4 of 4 · 8 of 8 in place · spotlight clockwise"
  tab.click("Dance again")
  expect headline(tab) == "The opening melody" and tab.is_visible("Pause")
}

test "the guest in the beam is the one who sings, whichever way it goes" {
  tab = open_tab("/")
  tab.click("Dance")
  wait(540ms)
  expect tab.attribute(css(".beam"), "transform") == "rotate(90.0)"
  expect tab.attribute(css(".arrow"), "transform") == "scale(1 1)"
  expect tab.texts(css(".guest:has(.singing) .name")) == ["Cleo"]
  wait(5s)
  expect tab.attribute(css(".beam"), "transform") == "rotate(270.0)"
  expect tab.attribute(css(".arrow"), "transform") == "scale(-1 1)"
  expect tab.texts(css(".guest:has(.singing) .name")) == ["Finn"]
}

test "Pause holds a figure half done, and Start over sends everybody back" {
  tab = open_tab("/")
  tab.click("Dance")
  wait(3500ms)
  tab.click("Pause")
  wait(10s)
  expect standing(tab) == "" and headline(tab) == "Cross the circle!"
  tab.click("Start over")
  expect standing(tab) == opening and tab.is_disabled("Start over")
}

test "quick presses of Step skip ahead, as far as the bow" {
  tab = open_tab("/")
  for _ in 0..3 { tab.click("Step") }
  expect headline(tab) == "Cross the circle!"
  for _ in 0..15 { tab.click("Step") }
  expect tab.is_visible("Dance again") and standing(tab) == opening
}

test "twice the tempo takes half the time" {
  tab = open_tab("/")
  tab.type("Tempo", "480")
  tab.click("Dance")
  wait(2250ms)
  expect headline(tab) == "Two along, reversed by Finn!"
}

test "the count of guests in place leaves out just those who have moved" {
  tab = open_tab("/#10.hill.nobody.star")
  tab.click("Round 1")
  expect detail(tab) == "Round 1 of 3 · 7 of 10 in place · spotlight clockwise"
}
