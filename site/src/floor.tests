import math { tau }
import test_tabs { BrowserTab, css, open_tab, wait }
import ./dance { Dance }
import ./helpers { SilentSpeaker, heard }
import ./plain
import ./synth { Speaker }
import ./figures

with test_tabs, Speaker = SilentSpeaker {}

test "eight guests stand clockwise from the head, each wearing a note" {
  tab = open_tab("/")
  expect tab.texts(css(".guest .name")).join(" ") == "Ada Bo Cleo Dev Elsa Finn Gus Hana"
  expect tab.texts(css(".guest .note")).join(" ") == "C4 E4 G4 B4 C5 A4 F4 D4"
  expect tab.attribute(css(".guest", showing: "Ada"), "transform") == "translate(0.0 -220.0)"
  expect tab.attribute(css(".guest", showing: "Cleo"), "transform") == "translate(220.0 0.0)"
  expect tab.texts(css(".guest:has(.party-hat) .name")) == ["Finn"]
}

test "a guest's rug is at their home, in their color" {
  tab = open_tab("/")
  rug = tab.attribute(css(".rug[transform^='translate(220.0 0.0)']"), "style") else ""
  expect rug.contains("--hue: 102")
  expect tab.attribute(css(".figurine", showing: "G4"), "style") == rug
}

// Returns the numbers in an element's transform, such as "translate(220.0 0.0)".
fn transform(tab: BrowserTab, target: Str) -> List<F64> {
  text = tab.attribute(target, "transform") else ""
  inside = text.cut('(').1 else ""
  inside.cut(')').0.words().list().filter_map(word => word.to_float())
}

// Returns the place that's so many degrees clockwise from the head, if there's one within a degree.
fn place_at(degrees: F64, size: Int) -> Int? {
  nearest = (degrees * F64(size) / 360.0).round()
  if (degrees - nearest * 360.0 / F64(size)).abs() > 1.0 { return none }
  nearest.to_int().map(place => place.floor_mod(size))
}

fn drawn_place(tab: BrowserTab, guest: Int, size: Int) -> Int? {
  [x, y] = transform(tab, css(".guest", showing: guests.name(guest))) else return none
  place_at(x.atan2(-y) * 360.0 / tau, size)
}

// The scale tune gives each guest the next of these pitches.
const scale = [60, 62, 64, 65, 67, 69, 71, 72, 74, 76, 77, 79, 81, 83, 84, 86]

test "in every size of ring, the beam and the song go round the guests where the model has them" {
  set_time_limit(2m)
  size: figures.RingSize = each(8, 10, 12, 14, 16)
  left_footed = each(0, 2)
  ring = plain.rounds(Dance { size, figures: [:star, :chain], left_footed })[1]
  expect ring.is_backward == (left_footed == 0)
  tab = open_tab("/#{size}.scale.{left_footed}.star.chain")
  tab.set_frame_rate(20)
  tab.click("Round 1")

  // Each look comes early in its beat, before the beam swings on.
  wait(75ms)
  for guest in ring.melody() {
    expect drawn_place(tab, guest, size) == ring.place_of(guest)
    expect place_at(transform(tab, css(".beam"))[0], size) == ring.place_of(guest)
    expect tab.texts(css(".guest:has(.singing) .name")) == [guests.name(guest)]
    expect tab.count(css(".tone.sounding")) == 1
    wait(250ms)
  }

  voices = heard().filter(sound => sound.instrument is :guest(_))
  expect voices.map(sound => sound.pitch) == ring.melody().map(guest => scale[guest])
}

test "halfway through a Mirror, sixteen guests are drawn well apart, and they end in their places" {
  tab = open_tab("/#16.hill.{each("nobody", "0")}.mirror")
  tab.set_frame_rate(20)
  for _ in 0..2 { tab.click("Step") }
  wait(500ms)
  points = List.filled_by(16, guest => transform(tab, css(".guest", showing: guests.name(guest))))
  for guest, point in points {
    for other in points[..guest] {
      expect (point[0] - other[0]).abs() > 45.0 or (point[1] - other[1]).abs() > 45.0
    }
  }

  // The figure has the first half of its round in the chart.
  playhead = tab.attribute(css(".playhead"), "x") else ""
  expect playhead.replace("%", "").to_float()?.round() == 25.0
  wait(1s)
  for guest in 0..16 { expect drawn_place(tab, guest, 16) == 15 - guest }
}
