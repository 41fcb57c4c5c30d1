// Twinkle, twinkle is the one tune in which guests share notes.
import test_tabs { BrowserTab, css, open_tab, role, wait }
import ./dance { Dance }
import ./figures { RingSize }
import ./helpers {
  SilentSpeaker, ask_for, detail, forecast, headline, heard, offer, offered, stamped, sung,
}
import ./plain
import ./synth { Speaker }
import ./tunes
import ./guests

with test_tabs, Speaker = SilentSpeaker {}

const song = "C4 C4 G4 G4 A4 A4 G4 G4 F4 F4 E4 E4 D4 D4 C4 C4"

fn worn(tab: BrowserTab) -> Text { tab.texts(css(".guest .note")).join(" ") }

fn charted(tab: BrowserTab, round: Int) -> Text? {
  tab.attribute(css("[data-round='{round}']"), "aria-description")
}

test "it's last in the list, and the guests wear its notes and ring them out a beat apiece" {
  tab = open_tab("/#16.twinkle.nobody")
  tab.set_frame_rate(20)
  expect tab.texts(css(".settings label:last-child option"))
    == ["Over the hill", "Do re mi", "Wedding bells", "Midnight zigzag", "Twinkle, twinkle"]
  expect tab.value("Tune") == "twinkle" and worn(tab) == song
  tab.click("Dance")
  wait(3900ms)
  expect sung() == song and heard().count(sound => sound.instrument is :guest(:bell)) == 16
  tab.type("Guests", "10")
  expect worn(tab) == "C4 C4 G4 G4 A4 A4 G4 G4 F4 F4" and charted(tab, 0) == worn(tab)
}

test "choosing it is one step of Undo, and it falls apart and comes back for the homecoming" {
  tab = open_tab("/#8.hill.5.partners.cross.along")
  tab.set_frame_rate(10)
  tab.type("Tune", "Twinkle, twinkle")
  expect tab.address() == "/#8.twinkle.5.partners.cross.along"
  expect forecast(tab) == "Home after 4 rounds" and charted(tab, 1) == "G4 A4 A4 G4 G4 C4 C4 G4"
  tab.click("Round 4, home")
  expect headline(tab) == "Homecoming!"
  wait(3s)
  expect sung() == "C4 C4 G4 G4 A4 A4 G4 G4" and headline(tab) == "Everybody's home. Take a bow!"
  tab.reload()
  tab.click("Undo")
  expect tab.value("Tune") == "hill" and tab.is_disabled("Undo")
  expect tab.texts(css(".guest[transform='translate(155.6 -155.6)'] text")) == ["E4", "Bo"]
}

test "the band plays it in C major" {
  tab = open_tab("/#8.twinkle.5.partners.cross.along")
  tab.set_frame_rate(10)
  tab.click("Dance")
  wait(6s)
  guitar = heard().filter(sound => sound.instrument is :guitar)
  expect guitar.map(sound => tunes.note_name(sound.pitch)).join(" ")
    == "A3 C4 E4 A4 F3 A3 C4 F4 G4 D4 B3 G3"
}

test "a lost ring has the same loop as in any tune" {
  tab = open_tab("/#8.twinkle.4.along")
  expect forecast(tab) == "This ring never gets home"
  expect tab.has_text(css(".forecast .loop"), "rounds 2 to 5 repeat")
  tab.click("Round 3, in the loop")
  expect detail(tab).ends_with("spotlight counterclockwise")
  wait(3s)
  expect sung() == "G4 A4 A4 G4 G4 C4 C4 G4" and charted(tab, 3) == sung()
}

test "choosing it in the middle of a round keeps the dance going, and the offers" {
  tab = open_tab("/#8.hill.5.partners.cross.along.mirror")
  tab.set_frame_rate(10)
  tab.click("Dance")
  ask_for(tab, "8")
  wait(3400ms)
  offers = offered(tab)
  playhead = tab.attribute(css(".playhead"), "x")
  tab.type("Tune", "Twinkle, twinkle")
  expect headline(tab) == "Cross the circle!" and tab.attribute(css(".playhead"), "x") == playhead
  wait(4500ms)
  expect sung() == "C4 E4 G4 B4 C5 A4 F4 D4 A4 G4 G4 C4 C4 G4 G4 A4"
  expect offers.size == 5 and offered(tab) == offers
  tab.click(offer(3))
  expect tab.address() == "/#8.twinkle.5.partners.cross.along.cast"
  expect forecast(tab) == "Home after 8 rounds"
}

test "each guest sings the note that they wear, in every round and every size of ring" {
  set_time_limit(2m)
  size: RingSize = each(8, 10, 12, 14, 16)
  rings = plain.rounds(Dance { size, figures: [:star], left_footed: 0 })
  expect rings.any(ring => ring.is_backward)
  notes = song.words().list()
  tab = open_tab("/#{size}.twinkle.0.star")
  tab.set_frame_rate(20)
  for round, ring in rings {
    tab.click(css("[data-round='{round}']"))
    wait(75ms)
    for guest in ring.melody() {
      expect tab.texts(css(".guest:has(.singing) text")) == [notes[guest], guests.name(guest)]
      expect sung().ends_with(notes[guest]) and tab.count(css(".tone.sounding")) == 1
      wait(250ms)
    }
  }

  expect sung().words().list().size == rings.size * size
}

test "the opening melody is announced when it's heard, though other guests sing it" {
  tab = open_tab("/#8.hill.nobody.partners")
  tab.set_frame_rate(10)
  tab.click("Round 1")
  expect headline(tab) == "The tune, reshuffled" and tab.count(css(".forecast .reprise")) == 0
  tab.type("Tune", "Twinkle, twinkle")
  expect headline(tab) == "The right tune, the wrong places" and charted(tab, 1) == charted(tab, 0)
  expect forecast(tab) == "Home after 2 rounds"
    and tab.has_text(css(".forecast .reprise"), "round 1:")
  tab.click("Undo")
  expect headline(tab) == "The tune, reshuffled" and tab.count(css(".forecast .reprise")) == 0
}

test "the right tune from the wrong places isn't a homecoming, however often it comes" {
  tab = open_tab("/#16.twinkle.nobody.star")
  expect forecast(tab) == "Home after 3 rounds"
    and tab.has_text(css(".forecast .reprise"), "round 1:")
  for round in 1..=2 {
    tab.click("Round {round}")
    expect headline(tab) == "The right tune, the wrong places"
  }

  tab.click("Round 3, home")
  expect headline(tab) == "Homecoming!"
}

test "a figure that brings it back from the wrong places earns a stamp, and choosing it doesn't" {
  tab = open_tab("/#8.hill.nobody.partners")
  tab.type("Tune", "Twinkle, twinkle")
  tab.click("Clear")
  expect tab.is_visible("0 of 6 dares met")
  tab.click("Call Swap partners")
  expect stamped(tab) == ["The impostors"]
}

test "The Wandering Star is the last ready-made dance, and its song is back only when it's home" {
  tab = open_tab("/")
  expect worn(tab) == "C4 E4 G4 B4 C5 A4 F4 D4"
  tab.click("Try a dance")
  expect tab.texts(role(:menuitem)).last() == "The Wandering Star"
  tab.click("The Wandering Star")
  expect tab.address() == "/#16.twinkle.nobody.along" and forecast(tab) == "Home after 8 rounds"
  expect charted(tab, 2) == "D4 D4 C4 C4 C4 C4 G4 G4 A4 A4 G4 G4 F4 F4 E4 E4"
  expect tab.count(css(".forecast .reprise")) == 0 and tab.is_visible("0 of 6 dares met")

  tones = tab.bounding_boxes(css("[data-round='0'] .tone"))
  (ada, cleo, elsa, ivo) = (tones[0], tones[2], tones[4], tones[8])
  expect elsa.y < cleo.y < ivo.y < ada.y
}
