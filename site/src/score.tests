import test_tabs { open_tab, wait }
import ./helpers { SilentSpeaker, heard, sung }
import ./synth { Speaker }

with test_tabs, Speaker = SilentSpeaker {}

const opening = "C4 E4 G4 B4 C5 A4 F4 D4"

test "each round has its own melody, until the opening one comes back" {
  tab = open_tab("/")
  tab.set_frame_rate(each(7, 30))
  tab.type("Tempo", "500")
  tab.click("Dance")
  wait(30s)
  expect sung()
    == [
      opening,
      "D4 C5 A4 G4 B4 C4 E4 F4",
      "C4 D4 F4 A4 C5 B4 G4 E4",
      "D4 F4 E4 C4 B4 G4 A4 C5",
      opening,
    ].join(" ")
  expect heard().count(sound => sound.instrument is :slide_whistle) == 2
}

test "the guitar climbs through a figure, and tumbles down a reversed one" {
  tab = open_tab("/")
  tab.click("Dance")
  wait(6s)
  guitar = heard().filter(sound => sound.instrument is :guitar)
  expect guitar.map(sound => tunes.note_name(sound.pitch)).join(" ")
    == "A3 C4 E4 A4 F3 A3 C4 F4 G4 D4 B3 G3"
}

test "pausing in a song neither repeats a note nor drops one" {
  tab = open_tab("/")
  tab.click("Dance")
  wait(600ms)
  tab.click("Pause")
  wait(5s)
  expect sung() == "C4 E4 G4"
  tab.click("Step")
  wait(5s)
  expect sung() == opening and not heard().any(sound => sound.instrument is :guitar)
}

test "Mute silences the dance without stopping it" {
  tab = open_tab("/")
  tab.click("Mute")
  tab.click("Dance")
  wait(1100ms)
  expect heard().is_empty()
  tab.click("Mute")
  wait(1s)
  expect sung() == "A4 F4 D4"
}

test "pitches are tuned to A at 440 hertz" {
  expect Sound { instrument: :bass, pitch: 69 }.hertz() == 440.0
  expect Sound { instrument: :bass, pitch: 60 }.hertz().to_fixed(2) == "261.63"
}

test "a guest is heard from the side where they stand now, and not from their home" {
  sheet = Sheet(12, [:cross], none, :hill)
  ring = Ring.opening(12).after(:cross, none)
  pans = [6, 7, 9, 0, 3].map(guest => (voice_of(sheet, ring, guest).pan * 100.0).round())
  expect pans == [0.0, 35.0, 70.0, 0.0, -70.0]
}

test "the bow has one closing chord" {
  tab = open_tab("/")
  tab.click("Round 4, home")
  wait(5s)
  guitar = heard().filter(sound => sound.instrument is :guitar)
  expect guitar.map(sound => tunes.note_name(sound.pitch)) == ["C4", "E4", "G4", "C5"]
}
