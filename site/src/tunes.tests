fn notes(tune: Tune, size: RingSize) -> Text {
  List.filled_by(size, guest => note_name(tune.pitch(size, guest))).join(" ")
}

test "each tune has its own opening melody" {
  expect notes(:hill, 8) == "C4 E4 G4 B4 C5 A4 F4 D4"
  expect notes(:scale, 8) == "C4 D4 E4 F4 G4 A4 B4 C5"
  expect notes(:bells, 8) == "C5 B4 A4 G4 F4 E4 D4 C4"
  expect notes(:midnight, 8) == "A3 E4 B3 F4 C4 G♯4 D4 A4"
  expect notes(:twinkle, 8) == "C4 C4 G4 G4 A4 A4 G4 G4"
}

test "a larger ring keeps the tune's shape" {
  expect notes(:hill, 10) == "C4 E4 G4 B4 D5 E5 C5 A4 F4 D4"
  expect notes(:scale, 12) == "C4 D4 E4 F4 G4 A4 B4 C5 D5 E5 F5 G5"
  expect notes(:bells, 16) == "D6 C6 B5 A5 G5 F5 E5 D5 C5 B4 A4 G4 F4 E4 D4 C4"
  expect notes(:midnight, 14) == "A3 A4 B3 B4 C4 C5 D4 D5 E4 E5 F4 F5 G♯4 G♯5"
}

test "a ring takes as many of Twinkle's notes as it has guests, from the start" {
  size: RingSize = each(8, 10, 12, 14, 16)
  song = "C4 C4 G4 G4 A4 A4 G4 G4 F4 F4 E4 E4 D4 D4 C4 C4".words().list()
  expect notes(:twinkle, size) == song[..size].join(" ")
}
