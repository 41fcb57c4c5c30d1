fn notes(tune: Tune, size: RingSize) -> Text {
  List.filled_by(size, guest => note_name(tune.pitch(size, guest))).join(" ")
}

test "each tune has its own opening melody" {
  expect notes(:hill, 8) == "C4 E4 G4 B4 C5 A4 F4 D4"
  expect notes(:scale, 8) == "C4 D4 E4 F4 G4 A4 B4 C5"
  expect notes(:bells, 8) == "C5 B4 A4 G4 F4 E4 D4 C4"
  expect notes(:midnight, 8) == "A3 E4 B3 F4 C4 G♯4 D4 A4"
}

test "a larger ring keeps the tune's shape" {
  expect notes(:hill, 10) == "C4 E4 G4 B4 D5 E5 C5 A4 F4 D4"
}
