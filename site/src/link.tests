test "a link brings back its sheet" (size: RingSize, called: List<Figure>, guest: u8?, tune: Tune) {
  sheet = Sheet(size, called, guest.map(number => Int(number) % size), tune)
  expect decode(encode(sheet)) == sheet
}

test "a damaged link is refused whole" {
  text = each(
    "",
    "8.hill",
    "9.hill.0",
    "6.hill.0",
    "18.hill.0",
    "8.polka.0",
    "8.hill.8",
    "8.hill.-1",
    "8.hill.x",
    "8.hill.0.star.cro",
  )
  expect decode(text) is none
}

test "a link can't hold more figures than a round does" {
  expect decode("8.hill.0" + ".star".repeat(12)) is not none
  expect decode("8.hill.0" + ".star".repeat(13)) is none
}
