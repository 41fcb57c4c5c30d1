// A sheet as it's written in a link, such as "8.hill.5.partners.cross". That's the ring's size, the
// tune, the left-footed guest or "nobody", and then the figures.
import ./figures { Figure, RingSize }
import ./sheet { Sheet }
import ./tunes { Tune }

pub fn encode(sheet: Sheet) -> Text {
  left_footed = if sheet.left_footed is some(guest) { "{guest}" } else { "nobody" }
  var text = "{sheet.size}.{sheet.tune.name}.{left_footed}"
  for call in sheet.calls { text.add(".{call.figure.name}") }

  text
}

pub fn decode(text: Str) -> Sheet? {
  words = text.split('.').list()
  [size, tune, left_footed, ..] = words else return none
  sheet = Sheet(
    try RingSize.of(try size.to_int()),
    words[3..].filter_map(name => Figure.from_name(name)),
    left_footed.to_int(),
    try Tune.from_name(tune),
  )

  // If the sheet had to leave anything out, it would be a different dance from the one shared.
  if encode(sheet) == text { sheet } else { none }
}
