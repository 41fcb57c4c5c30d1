// How each guest is known on the page.
import ./figures { RingSize }

// The names are in alphabetical order and the colors make a rainbow, so a ring that's home can be
// told at a glance.
const names = [
  "Ada", "Bo", "Cleo", "Dev", "Elsa", "Finn", "Gus", "Hana",
  "Ivo", "Juno", "Kofi", "Lena", "Milo", "Nia", "Otto", "Pia",
]

pub fn name(guest: Int) -> Text { names[guest] }

pub fn hue(guest: Int, size: RingSize) -> Int { 20 + guest * 330 / size }
