// A tune hands each guest the one note that they carry for the whole dance.
import ./figures { RingSize }

pub type Voice = flute | choir | bell | pluck

pub table Tune | title: Str         | voice: Voice {
  hill         | "Over the hill"    | :flute
  scale        | "Do re mi"         | :choir
  bells        | "Wedding bells"    | :bell
  midnight     | "Midnight zigzag"  | :pluck
  twinkle      | "Twinkle, twinkle" | :bell
}

// These are MIDI numbers, in which middle C is 60.
const c_major = [60, 62, 64, 65, 67, 69, 71]
const a_minor = [57, 59, 60, 62, 64, 65, 68]
const note_names = ["C", "C♯", "D", "D♯", "E", "F", "F♯", "G", "G♯", "A", "A♯", "B"]

// These are steps up the scale. A smaller ring sings just the start of the song.
const twinkle_degrees = [0, 0, 4, 4, 5, 5, 4, 4, 3, 3, 2, 2, 1, 1, 0, 0]

pub fn Tune.pitch(self, size: RingSize, guest: Int) -> Int { @scale_pitch(@degree(size, guest)) }

// Returns how many steps up the scale a guest's note is.
pub fn Tune.degree(self, size: RingSize, guest: Int) -> Int {
  require 0 <= guest < size
  claim 0 <= result < size

  match self {
    :hill => if guest < size / 2 { 2 * guest } else { 2 * (size - guest) - 1 }
    :scale => guest
    :bells => size - 1 - guest
    :midnight => guest / 2 + guest % 2 * (size / 2)
    :twinkle => twinkle_degrees[guest]
  }
}

pub fn Tune.scale_pitch(self, degree: Int) -> Int {
  require degree >= 0

  first_octave = if self is :midnight { a_minor[degree % 7] } else { c_major[degree % 7] }
  first_octave + 12 * (degree / 7)
}

pub fn note_name(pitch: Int) -> Text { "{note_names[pitch % 12]}{pitch / 12 - 1}" }

// Only in Twinkle, twinkle do two guests share a note.
pub proof fn notes_differ(tune: Tune, size: RingSize, guest: Int, other: Int) {
  require tune is not :twinkle and 0 <= guest < other < size
  claim tune.pitch(size, guest) != tune.pitch(size, other)
}
