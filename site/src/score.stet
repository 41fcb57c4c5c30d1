// What's heard on each beat. The guests sing the songs, and a band plays them through the figures.
import ./figures { Way }
import ./geometry
import ./phrases { Phrase, beats_in_figure }
import ./ring { Ring }
import ./sheet { Sheet }
import ./tunes { Voice }

pub type Instrument = guest(Voice) | bass | guitar | slide_whistle

// `pan` goes from -1 on the left to 1 on the right.
pub data Sound { instrument: Instrument, pitch: Int, pan: F64 = 0.0 }

const octave = 12

// These are a chord's notes, as steps of the scale above its root.
const chord = [0, 2, 4, 7]

// These are the roots of the figures' chords, counting back from the last. That one is the
// dominant, which leads into the song.
const roots = [4, 3, 5, 1]

pub fn sounds(sheet: Sheet, phrase: Phrase, beat: Int) -> List<Sound> {
  // On each beat of a song, the guest in the spotlight sings their own note, and nobody else sings.
  claim if phrase.part is :song {
    result.size >= 1
      and result[0].instrument == Instrument.guest(sheet.tune.voice)
      and result[0].pitch == sheet.tune.pitch(sheet.size, phrase.ring.melody()[beat])
  }

  claim every i, sound in result {
    (sound.instrument is :guest(_)) == (phrase.part is :song and i == 0)
  }

  match phrase.part {
    :song => [voice_of(sheet, phrase.ring, phrase.ring.melody()[beat])] + bass_line(sheet, 0, beat)
    :figure(_, way) =>
      band(sheet, roots[(sheet.calls.size - 1 - phrase.step) % roots.size], way, beat)
    :bow => closing_chord(sheet)
  }
}

// A guest is heard from the side of the ring where they stand.
pub fn voice_of(sheet: Sheet, ring: Ring, guest: Int) -> Sound {
  side = geometry.spot(ring.place_of(guest), ring.size).x / geometry.ring_radius
  Sound { instrument: :guest(sheet.tune.voice), pitch: sheet.pitch(guest), pan: 0.7 * side }
}

// The guitar climbs its chord, or tumbles down it after a slide whistle if the figure is reversed.
fn band(sheet: Sheet, root: Int, way: Way, beat: Int) -> List<Sound> {
  step = chord[if way is :as_called { beat } else { beats_in_figure - 1 - beat }]
  var played = bass_line(sheet, root, beat)
  played.push(Sound { instrument: :guitar, pitch: sheet.tune.scale_pitch(root + step) - octave })
  if way is :reversed and beat == 0 { played.push(Sound { instrument: :slide_whistle, pitch: 84 }) }
  played
}

fn bass_line(sheet: Sheet, root: Int, beat: Int) -> List<Sound> {
  if beat % 2 == 1 { return [] }
  [Sound { instrument: :bass, pitch: sheet.tune.scale_pitch(root + chord[beat % 4]) - 2 * octave }]
}

fn closing_chord(sheet: Sheet) -> List<Sound> {
  bass_line(sheet, 0, 0)
    + chord.map(step => Sound { instrument: :guitar, pitch: sheet.tune.scale_pitch(step) })
}

pub fn Sound.hertz(self) -> F64 { 440.0 * 2.0.pow(F64(@pitch - 69) / F64(octave)) }
