// A performance is a chain of phrases. It opens with a song, and then each round has a phrase for
// each figure and another song. The homecoming's song is followed by a bow.
import ./dance { Dance }
import ./figures { Figure, Way }
import ./ring { Ring }

pub const beats_in_figure = 4

pub type Part = song | figure(Figure, Way) | bow

// `step` is how many of the round's figures are done, and `ring` is how the phrase begins. The
// opening song is round 0.
pub data Phrase { round: Int, step: Int, ring: Ring, part: Part }

// Returns the song that ends a round.
pub fn song(dance: Dance, round: Int) -> Phrase {
  phrase_at(dance, round, dance.figures.size, dance.after_rounds(round))
}

fn phrase_at(dance: Dance, round: Int, step: Int, take ring: Ring) -> Phrase {
  way = ring.next_way(dance.left_footed)
  part: Part = if dance.figures.get(step) is some(figure) { :figure(figure, way) } else { :song }
  Phrase { round, step, ring, part }
}

// With no figures to dance, the opening song just repeats.
pub fn Phrase.next(self, dance: Dance) -> Phrase {
  // The bow comes just when a round's song has been sung by a ring that's home.
  claim (result.part is :bow) == (@part is :bow or @is_homecoming())

  match @part {
    :figure(figure, _) =>
      phrase_at(dance, @round, @step + 1, @ring.after(figure, dance.left_footed))
    :song if @is_homecoming() => Phrase { ..self, part: :bow }
    :song if not dance.figures.is_empty() => phrase_at(dance, @round + 1, 0, @ring)
    :song | :bow => self
  }
}

pub fn Phrase.is_homecoming(self) -> Bool {
  // Nobody is told that they're home in mid-round, or while anything differs from the opening.
  claim if result { @part is :song and @ring == Ring.opening(@ring.size) }

  @part is :song and @round >= 1 and @ring.is_home()
}

pub fn Phrase.beats(self) -> Int {
  if @part is :song { @ring.size } else { beats_in_figure }
}

pub fn Phrase.way(self) -> Way {
  if @part is :figure(_, way) { way } else { :as_called }
}

// Returns the places where a guest begins and ends the phrase.
pub fn Phrase.journey(self, guest: Int) -> (Int, Int) {
  from = @ring.place_of(guest)
  :figure(figure, way) = @part else return (from, from)
  (from, figure.destination(way, @ring.size, from))
}
