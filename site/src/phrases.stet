// A performance is a chain of phrases. It opens with a song, and then each round has a phrase for
// each figure and another song. The homecoming's song is followed by a bow.
import ./dance { Dance, danced, ring_at }
import ./figures { Figure, Way }
import ./ring { Ring }

pub const beats_in_figure = 4

pub type Part = song | figure(Figure, Way) | bow

// `step` is how many of the round's figures are done, and `ring` is how the phrase begins. The
// opening song is round 0.
pub type Phrase {
  pub readonly dance: Dance,
  pub readonly round: Int,
  pub readonly step: Int,
  pub readonly ring: Ring,
  pub readonly part: Part,
}
  claim is_in_performance(@dance, @round, @step)

  // However a phrase was reached, its ring is the one that the search meets at that point.
  claim @ring == ring_at(@dance, @round, @step)

  // The round's figures come in the order that they were called, and then its song.
  claim if @step < @dance.figures.size {
    @part == Part.figure(@dance.figures[@step], @ring.next_way(@dance.left_footed))
  } else {
    (@part is :song or @part is :bow) and @ring == danced(@dance, @round)
  }

  claim if @part is :bow { @round >= 1 and @ring.is_home() }

// The opening has no figures, and a performance never goes on past a round that ended at home.
spec fn is_in_performance(dance: Dance, round: Int, step: Int) -> Bool {
  if round == 0 { return step == dance.figures.size }
  round > 0
    and 0 <= step <= dance.figures.size
    and every earlier in 1..round { not danced(dance, earlier).is_home() }
}

// Returns the song that ends a round, which can't be later than the homecoming.
pub fn song(dance: Dance, round: Int) -> Phrase {
  require round == 0 or 1 <= round <= (dance.homecoming() else round)
  claim result.dance == dance and result.round == round and result.part is :song
  claim result.ring == danced(dance, round)

  phrase_at(dance, round, dance.figures.size, dance.after_rounds(round))
}

fn phrase_at(dance: Dance, round: Int, step: Int, take ring: Ring) -> Phrase {
  proved require is_in_performance(dance, round, step) and ring == ring_at(dance, round, step)

  way = ring.next_way(dance.left_footed)
  part: Part = if dance.figures.get(step) is some(figure) { :figure(figure, way) } else { :song }
  Phrase { dance, round, step, ring, part }
}

// With no figures to dance, the opening song just repeats.
pub fn Phrase.next(self) -> Phrase {
  claim result.dance == @dance

  // The bow comes just when a round's song has been sung by a ring that's home.
  claim (result.part is :bow) == (@part is :bow or @is_homecoming())

  // Nothing is skipped or danced twice.
  claim (result.round, result.step)
    == if @part is :figure(_, _) {
      (@round, @step + 1)
    } else if result.part is :bow or @dance.figures.is_empty() {
      (@round, @step)
    } else {
      (@round + 1, 0)
    }

  match @part {
    :figure(figure, _) =>
      phrase_at(@dance, @round, @step + 1, @ring.after(figure, @dance.left_footed))
    :song if @is_homecoming() => Phrase { ..self, part: :bow }
    :song if not @dance.figures.is_empty() => phrase_at(@dance, @round + 1, 0, @ring)
    :song | :bow => self
  }
}

pub fn Phrase.is_homecoming(self) -> Bool {
  // Nobody is told that they're home in mid-round, or while anything differs from the opening.
  claim if result { @part is :song and @ring == Ring.opening(@ring.size) }

  // The floor announces it in the round that the forecast gives, and in no other.
  claim result == (@part is :song and @dance.homecoming() == @round)

  @part is :song and @round >= 1 and @ring.is_home()
}

pub proof fn bow_is_in_the_forecast_round(phrase: Phrase) {
  claim if phrase.part is :bow { phrase.dance.homecoming() == phrase.round }
}

pub fn Phrase.beats(self) -> Int {
  // A song lasts until the spotlight has reached every guest.
  claim if @part is :song { result == @dance.size }

  // No phrase is over before it can be seen.
  claim result >= 1

  if @part is :song { @ring.size } else { beats_in_figure }
}

pub fn Phrase.way(self) -> Way {
  // A stumble is shown just for a figure that begins with the left-footed guest at the head.
  claim (result is :reversed) == (@part is :figure(_, _) and @dance.left_footed == @ring.guests[0])

  if @part is :figure(_, way) { way } else { :as_called }
}

// Returns the places where a guest begins and ends the phrase.
pub fn Phrase.journey(self, guest: Int) -> (Int, Int) {
  require 0 <= guest < @ring.size

  // The guest is drawn going from where they stand to where the next phrase has them.
  claim @ring.guests.get(result.0) == guest and @next().ring.guests.get(result.1) == guest

  from = @ring.place_of(guest)
  :figure(figure, way) = @part else return (from, from)
  (from, figure.destination(way, @ring.size, from))
}
