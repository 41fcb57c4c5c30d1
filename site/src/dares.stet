// Puzzles for a caller who has the hang of it.
import ./dance { Dance, danced }
import ./tunes { Tune }

pub table Dare | title: Str       | goal: Str {
  seven        | "Lucky seven"    | "Get home in exactly 7 rounds."
  errand       | "Short errand"   | "Get home in 1 round, without calling any figure twice."
  accident     | "Happy accident" | "Find left feet that bring the ring home sooner than none would."
  long_night   | "A long night"   | "Bring eight guests home after 50 rounds or more."
  dawn         | "Until dawn"     | "Bring any ring home after 400 rounds or more."
  impostors    | "The impostors"  | "Bring back the opening melody while the ring isn't home. Try a Mirror between two Cast offs, and one figure more."
}

pub fn met_by(dance: Dance, tune: Tune) -> List<Dare> {
  claim every dare: Dare { result.has(dare) == is_earned(dare, dance, tune) }

  if dance.figures.is_empty() { return [] }
  homecoming = dance.homecoming()
  Dare.all.filter(dare => dare.is_met(dance, tune, homecoming))
}

// This is each dare's goal again, with the numbers that the card shows.
spec fn is_earned(dare: Dare, dance: Dance, tune: Tune) -> Bool {
  if dance.figures.is_empty() { return false }
  home = dance.homecoming()
  match dare {
    :seven => home == 7
    :errand => home == 1 and dance.figures.all_distinct(figure => figure)
    :accident => home is some(rounds)
      and Dance { ..dance, left_footed: none }.homecoming() is some(without)
      and rounds < without
    :long_night => dance.size == 8 and (home else 0) >= 50
    :dawn => (home else 0) >= 400
    :impostors => dance.reprise(tune) is some(round) and not danced(dance, round).is_home()
  }
}

fn Dare.is_met(self, dance: Dance, tune: Tune, homecoming: Int?) -> Bool {
  match (self, homecoming) {
    (:impostors, _) => dance.reprise(tune) != homecoming
    (_, none) => false
    (:seven, some(rounds)) => rounds == 7
    (:errand, some(rounds)) => rounds == 1 and Set.of(dance.figures).size == dance.figures.size
    (:accident, some(rounds)) => plain_homecoming(dance) is some(plain) and rounds < plain
    (:long_night, some(rounds)) => dance.size == 8 and rounds >= 50
    (:dawn, some(rounds)) => rounds >= 400
  }
}

fn plain_homecoming(dance: Dance) -> Int? { Dance { ..dance, left_footed: none }.homecoming() }
