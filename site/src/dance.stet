// A dance is a list of figures, which is danced round after round until the ring is home.
import ./figures { Figure, RingSize }
import ./ring { Ring }
import ./tunes { Tune }

part proofs/dance

pub data Dance { size: RingSize, figures: List<Figure>, left_footed: Int? = none }

fn Dance.after_round(self, start: Ring) -> Ring {
  claim result == after_figures(self, start, @figures.size)

  var ring = copy start
  for figure in @figures { ring = ring.after(figure, @left_footed) }

  ring
}

// A round is each of the figures once, in the order that they were called.
spec fn after_figures(dance: Dance, start: Ring, count: Int) -> Ring {
  claim result.size == start.size

  if not (1 <= count <= dance.figures.size) { return start }
  after_figures(dance, start, count - 1).after(dance.figures[count - 1], dance.left_footed)
}

// This is what "the ring after so many rounds" means in the claims below.
pub spec fn danced(dance: Dance, rounds: Int) -> Ring {
  claim result.size == dance.size

  if rounds <= 0 { Ring.opening(dance.size) } else { dance.after_round(danced(dance, rounds - 1)) }
}

// This is the ring in the middle of a round, once `step` of its figures are done.
pub spec fn ring_at(dance: Dance, round: Int, step: Int) -> Ring {
  if round <= 0 { danced(dance, 0) } else { after_figures(dance, danced(dance, round - 1), step) }
}

pub fn Dance.after_rounds(self, rounds: Int) -> Ring {
  require rounds >= 0
  claim result == danced(self, rounds)

  var ring = Ring.opening(@size)
  for done in 0..rounds {
    invariant ring == danced(self, done)

    ring = @after_round(ring)
  }

  ring
}

// Returns the first round that ends with everybody in their own place and the spotlight going
// clockwise, or none if no round ever does.
pub fn Dance.homecoming(self) -> Int? {
  claim if result is some(round) {
    round >= 1
      and danced(self, round).is_home()
      and every earlier in 1..round { not danced(self, earlier).is_home() }
  }

  claim if result is none {
    every round: Int { round < 1 or not danced(self, round).is_home() }
  }

  // Only left feet can strand a ring, so the forecast always has somebody to blame.
  claim if @left_footed is none { result is not none }

  @first_round(:home)
}

// Returns the first round that brings back the opening melody. That can be before the homecoming,
// if guests who share a note have traded places, or the ring stands in reverse order and the
// spotlight runs backward.
pub fn Dance.reprise(self, tune: Tune) -> Int? {
  claim is_first_round(self, :opening_melody(tune), result)

  // This says it again without `Goal.is_met`, which the search shares.
  spec opening = Ring.opening(@size).notes(tune)
  claim if result is some(round) {
    danced(self, round).notes(tune) == opening
      and every earlier in 1..round { danced(self, earlier).notes(tune) != opening }
  }

  claim if result is none {
    every round: Int { round < 1 or danced(self, round).notes(tune) != opening }
  }

  @first_round(:opening_melody(tune))
}

// Round `last` ends just like round `earlier`, so the rounds from `earlier + 1` to `last` repeat
// forever.
pub data Loop { earlier: Int, last: Int } where 1 <= earlier < last

// `home` has the round of the homecoming.
pub type Ending = no_figures | home(Int) | lost(Loop)

// The page names the very first repeat, so this keeps every ring in a map. The landmark in
// `first_round` can't tell that: it's met again some time later, and not where the loop begins.
pub fn Dance.ending(self) -> Ending {
  claim (result is :no_figures) == @figures.is_empty()

  // A dance has a homecoming or a loop, and never both.
  claim (result is :lost(_)) == (@homecoming() is none)
  claim if result is :home(round) { @homecoming() == round }

  // The repeat is a true one, in places and direction, and no round repeats sooner.
  claim if result is :lost(found) {
    danced(self, found.last) == danced(self, found.earlier) and every later in 1..found.last {
      every other in 0..later { danced(self, other) != danced(self, later) }
    }
  }

  claim terminates

  if @figures.is_empty() {
    prove danced(self, 1).is_home()
    return :no_figures
  }

  proof some_ring_repeats(self)
  var round = 0, ring = Ring.opening(@size), rounds_by_ring = Map<Ring, Int>()
  loop {
    invariant ring == danced(self, round)
    invariant every earlier in 1..=round { not danced(self, earlier).is_home() }
    invariant every seen, earlier in rounds_by_ring {
      0 <= earlier < round and seen == danced(self, earlier)
    }

    invariant every earlier in 0..round { rounds_by_ring.get(danced(self, earlier)) == earlier }
    decreases repeat_round(self) - round

    first_seen = rounds_by_ring.get_or_insert(ring, round)
    if first_seen < round {
      prove every later: Int { later < 1 or not danced(self, later).is_home() } by {
        loop_misses_goal(self, :home, first_seen, round, later)
      }

      return :lost(Loop { earlier: first_seen, last: round })
    }

    round += 1
    ring = @after_round(ring)
    if ring.is_home() {
      prove danced(self, round).is_home()
      return :home(round)
    }
  }
}

pub fn Loop.has(self, round: Int) -> Bool { @earlier < round <= @last }

// Returns the round of the loop that a later one repeats. Any other round is its own original.
pub fn Loop.original(self, round: Int) -> Int {
  claim if round <= @last { result == round } else { @earlier < result <= @last }

  if round <= @last { return round }
  @earlier + 1 + (round - @earlier - 1) % (@last - @earlier)
}

// However long a lost ring dances, each round is just like its original, figure by figure.
pub proof fn rounds_match_their_originals(dance: Dance, found: Loop, round: Int, step: Int) {
  require dance.ending() == :lost(found)
  claim danced(dance, round) == danced(dance, found.original(round))
  claim ring_at(dance, round, step) == ring_at(dance, found.original(round), step)
  decreases max(round, 0)

  if round > found.last {
    lap_before = round - (found.last - found.earlier)
    prove found.original(lap_before) == found.original(round)
    repeats(dance, found.earlier, found.last, round - 1 - found.last)
    rounds_match_their_originals(dance, found, lap_before, step)
  }
}

type Goal = home | opening_melody(Tune)

fn Goal.is_met(self, ring: Ring) -> Bool {
  match self {
    :home => ring.is_home()
    :opening_melody(tune) => ring.sings_opening_melody(tune)
  }
}

spec fn is_first_round(dance: Dance, goal: Goal, found: Int?) -> Bool {
  if found is some(round) {
    round >= 1
      and goal.is_met(danced(dance, round))
      and every earlier in 1..round { not goal.is_met(danced(dance, earlier)) }
  } else {
    every round: Int { round < 1 or not goal.is_met(danced(dance, round)) }
  }
}

// Left feet can lead two different rings to the same one, so a dance may fall into a loop that
// misses its opening. The search notices that by meeting a landmark again, and moves the landmark
// each time that the count of rounds has doubled (Brent's method). That's enough to know that a
// goal will never be met, and needs no map like `ending`'s for each dance that the offers try.
fn Dance.first_round(self, goal: Goal) -> Int? {
  claim is_first_round(self, goal, result)
  claim if goal is :home and @left_footed is none { result is not none }
  claim terminates

  proof some_ring_repeats(self)
  spec again = repeat_round(self)
  spec period = again - loop_start(self)
  var round = 0, ring = Ring.opening(@size)
  var landmark_round = 0, landmark = copy ring
  loop {
    invariant ring == danced(self, round) and landmark == danced(self, landmark_round)
    invariant every earlier in 1..=round { not goal.is_met(danced(self, earlier)) }

    // Once the landmark is in the loop, and a whole lap fits before its next move, it's met again.
    invariant round <= 2 * landmark_round and landmark_round <= 2 * again
    invariant if landmark_round >= again { round < landmark_round + period }
    decreases 4 * again - round

    prove if landmark_round >= again { danced(self, landmark_round + period) == landmark } by {
      repeats(self, loop_start(self), again, landmark_round - loop_start(self))
    }

    round += 1
    ring = @after_round(ring)
    if goal.is_met(ring) { return round }
    if ring == landmark {
      prove every later: Int { later < 1 or not goal.is_met(danced(self, later)) } by {
        loop_misses_goal(self, goal, landmark_round, round, later)
      }

      proof if @left_footed is none { repeats_from_opening(self, landmark_round, round) }
      return none
    }

    if round >= 2 * landmark_round { (landmark_round, landmark) = (round, ring) }
  }
}
