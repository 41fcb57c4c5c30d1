// Everybody's route through a round, for the chart.
import ./dance { Dance, danced, ring_at }
import ./ring { Ring }

// `rings` has the ring before each figure, and `ending` the ring after the last. `stumbles` has the
// positions of the figures that were reversed.
pub data Trace { key round: Int, rings: List<Ring> = [], ending: Ring, stumbles: List<Int> = [] }

// Round 0 is the opening, which has no figures.
pub fn trace_round(dance: Dance, round: Int) -> Trace {
  require round >= 0

  // The chart has the same rings as the search and the performance.
  claim result.round == round and result.ending == danced(dance, round)
  claim result.rings.size == if round == 0 { 0 } else { dance.figures.size }
  claim every step, ring in result.rings { ring == ring_at(dance, round, step) }

  // A figure is marked just when it begins with the left-footed guest at the head.
  claim result.stumbles == range_list(0, result.rings.size)
    .filter(step => dance.left_footed == ring_at(dance, round, step).guests[0])

  var trace = Trace { round, ending: dance.after_rounds(max(round - 1, 0)) }
  if round == 0 { return trace }
  for step, figure in dance.figures {
    // Stating this saves the prover a long search.
    invariant trace.ending == ring_at(dance, round, step)

    if trace.ending.next_way(dance.left_footed) is :reversed { trace.stumbles.push(step) }
    trace.rings.push(trace.ending)
    trace.ending = trace.ending.after(figure, dance.left_footed)
  }

  trace
}

// Returns an SVG path in which x counts phrases and y is the guest's place. It curves through each
// figure, and runs level through the song.
pub fn Trace.path(self, guest: Int) -> Text {
  places = (@rings + [@ending]).map(ring => ring.place_of(guest))
  var path = "M 0 {places[0]}"
  for step in 0..@rings.size {
    (from, to) = (places[step], places[step + 1])
    path.add(" C {step}.5 {from} {step}.5 {to} {step + 1} {to}")
  }

  "{path} h 1"
}

pub fn Trace.phrase_count(self) -> Int { @rings.size + 1 }
