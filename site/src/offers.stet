// The single changes to a round that bring its ring home, and which of them are best.
import ./dance { Dance }
import ./figures { Figure }
import ./sheet { Sheet, max_calls }

const max_offers = 5

// This is how many rounds the caller would like the dance to take.
pub type Wanted = Int where 1 <= it <= 9_999

// A comma may be left out, but one in the wrong place could be a decimal mark or a slip.
pub fn read_wanted(typed: Str) -> Wanted? {
  text = typed.trim()
  number = try text.replace(",", "").parse_digits(10)
  if text.has(',') and text != number.with_commas() { return none }
  Wanted.of(number)
}

// Positions are counted from 0, and an added figure's is the one that it ends up in.
pub type Change = remove(at: Int) | replace(at: Int, figure: Figure) | add(at: Int, figure: Figure)

// `dance` is the one that the change makes.
pub type Offer { pub readonly change: Change, pub readonly dance: Dance, pub readonly rounds: Int }
  claim @dance.homecoming() == @rounds
  claim 1 <= @dance.figures.size <= 12

pub fn Offer.taken(self, sheet: Sheet) -> Sheet {
  require sheet.size == @dance.size and sheet.left_footed == @dance.left_footed

  // Taking an offer gives just the count that it promised, and keeps the tune.
  claim result.dance() == @dance and result.dance().homecoming() == @rounds
  claim result.tune == sheet.tune

  Sheet(sheet.size, @dance.figures, sheet.left_footed, sheet.tune)
}

pub fn best_offers(dance: Dance, wanted: Wanted) -> List<Offer> {
  require dance.figures.size <= max_calls
  claim result.size <= 5 and is_in_order(result, wanted) and result.all_distinct(it => it.dance)
  claim every offer in result { is_offer_for(offer, dance) }

  // A change that gets home is offered, perhaps under an earlier name, unless five are as good.
  claim every change: Change {
    if is_allowed(change, dance) and change.made_to(dance).homecoming() is some(rounds) {
      covers(result, change.made_to(dance), rank(change, rounds, wanted), wanted)
    }
  }

  // Whatever `rank` says, no single change comes nearer to the number than the first offer.
  claim every change: Change {
    if is_allowed(change, dance) and change.made_to(dance).homecoming() is some(rounds) {
      result.size >= 1 and (result[0].rounds - wanted).abs() <= (rounds - wanted).abs()
    }
  }

  best_of(all_offers(dance), wanted)
}

// The lowest is best.
type Rank = (Int, Int, Int, Int, Int)

fn rank(change: Change, rounds: Int, wanted: Wanted) -> Rank {
  distance = (rounds - wanted).abs()
  match change {
    :remove(at) => (distance, rounds, 0, at, 0)
    :replace(at, figure) => (distance, rounds, 1, at, Int(figure))
    :add(at, figure) => (distance, rounds, 2, at, Int(figure))
  }
}

fn Offer.rank(self, wanted: Wanted) -> Rank { rank(@change, @rounds, wanted) }

spec fn is_in_order(offers: [Offer], wanted: Wanted) -> Bool {
  every later in 0..offers.size {
    every earlier in 0..later { offers[earlier].rank(wanted) <= offers[later].rank(wanted) }
  }
}

// Either `best` has this dance at this rank or better, or even its fifth offer is as good.
spec fn covers(best: [Offer], dance: Dance, at_rank: Rank, wanted: Wanted) -> Bool {
  (any offer in best { offer.dance == dance and offer.rank(wanted) <= at_rank })
    or (best.size == 5 and best[4].rank(wanted) <= at_rank)
}

fn best_of(offers: [Offer], wanted: Wanted) -> List<Offer> {
  claim result.size <= 5 and is_in_order(result, wanted) and result.all_distinct(it => it.dance)
  claim every offer in result { offers.has(offer) }
  claim every offer in offers { covers(result, offer.dance, offer.rank(wanted), wanted) }

  ranked = offers.sorted_by(offer => offer.rank(wanted))
  var best = List<Offer>()
  for at, offer in ranked {
    invariant best.size <= 5 and is_in_order(best, wanted) and best.all_distinct(it => it.dance)
    invariant every kept in best { ranked[..at].has(kept) }
    invariant every seen in ranked[..at] { covers(best, seen.dance, seen.rank(wanted), wanted) }

    if best.size < max_offers and not best.any(it => it.dance == offer.dance) { best.push(offer) }
  }

  best
}

// An offer makes the one change that it names.
spec fn is_offer_for(offer: Offer, dance: Dance) -> Bool {
  is_allowed(offer.change, dance) and offer.dance == offer.change.made_to(dance)
}

fn all_offers(dance: Dance) -> List<Offer> {
  require dance.figures.size <= max_calls
  claim every offer in result { is_offer_for(offer, dance) }
  claim every change: Change {
    if is_allowed(change, dance) and change.made_to(dance).homecoming() is not none {
      any offer in result { offer.change == change }
    }
  }

  changes = changes_to(dance)
  var found = List<Offer>()
  for at, change in changes {
    invariant every tried in changes[..at] {
      tried.made_to(dance).homecoming() is none or any offer in found { offer.change == tried }
    }

    changed = change.made_to(dance)
    if changed.homecoming() is some(rounds) { found.push(Offer { change, dance: changed, rounds }) }
  }

  found
}

fn changes_to(dance: Dance) -> List<Change> {
  require dance.figures.size <= max_calls
  claim every change: Change { result.has(change) == is_allowed(change, dance) }

  var changes = List<Change>()
  for at in 0..=dance.figures.size {
    invariant every change: Change {
      changes.has(change) == (is_allowed(change, dance) and position(change) < at)
    }

    changes.extend(changes_at(dance, at))
  }

  changes
}

fn changes_at(dance: Dance, at: Int) -> List<Change> {
  proved require 0 <= at <= dance.figures.size
  claim every change: Change {
    result.has(change) == (is_allowed(change, dance) and position(change) == at)
  }

  count = dance.figures.size
  var changes = List<Change>()
  if at < count and count > 1 { changes.push(:remove(at)) }
  for figure in Figure.all {
    if at < count and figure != dance.figures[at] { changes.push(:replace(at, figure)) }
    if count < max_calls { changes.push(:add(at, figure)) }
  }

  changes
}

spec fn position(change: Change) -> Int {
  match change {
    :remove(at) | :replace(at, _) | :add(at, _) => at
  }
}

// A change really alters the round, and leaves it with one to twelve figures.
spec fn is_allowed(change: Change, dance: Dance) -> Bool {
  count = dance.figures.size
  match change {
    :remove(at) => 0 <= at < count and count - 1 >= 1
    :replace(at, figure) => 0 <= at < count and figure != dance.figures[at]
    :add(at, _) => 0 <= at <= count and count + 1 <= 12
  }
}

fn Change.made_to(self, dance: Dance) -> Dance {
  proved require is_allowed(self, dance)
  claim result.size == dance.size and result.left_footed == dance.left_footed
  claim result.figures == match self {
    :remove(at) => dance.figures[..at] + dance.figures[at + 1..]
    :replace(at, figure) => dance.figures[..at] + [figure] + dance.figures[at + 1..]
    :add(at, figure) => dance.figures[..at] + [figure] + dance.figures[at..]
  }

  var changed = copy dance
  match self {
    :remove(at) => _ = changed.figures.remove(at)
    :replace(at, figure) => changed.figures[at] = figure
    :add(at, figure) => changed.figures.insert(at, figure)
  }

  changed
}

pub fn Change.title(self) -> Text {
  match self {
    :remove(at) => "Remove figure {at + 1}"
    :replace(at, figure) => "Replace figure {at + 1} with {figure.title}"
    :add(at, figure) => "Add {figure.title} as figure {at + 1}"
  }
}
