// Why the searches in dance.stet come to an end, and can stop at a repeat: there are only so many
// rings, so one of them has to come up twice, and the dance goes round in a loop from there.
part of dance

// There are fewer rings than this, since each has its own number below it.
spec fn ring_limit(size: RingSize) -> Int { 2 * 16.power(size) }

// Reads the direction and then the first `count` guests as the digits of a number.
spec fn number_of(ring: Ring, count: Int) -> Int {
  claim if 0 <= count <= ring.size { 0 <= result < 2 * 16.power(count) }

  if not (1 <= count <= ring.size) {
    return if ring.direction is :clockwise { 0 } else { 1 }
  }

  16 * number_of(ring, count - 1) + ring.guests[count - 1]
}

proof fn numbers_differ(a: Ring, b: Ring, count: Int) {
  require a.size == b.size and 0 <= count <= a.size and number_of(a, count) == number_of(b, count)
  claim a.direction == b.direction
    and every place in 0..count { a.guests[place] == b.guests[place] }

  if count > 0 { numbers_differ(a, b, count - 1) }
}

// Returns the latest round before `before` that ends with the same ring as `round`, or -1.
spec fn same_as(dance: Dance, round: Int, before: Int) -> Int {
  claim if result >= 0 {
    result < before and danced(dance, result) == danced(dance, round)
  }

  claim if result < 0 {
    every other in 0..before { danced(dance, other) != danced(dance, round) }
  }

  if before <= 0 { return -1 }
  if danced(dance, before - 1) == danced(dance, round) {
    before - 1
  } else {
    same_as(dance, round, before - 1)
  }
}

// Returns a round below `limit` whose ring has come up before, or -1.
spec fn repeat_below(dance: Dance, limit: Int) -> Int {
  claim if result >= 0 { result < limit and same_as(dance, result, result) >= 0 }
  claim if result < 0 {
    every round in 0..limit { same_as(dance, round, round) < 0 }
  }

  if limit <= 0 { return -1 }
  if same_as(dance, limit - 1, limit - 1) >= 0 { limit - 1 } else { repeat_below(dance, limit - 1) }
}

spec fn repeat_round(dance: Dance) -> Int { repeat_below(dance, ring_limit(dance.size) + 1) }

spec fn loop_start(dance: Dance) -> Int { same_as(dance, repeat_round(dance), repeat_round(dance)) }

proof fn some_ring_repeats(dance: Dance) {
  claim 0 <= loop_start(dance) < repeat_round(dance)
  claim danced(dance, loop_start(dance)) == danced(dance, repeat_round(dance))

  limit = ring_limit(dance.size)
  if repeat_round(dance) < 0 {
    rounds = range_list(0, limit + 1)
    prove every later in 0..=limit {
      every earlier in 0..later {
        number_of(danced(dance, earlier), dance.size) != number_of(danced(dance, later), dance.size)
      }
    } by {
      if number_of(danced(dance, earlier), dance.size)
          == number_of(danced(dance, later), dance.size) {
        numbers_differ(danced(dance, earlier), danced(dance, later), dance.size)
      }
    }

    pigeonhole_in_range(rounds, round => number_of(danced(dance, round), dance.size), 0, limit)
  }
}

// Without left feet, different rings stay different. So the loop has to pass through the opening.
proof fn repeats_from_opening(dance: Dance, first: Int, again: Int) {
  require dance.left_footed is none
  require 0 <= first < again and danced(dance, first) == danced(dance, again)
  claim danced(dance, again - first) == danced(dance, 0)

  if first > 0 {
    figures_merge_no_rings(
      dance,
      danced(dance, first - 1),
      danced(dance, again - 1),
      dance.figures.size,
    )
    repeats_from_opening(dance, first - 1, again - 1)
  }
}

proof fn figures_merge_no_rings(dance: Dance, a: Ring, b: Ring, count: Int) {
  require dance.left_footed is none and 0 <= count <= dance.figures.size
  require after_figures(dance, a, count) == after_figures(dance, b, count)
  claim a == b

  if count > 0 { figures_merge_no_rings(dance, a, b, count - 1) }
}

// A ring that repeats before it has met the goal never meets it.
proof fn loop_misses_goal(dance: Dance, goal: Goal, first: Int, again: Int, round: Int) {
  require 0 <= first < again and danced(dance, first) == danced(dance, again)
  require every earlier in 1..=again { not goal.is_met(danced(dance, earlier)) }
  claim round < 1 or not goal.is_met(danced(dance, round))
  decreases max(round, 0)

  if round > again {
    repeats(dance, first, again, round - again)
    loop_misses_goal(dance, goal, first, again, first + round - again)
  }
}

// Equal rings stay equal, however many more rounds they dance.
proof fn repeats(dance: Dance, first: Int, again: Int, more: Int) {
  require first >= 0 and again >= 0 and more >= 0 and danced(dance, first) == danced(dance, again)
  claim danced(dance, first + more) == danced(dance, again + more)

  if more > 0 { repeats(dance, first, again, more - 1) }
}
