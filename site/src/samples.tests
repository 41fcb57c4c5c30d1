// The addresses of dances that were picked for something that can't be seen in their figures.

// These get home.

// It has a full round, a count with a comma and 123 pages of chart. Ivo has the left feet.
pub const home_after_1470 =
  "/#16.hill.8.cast.mirror.partners.corners.partners.mirror.cross.along.ends.partners.along.ends"

// This is that dance without its last figure, so an offer can have a count with a comma.
pub const one_short_of_1470 =
  "/#16.hill.8.cast.mirror.partners.corners.partners.mirror.cross.along.ends.partners.along"

// It takes the most rounds that a search of many dances has found.
pub const home_after_2940 =
  "/#16.bells.1.chain.cast.cross.along.chain.partners.partners.ends.cast.partners.cast.ends"

// Its forecast has a count of four digits, 1,470, and also an early reprise, in round 490.
pub const long_with_reprise =
  "/#16.twinkle.11.chain.corners.ends.cross.chain.ends.cast.corners.chain"

// Its first round leaves the ring in reverse order under a backward spotlight, which sings the
// opening melody nine rounds before the homecoming.
pub const mirrored_reprise = "/#8.scale.7.cast.mirror.cast.ends"

// These never get home. A number in a name is the round that first repeats an earlier one.

// Each has an early reprise as well as a loop, which makes the wordiest kind of forecast. Their
// loops end at rounds of one, two, three and four digits, so the words wrap in different places.
pub const reprise_and_lost_at_4 = "/#10.hill.2.cross.mirror.along"
pub const reprise_and_lost_at_20 = "/#8.scale.2.partners.star.cast.ends.cast"

pub const reprise_and_lost_at_257 =
  "/#16.hill.4.cast.partners.chain.ends.cross.cast.mirror.corners.corners"

pub const reprise_and_lost_at_1261 = "/#16.twinkle.1.star.ends.cast.chain.star.star.star"

// Its loop begins at round 10, so the line under the floor names two long numbers once it repeats.
pub const lost_at_1059 =
  "/#16.hill.15.cross.cross.partners.corners.cast.cross.partners.star.star.chain.cast"

// Its loop has a number with a comma, and ends on page 141 of the chart, which has just two rounds.
pub const lost_at_1681 = "/#16.hill.11.cast.star.mirror.cross.mirror.cast.cast.chain"

// Without its last Cast off it gets home, so one Undo turns a long forecast into a short one.
pub const lost_at_2103 = "/#16.hill.14.mirror.ends.chain.cast.cast"

// It has the latest first repeat that has been found.
pub const lost_at_2941 =
  "/#16.twinkle.5.cast.corners.partners.cast.cross.cast.corners.partners.corners"

// No single change gets this one home either.
pub const lost_with_no_offers =
  "/#10.hill.6.mirror.cast.chain.along.along.partners.cast.along.star.partners.cast.corners"
