// Where everyone stands in a mixer. The places are numbered counterclockwise round one circle, and
// a Side is as seen by someone who faces the center, so right is counterclockwise.
import ../dancers { Couples, Dancer, Role, Side }

// In every figure, all the larks do the same, and so do all the robins. So two numbers say where
// everyone is. Both count counterclockwise, and keep counting past a full turn.
pub data Circle {
  couples: Couples,
  carried: Int = 0,  // The places that everyone has gone round together.
  passed: Int = 0,   // The robins that each lark has traded places with.
}

// Gives each lark the robin whose number is this much higher, counting round the circle.
pub data Pairing { offset: Int }

pub fn places_toward(side: Side, count: Int) -> Int {
  if side is :right { count } else { -count }
}

// The side on which this role has its mate, if the larks have theirs on `larks_side`.
pub fn side_for(role: Role, larks_side: Side) -> Side {
  if role is :lark { larks_side } else { larks_side.opposite() }
}

pub fn Circle.place_of(self, dancer: Dancer) -> Int {
  claim 0 <= result < 2 * @couples

  traded = if dancer.role is :lark { @passed } else { -@passed }
  (dancer.index() + @carried + traded).floor_mod(2 * Int(@couples))
}

// Each lark with the robin who's next to them on this side.
pub fn Circle.pairing(self, side: Side) -> Pairing {
  Pairing { offset: if side is :right { @passed } else { @passed - 1 } }
}

pub fn Circle.are_the_same(self, a: Pairing, b: Pairing) -> Bool {
  (a.offset - b.offset).floor_mod(@couples) == 0
}

pub fn Circle.mate(self, pairing: Pairing, dancer: Dancer) -> Dancer {
  claim result.couple < @couples and result.role != dancer.role

  // Counting back from the mate leads to the dancer.
  spec back = if dancer.role is :lark { -pairing.offset } else { pairing.offset }
  claim if dancer.couple < @couples { (result.couple + back).floor_mod(@couples) == dancer.couple }

  (offset, role) = match dancer.role {
    :lark => (pairing.offset, Role.robin)
    :robin => (-pairing.offset, Role.lark)
  }

  Dancer { couple: u32((Int(dancer.couple) + offset).floor_mod(@couples)), role }
}

pub fn Circle.beside(self, dancer: Dancer, side: Side) -> Dancer {
  @mate(@pairing(side_for(dancer.role, side)), dancer)
}

// The side on which each lark has their mate, or none if they aren't next to each other.
pub fn Circle.side_of(self, pairing: Pairing) -> Side? {
  Side.all.first_where(side => @are_the_same(@pairing(side), pairing))
}

// There are as many places as dancers, so none is empty either.
pub proof fn nobody_shares_a_place(standing: Circle, a: Dancer, b: Dancer) {
  require a.couple < standing.couples, b.couple < standing.couples
  claim if standing.place_of(a) == standing.place_of(b) { a == b }
}

// Whoever is beside me really stands in the next place, and I'm beside them.
pub proof fn beside_is_the_next_place(standing: Circle, dancer: Dancer, side: Side) {
  require dancer.couple < standing.couples

  spec other = standing.beside(dancer, side)
  spec next = standing.place_of(dancer) + if side is :right { 1 } else { -1 }
  claim standing.place_of(other) == next.floor_mod(2 * standing.couples)
  claim standing.beside(other, side.opposite()) == dancer

  offset = standing.passed - if (side is :right) == (dancer.role is :lark) { 0 } else { 1 }
  (way, places) = (if dancer.role is :lark { 1 } else { -1 }, 2 * standing.couples)
  own = dancer.index() + standing.carried + way * standing.passed
  theirs = own + if side is :right { 1 } else { -1 }
  laps_change_nothing(theirs, -(dancer.couple + way * offset).floor_div(standing.couples), places)
  laps_change_nothing(theirs, -own.floor_div(places), places)
}

// If one dancer has the same mate in two pairings, then everyone has.
pub proof fn pairings_agree_for_all_or_none(
  standing: Circle,
  a: Pairing,
  b: Pairing,
  dancer: Dancer,
) {
  claim (standing.mate(a, dancer) == standing.mate(b, dancer)) == standing.are_the_same(a, b)

  equal_remainders(dancer.couple + a.offset, dancer.couple + b.offset, standing.couples)
  equal_remainders(dancer.couple - b.offset, dancer.couple - a.offset, standing.couples)
}

proof fn laps_change_nothing(count: Int, laps: Int, lap: Int) {
  require lap > 0
  claim (count + laps * lap).floor_mod(lap) == count.floor_mod(lap)
}

pub proof fn equal_remainders(a: Int, b: Int, lap: Int) {
  require lap > 0
  claim (a.floor_mod(lap) == b.floor_mod(lap)) == ((a - b).floor_mod(lap) == 0)
}
