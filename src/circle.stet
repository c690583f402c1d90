// Where everyone stands in a mixer. The places are numbered counterclockwise round one circle, and
// a Side is as seen by someone who faces the center, so right is counterclockwise.
import ./dancers { Dancer, Role }
import ./hands { Side }
import ./ring { Couples }

// In every figure, all the larks do the same, and so do all the robins. So two numbers say where
// everyone is. Both count counterclockwise, and keep counting past a full turn.
pub data Circle {
  couples: Couples,
  carried: Int = 0,  // The places that everyone has gone round together.
  passed: Int = 0,   // The robins that each lark has traded places with.
}

// Gives each lark the robin whose number is this much higher, counting round the circle.
pub data Pairing { offset: Int }

pub fn places_toward(side: Side, count: Int) -> Int {
  if side is :right { count } else { -count }
}

// The side on which this role has its mate, if the larks have theirs on `larks_side`.
pub fn side_for(role: Role, larks_side: Side) -> Side {
  if role is :lark { larks_side } else { larks_side.opposite() }
}

pub fn Circle.place_of(self, dancer: Dancer) -> Int {
  traded = if dancer.role is :lark { @passed } else { -@passed }
  (dancer.index() + @carried + traded).floor_mod(2 * Int(@couples))
}

// Each lark with the robin who's next to them on this side.
pub fn Circle.pairing(self, side: Side) -> Pairing {
  Pairing { offset: if side is :right { @passed } else { @passed - 1 } }
}

pub fn Circle.are_the_same(self, a: Pairing, b: Pairing) -> Bool {
  (a.offset - b.offset).floor_mod(@couples) == 0
}

pub fn Circle.mate(self, pairing: Pairing, dancer: Dancer) -> Dancer {
  (offset, role) = match dancer.role {
    :lark => (pairing.offset, Role.robin)
    :robin => (-pairing.offset, Role.lark)
  }

  Dancer { couple: u32((Int(dancer.couple) + offset).floor_mod(@couples)), role }
}

pub fn Circle.beside(self, dancer: Dancer, side: Side) -> Dancer {
  @mate(@pairing(side_for(dancer.role, side)), dancer)
}

// The side on which each lark has their mate, or none if they aren't next to each other.
pub fn Circle.side_of(self, pairing: Pairing) -> Side? {
  Side.all.first_where(side => @are_the_same(@pairing(side), pairing))
}
