// The four places in which two couples dance, seen from above:
//
//     middle of the room
//          1     0
//                      --> counterclockwise round the ring
//          2     3
//           wall
import ../figures { Axis }

pub type Corner = Int where 0 <= it < 4

// Eighths of a turn, counterclockwise from the arrow above.
pub type Heading = Int where 0 <= it < 8

pub const corners: [Corner; 4] = [0, 1, 2, 3]

pub fn by_corner<T>(value: fn(Corner) -> T) -> [T; 4] { [value(0), value(1), value(2), value(3)] }

// The drawing above in coordinates, with x to the right and y up. The figures and the claims about
// them share the functions below, so those are checked against this.
spec fn x_of(corner: Corner) -> Int { [1, 0, 0, 1][corner] }
spec fn y_of(corner: Corner) -> Int { [1, 1, 0, 0][corner] }

// One pace on this heading leads from one corner to the other.
spec fn leads(heading: Heading, from: Corner, to: Corner) -> Bool {
  x_of(to) - x_of(from) == [1, 1, 0, -1, -1, -1, 0, 1][heading]
    and y_of(to) - y_of(from) == [0, 1, 1, 1, 0, -1, -1, -1][heading]
}

// The corner that's `places` further counterclockwise.
pub fn further(corner: Corner, places: Int) -> Corner {
  claim result == (corner + places).floor_mod(4)

  (corner + places.floor_mod(4)) % 4
}

pub fn turned(heading: Heading, eighths: Int) -> Heading {
  claim result == (heading + eighths).floor_mod(8)

  (heading + eighths.floor_mod(8)) % 8
}

// How many eighths of a turn are between two headings, the short way round.
pub fn turn_between(a: Heading, b: Heading) -> Int {
  claim 0 <= result <= 4 and (turned(a, result) == b or turned(b, result) == a)

  min((a - b).floor_mod(8), (b - a).floor_mod(8))
}

pub fn toward_center(corner: Corner) -> Heading {
  claim leads(result, corner, further(corner, 2))

  (2 * corner + 5) % 8
}

pub fn toward(from: Corner, to: Corner) -> Heading {
  require from != to
  claim leads(result, from, to)

  // Facing the center, the next corner counterclockwise is an eighth to the right.
  turned(toward_center(from), (to - from).floor_mod(4) - 2)
}

// The corner that's straight ahead of someone who faces into the square on this axis.
pub fn ahead(corner: Corner, axis: Axis) -> Corner {
  claim (x_of(result) != x_of(corner)) == (axis is :along)
  claim (y_of(result) != y_of(corner)) == (axis is :across)

  match axis {
    :along => corner ^ 1
    :across => 3 - corner
  }
}

// The corner that's side by side with that person.
pub fn beside(corner: Corner, axis: Axis) -> Corner {
  claim (x_of(result) == x_of(corner)) == (axis is :along)
  claim (y_of(result) == y_of(corner)) == (axis is :across)

  further(ahead(corner, axis), 2)
}

// Who dances with whom. Someone who's left out is their own mate.
pub type Pairs { pub readonly mates: [Corner; 4] }
  claim every corner in 0..4 { @mates[@mates[corner]] == corner }

// Returns none unless every choice is mutual.
pub fn Pairs.of(mates: [Corner; 4]) -> Pairs? {
  if corners.all(corner => mates[mates[corner]] == corner) { Pairs { mates } } else { none }
}

pub fn Pairs.facing(axis: Axis) -> Pairs {
  Pairs { mates: by_corner(corner => ahead(corner, axis)) }
}

pub fn Pairs.side_by_side(axis: Axis) -> Pairs {
  Pairs { mates: by_corner(corner => beside(corner, axis)) }
}

pub fn Pairs.diagonal() -> Pairs { Pairs { mates: [2, 3, 0, 1] } }

pub fn Pairs.mate(self, corner: Corner) -> Corner? {
  if @mates[corner] == corner { none } else { @mates[corner] }
}

// Leaves out each pair unless both of its corners are kept.
pub fn Pairs.only(self, is_kept: [Bool; 4]) -> Pairs {
  mates = by_corner(corner => {
    if is_kept[corner] and is_kept[@mates[corner]] { @mates[corner] } else { corner }
  })

  Pairs { mates }
}

// Each of these is one pair, and leaves out just the other.
pub spec fn Pairs.leaves_out_just(self, rest: Pairs) -> Bool {
  @mates != corners
    and rest.mates != corners
    and every corner in 0..4 { (@mates[corner] == corner) != (rest.mates[corner] == corner) }
}

// Takes one pair, and makes another of the two who were left out.
pub fn Pairs.with_the_rest(self) -> Pairs {
  if @mates[0] == 1 or @mates[2] == 3 { return Pairs.facing(:along) }
  if @mates[0] == 3 or @mates[1] == 2 { Pairs.facing(:across) } else { Pairs.diagonal() }
}

// Where the dancer in each corner goes.
pub type Shuffle { pub readonly to: [Corner; 4] }
  // No two dancers go to the same corner.
  claim every a in 0..4 {
    every b in 0..4 { a == b or @to[a] != @to[b] }
  }

pub fn Shuffle.stay() -> Shuffle { Shuffle { to: [0, 1, 2, 3] } }

// Everyone moves counterclockwise, or clockwise if `places` is negative.
pub fn Shuffle.rotate(places: Int) -> Shuffle {
  Shuffle { to: by_corner(corner => further(corner, places)) }
}

pub fn Shuffle.trade(pairs: Pairs) -> Shuffle { Shuffle { to: pairs.mates } }

// Moves what belongs to each corner's dancer along with them.
pub fn Shuffle.carry<T: Copy>(self, before: [T; 4]) -> [T; 4] {
  claim every corner in 0..4 { identical(result[@to[corner]], before[corner]) }

  var after = before
  after[@to[0]] = before[0]
  after[@to[1]] = before[1]
  after[@to[2]] = before[2]
  after[@to[3]] = before[3]
  after
}
