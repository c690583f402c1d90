// The figures that a caller can call, and the steps that each takes from where the dancers stand.
import arrays
import ./dancers { Dancer }
import ./hands { Grip, Side }
import ./square { Corner, Heading, Pairs }
import ./steps { Step }

pub type Who = partners | neighbors | larks | robins | ones | twos

// A number of quarter turns or half turns.
pub type Count = u32 where it >= 1

pub type Figure =
  | circle(Side, places: Count)
  | star(Side, places: Count)
  | allemande(Who, Side, halves: Count)
  | do_si_do(Who, halves: Count)
  | swap(Who)
  | swing(Who)
  | balance(Who)

// Two couples as they stand, by corner.
pub data Foursome { dancers: [Dancer; 4], facings: [Heading; 4] }

// Why a figure can't be danced from where the dancers stand.
pub type Misfit =
  | diagonal(Dancer, Dancer)   // These two would have to be next to each other.
  | same_role(Dancer, Dancer)  // These two would have to be a lark and a robin.

// The fewest beats in which people can dance the figure.
pub fn Figure.least_beats(self) -> Int {
  match self {
    :circle(_, places) | :star(_, places) => (3 * Int(places)).ceil_div(2)
    :allemande(_, _, halves) | :do_si_do(_, halves) => 2 * Int(halves)
    :swap(_) | :balance(_) => 2
    :swing(_) => 4
  }
}

// Partners came together. Neighbors are the lark and robin of different couples who stand in the
// same square, whoever they are.
fn Who.pairs_up(self, a: Dancer, b: Dancer) -> Bool {
  is_partner = a.couple == b.couple and a.role != b.role
  match self {
    :partners => is_partner
    :neighbors => a.couple != b.couple and a.role != b.role
    :larks => a != b and a.role is :lark and b.role is :lark
    :robins => a != b and a.role is :robin and b.role is :robin
    :ones => is_partner and a.is_one()
    :twos => is_partner and not a.is_one()
  }
}

fn Foursome.pairs(self, who: Who) -> Pairs {
  mates = arrays.map(square.corners, corner => {
    square.corners.first_where(other => who.pairs_up(@dancers[corner], @dancers[other])) else corner
  })

  Pairs.of(mates) else panic("a square holds two whole couples")
}

// The pairs for a figure that can't be danced on a diagonal.
fn Foursome.adjacent_pairs(self, who: Who) -> Pairs {
  pairs = @pairs(who)
  for corner in square.corners {
    across = square.further(corner, 2)
    if pairs.mate(corner) == across { fail Misfit.diagonal(@dancers[corner], @dancers[across]) }
  }

  pairs
}

// One pair can use a diagonal, but two would run into each other in the middle.
fn Foursome.turning_pairs(self, who: Who) -> Pairs {
  if who is :partners | :neighbors { @adjacent_pairs(who) } else { @pairs(who) }
}

// The pairs for a figure that has a part for the lark and a part for the robin.
fn Foursome.couples(self, who: Who) -> Pairs {
  pairs = @pairs(who)
  for corner, dancer in @dancers {
    if pairs.mate(corner) is some(mate) and @dancers[mate].role == dancer.role {
      fail Misfit.same_role(dancer, @dancers[mate])
    }
  }

  @adjacent_pairs(who)
}

fn by_corner(heading: fn(Corner) -> Heading?) -> [Heading?; 4] {
  arrays.map(square.corners, corner => heading(corner))
}

fn facing_center() -> [Heading?; 4] { by_corner(corner => square.toward_center(corner)) }

// Each dancer faces their mate, and then turns `eighths` to the left.
fn facing_mates(pairs: Pairs, eighths: Int = 0) -> [Heading?; 4] {
  by_corner(corner => square.turned(square.toward(corner, try pairs.mate(corner)), eighths))
}

// Mates stand side by side, and face the other two.
fn facing_in(pairs: Pairs) -> [Heading?; 4] {
  by_corner(corner => square.toward(corner, square.further(try pairs.mate(corner), 2)))
}

// Turning by the right hand or shoulder goes clockwise.
fn by_hand(side: Side, count: Count) -> Int {
  if side is :right { -Int(count) } else { Int(count) }
}

// A swing goes round about once in four beats, and opens out with the robin on the right.
fn Foursome.swing(self, who: Who, beats: u32) -> Step {
  pairs = @couples(who)
  is_already_open = square.corners.all(corner => {
    @dancers[corner].role is :robin or pairs.mate(corner) != square.further(corner, -1)
  })

  halves = 2 * max(Int(beats) / 4, 1) - if is_already_open { 0 } else { 1 }
  Step {
    path: :turn(:swing, pairs, -halves),
    grip: :both_hands(pairs),
    opening: facing_mates(pairs),
    closing: facing_in(pairs),
  }
}

// The steps share the figure's beats equally.
pub fn Figure.steps(self, four: Foursome, beats: u32) -> List<Step> {
  match self {
    :circle(side, places) => [
      Step {
        path: :orbit(:circle, by_hand(side.opposite(), places)),
        grip: :ring,
        opening: facing_center(),
        closing: facing_center(),
      },
    ]
    :star(side, places) => [
      Step {
        path: :orbit(:star, by_hand(side, places)),
        grip: Grip.same_hand(Pairs.diagonal(), side),
        opening: facing_center(),
        closing: facing_center(),
      },
    ]
    :allemande(who, side, halves) => {
      pairs = four.turning_pairs(who)
      [
        Step {
          path: :turn(:allemande, pairs, by_hand(side, halves)),
          grip: Grip.same_hand(pairs, side),
          opening: facing_mates(pairs),
          closing: facing_mates(pairs),
        },
      ]
    }
    :do_si_do(who, halves) => [pass(four.turning_pairs(who), halves)]
    :swap(who) => {
      pairs = four.turning_pairs(who)
      [
        Step {
          path: :turn(:swap, pairs, -1),
          opening: facing_mates(pairs),
          closing: facing_mates(pairs),
        },
      ]
    }
    :swing(who) => [four.swing(who, beats)]
    :balance(who) => {
      pairs = four.turning_pairs(who)
      [rock(:both_hands(pairs), facing_mates(pairs))]
    }
  }
}

// Mates pass right shoulders without turning, so after an odd number of halves they're back to
// back.
fn pass(pairs: Pairs, halves: Count) -> Step {
  Step {
    path: :turn(:pass, pairs, by_hand(:right, halves)),
    opening: facing_mates(pairs),
    closing: facing_mates(pairs, if halves % 2 == 0 { 0 } else { 4 }),
  }
}

fn rock(grip: Grip, facings: [Heading?; 4]) -> Step {
  Step { path: :rock, grip, opening: facings, closing: facings }
}
