// A Sicilian circle's figures are made of a few kinds of step, each of which starts and ends on the
// corners of a square.
import ../dancers { Side }
import ../figures { Axis }
import ../turns { Turn }
import ./hands { Grip, Hand }
import ./square { Corner, Heading, Pairs, Shuffle }

// How all four go round the center.
pub type Orbit = circle | star | spin

// What two mates do together.
pub type Move = balance | turn(Turn, halves: Int)

fn Move.trades_places(self) -> Bool { self is :turn(_, halves) and halves % 2 != 0 }

// Amounts are counterclockwise, or clockwise if they're negative.
pub type Path =
  | about_face
  | rock  // All four go forward and back again.
  | orbit(Orbit, places: Int)
  | in_pairs(Pairs, [Move; 4])  // By corner. Mates make the same move, but pairs may not.
  | pull_by(Pairs)  // One diagonal crosses the center, while the others slide to their right.
  | hey(Axis, halves: Int)

pub data Step {
  path: Path,
  grip: Grip = :free,
  // The way that the dancer in each corner faces as the step begins, and as it ends. Both go by
  // the corners at that time. A dancer with none keeps the facing that they have.
  opening: [Heading?; 4],
  closing: [Heading?; 4],
}

pub fn Path.shuffle(self) -> Shuffle {
  match self {
    :about_face | :rock => Shuffle.stay()
    :orbit(_, places) => Shuffle.rotate(places)
    :in_pairs(pairs, moves) =>
      Shuffle.trade(pairs.only(square.by_corner(corner => moves[corner].trades_places())))
    :pull_by(_) => Shuffle.rotate(1)
    :hey(_, halves) => Shuffle.rotate(2 * (halves % 2))
  }
}

// The way that each corner faces after the step, given how they faced before it.
pub fn Step.facings_after(self, before: [Heading; 4]) -> [Heading; 4] {
  kept = @path.shuffle().carry(before)
  square.by_corner(corner => @closing[corner] else kept[corner])
}

// Only these pairs move or join hands.
pub spec fn Step.is_for(self, pairs: Pairs) -> Bool {
  @path is :in_pairs(moving, _)
    and moving == pairs
    and (@grip is :free or (@grip is :in_pairs(holding, _) and holding == pairs))
}

// The two steps do the same with this corner.
pub spec fn Step.is_like(self, other: Step, corner: Corner) -> Bool {
  (left, right) = (Hand { corner, side: :left }, Hand { corner, side: :right })
  @path.shuffle().to[corner] == other.path.shuffle().to[corner]
    and @opening[corner] == other.opening[corner]
    and @closing[corner] == other.closing[corner]
    and @grip.held_by(left) == other.grip.held_by(left)
    and @grip.held_by(right) == other.grip.held_by(right)
    and @pull(corner) == other.pull(corner)
}

// One `pair` takes this step, while the two who are left out take the other.
pub fn Step.alongside(self, other: Step, pair: Pairs) -> Step {
  claim result.is_for(pair.with_the_rest())
  claim if other.path is :in_pairs(rest, _)
      and @is_for(pair)
      and other.is_for(rest)
      and pair.leaves_out_just(rest) {
    every a in 0..4 {
      if pair.mate(a) is none { result.is_like(other, a) } else { result.is_like(self, a) }
    }
  }

  (:in_pairs(_, own_moves), :in_pairs(_, other_moves)) =
    (@path, other.path) else panic("both steps are for pairs")

  is_own = square.by_corner(corner => pair.mate(corner) is not none)
  pairs = pair.with_the_rest()
  Step {
    path: :in_pairs(pairs, choose(is_own, own_moves, other_moves)),
    grip: :in_pairs(pairs, choose(is_own, @grip.offers(), other.grip.offers())),
    opening: choose(is_own, @opening, other.opening),
    closing: choose(is_own, @closing, other.closing),
  }
}

fn choose<T: Copy>(is_own: [Bool; 4], own: [T; 4], other: [T; 4]) -> [T; 4] {
  square.by_corner(corner => if is_own[corner] { own[corner] } else { other[corner] })
}

// The hand holds nobody who's behind its dancer, and only a handshake reaches across the body.
spec fn Step.can_reach(self, hand: Hand, other: Hand) -> Bool {
  facing = @opening[hand.corner] else return false
  if other.corner == hand.corner { return false }

  // Eighths of a turn from straight ahead, toward this hand's side.
  to_left = square.toward(hand.corner, other.corner) - facing
  outward = (if hand.side is :left { to_left } else { -to_left }).floor_mod(8)
  outward <= 2 or (outward == 7 and other.side == hand.side)
}

// Someone in this corner holds a hand across the center of the square.
spec fn Step.holds_across(self, corner: Corner) -> Bool {
  any side in [Side.left, Side.right] {
    @grip.held_by(Hand { corner, side })?.corner == square.further(corner, 2)
  }
}

// Every joined hand can be reached as the step begins, and only a star crosses two pairs' arms.
pub spec fn Step.has_hands_in_reach(self) -> Bool {
  (@path is :orbit(:star, _) or not (@holds_across(0) and @holds_across(1)))
    and every corner in 0..4 {
      every side in [Side.left, Side.right] {
        hand = Hand { corner, side }
        if @grip.held_by(hand) is some(other) { @can_reach(hand, other) }
      }
    }
}

// Two dancers meet if they join hands, or pass or go round each other.
pub fn Step.brings_together(self, a: Corner, b: Corner) -> Bool {
  is_passing = match @path {
    :about_face | :rock | :orbit(..) => false
    :in_pairs(pairs, _) | :pull_by(pairs) => pairs.mate(a) == b
    :hey(..) => a != b
  }

  is_passing or Side.all.any(side => @grip.held_by(Hand { corner: a, side })?.corner == b)
}

// A hand that takes a dancer's weight, and the corner of whoever's on the other end of it.
pub data Pull { side: Side, mate: Corner }

// Other grips are light, and can be dropped at any time.
pub fn Step.pull(self, corner: Corner) -> Pull? {
  takes_weight = match @path {
    :orbit(:star, _) | :pull_by(_) => true
    :in_pairs(_, moves) => moves[corner] is :turn(:allemande, _)
    else => false
  }

  if not takes_weight { return none }
  :in_pairs(pairs, offers) = @grip else return none
  :one_hand(side) = offers[corner] else return none
  Pull { side, mate: try pairs.mate(corner) }
}
