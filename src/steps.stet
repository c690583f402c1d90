// Every figure is made of a few kinds of step, each of which starts and ends on the corners.
import ./hands { Grip, Hand, Side }
import ./square { Axis, Corner, Heading, Pairs, Shuffle }

// How all four go round the center.
pub type Orbit = circle | star | spin

// How two mates go round each other.
pub type Turn =
  | allemande  // Joined by one hand, each walks forward.
  | swing      // Close and face to face.
  | swap       // Face to face, without hands.
  | pass       // Facing the same way throughout, as in a do-si-do.
  | wheel      // Side by side, with one of them backing up.
  | twirl      // Side by side, each turning toward the other.

// Amounts are counterclockwise, or clockwise if they're negative.
pub type Path =
  | about_face
  | rock  // Forward and back again.
  | orbit(Orbit, places: Int)
  | turn(Turn, Pairs, halves: [Int; 4])  // By corner. Mates go equally far, but pairs may not.
  | pull_by(Pairs)  // One diagonal crosses the center, while the others slide to their right.
  | hey(Axis, halves: Int)

pub data Step {
  path: Path,
  grip: Grip = :free,
  // The way that the dancer in each corner faces as the step begins, and as it ends. Both go by
  // the corners at that time. A dancer with none keeps the facing that they have.
  opening: [Heading?; 4],
  closing: [Heading?; 4],
}

pub fn Path.shuffle(self) -> Shuffle {
  match self {
    :about_face | :rock => Shuffle.stay()
    :orbit(_, places) => Shuffle.rotate(places)
    :turn(_, pairs, halves) =>
      Shuffle.trade(pairs.only(square.by_corner(corner => halves[corner] % 2 != 0)))
    :pull_by(_) => Shuffle.rotate(1)
    :hey(_, halves) => Shuffle.rotate(2 * (halves % 2))
  }
}

// The way that each corner faces after the step, given how they faced before it.
pub fn Step.facings_after(self, before: [Heading; 4]) -> [Heading; 4] {
  kept = @path.shuffle().carry(before)
  square.by_corner(corner => @closing[corner] else kept[corner])
}

// Two dancers meet if they join hands, or pass or go round each other.
pub fn Step.brings_together(self, a: Corner, b: Corner) -> Bool {
  is_passing = match @path {
    :about_face | :rock | :orbit(..) => false
    :turn(_, pairs, _) | :pull_by(pairs) => pairs.mate(a) == b
    :hey(..) => a != b
  }

  is_passing or Side.all.any(side => @grip.held_by(Hand { corner: a, side })?.corner == b)
}

// A hand that takes a dancer's weight, and the corner of whoever's on the other end of it.
pub data Pull { side: Side, mate: Corner }

// Other grips are light, and can be dropped at any time.
pub fn Step.pull(self, corner: Corner) -> Pull? {
  if @path is not (:orbit(:star, _) | :turn(:allemande, ..) | :pull_by(_)) { return none }
  :one_hand(pairs, sides) = @grip else return none
  Pull { side: sides[corner], mate: try pairs.mate(corner) }
}
