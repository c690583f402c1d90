// Who holds which hand, within one square.
import ./square { Corner, Pairs }

pub type Side = left | right

pub fn Side.opposite(self) -> Side {
  if self is :left { :right } else { :left }
}

pub data Hand { corner: Corner, side: Side }

// A square has one grip at a time, so taking a new one lets go of the old one.
pub type Grip =
  | free
  | ring                        // All four face the center, and hold the hands next to theirs.
  | one_hand(Pairs, [Side; 4])  // Each corner gives this hand to their mate.
  | both_hands(Pairs)           // Mates face each other.

// Right hand in right hand, or left in left.
pub fn Grip.same_hand(pairs: Pairs, side: Side) -> Grip { :one_hand(pairs, [side; 4]) }

// The hand that `hand` is holding.
pub fn Grip.held_by(self, hand: Hand) -> Hand? {
  match self {
    :free => none
    :ring => Hand {
      corner: square.further(hand.corner, if hand.side is :right { 1 } else { -1 }),
      side: hand.side.opposite(),
    }
    :one_hand(pairs, sides) => {
      mate = try pairs.mate(hand.corner)
      if hand.side == sides[hand.corner] { Hand { corner: mate, side: sides[mate] } } else { none }
    }
    :both_hands(pairs) => Hand { corner: try pairs.mate(hand.corner), side: hand.side.opposite() }
  }
}

// A hand that's held holds back, and it's somebody else's.
pub proof fn holds_are_mutual(grip: Grip, hand: Hand) {
  claim if grip.held_by(hand) is some(other) {
    grip.held_by(other) == hand and other.corner != hand.corner
  }
}

pub proof fn no_hand_holds_two_others(grip: Grip, a: Hand, b: Hand) {
  claim if grip.held_by(a) is some(held) and grip.held_by(b) == held { a == b }
}
