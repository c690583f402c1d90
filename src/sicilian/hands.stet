// Who holds which hand, within one square.
import ../dancers { Side }
import ./square { Corner, Pairs }

pub data Hand { corner: Corner, side: Side }

// What a dancer gives to their mate. To join both hands, they face each other.
pub type Offer = no_hand | one_hand(Side) | both_hands

// A square has one grip at a time, so taking a new one lets go of the old one.
pub type Grip =
  | free
  | ring                         // All four face the center, and hold the hands next to theirs.
  | in_pairs(Pairs, [Offer; 4])  // By corner. Mates take hold if they give equally many hands.

// Right hand in right hand, or left in left.
pub fn Grip.same_hand(pairs: Pairs, side: Side) -> Grip { :in_pairs(pairs, [:one_hand(side); 4]) }

pub fn Grip.both_hands(pairs: Pairs) -> Grip { :in_pairs(pairs, [:both_hands; 4]) }

// What each corner gives to their mate. Nobody has one in a ring.
pub fn Grip.offers(self) -> [Offer; 4] {
  if self is :in_pairs(_, offers) { offers } else { [:no_hand; 4] }
}

// The hand that `hand` is holding.
pub fn Grip.held_by(self, hand: Hand) -> Hand? {
  match self {
    :free => none
    :ring => Hand {
      corner: square.further(hand.corner, if hand.side is :right { 1 } else { -1 }),
      side: hand.side.opposite(),
    }
    :in_pairs(pairs, offers) => {
      mate = try pairs.mate(hand.corner)
      match (offers[hand.corner], offers[mate]) {
        (:one_hand(own), :one_hand(side)) if own == hand.side => Hand { corner: mate, side }
        (:both_hands, :both_hands) => Hand { corner: mate, side: hand.side.opposite() }
        else => none
      }
    }
  }
}

// A hand that's held holds back, and it's somebody else's.
pub proof fn holds_are_mutual(grip: Grip, hand: Hand) {
  claim if grip.held_by(hand) is some(other) {
    grip.held_by(other) == hand and other.corner != hand.corner
  }
}

pub proof fn no_hand_holds_two_others(grip: Grip, a: Hand, b: Hand) {
  claim if grip.held_by(a) is some(held) and grip.held_by(b) == held { a == b }
}
