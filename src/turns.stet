// How two dancers go round each other, in either formation. Amounts are counterclockwise, or
// clockwise if they're negative.
import ./dancers { Side }
import ./figures { Count }

pub type Turn =
  | allemande  // Joined by one hand, each walks forward.
  | swing      // Close and face to face.
  | swap       // Face to face, without hands.
  | pass       // Facing the same way throughout, as in a do-si-do.
  | wheel      // Side by side, with one of them backing up.
  | twirl      // Side by side, each turning toward the other.

// Turning by the right hand or shoulder goes clockwise.
pub fn by_hand(side: Side, count: Count) -> Int {
  if side is :right { -Int(count) } else { Int(count) }
}

// A swing goes round about once in four beats, and opens out with the robin on the right. So a pair
// that starts with the robin on the left goes an odd number of halves, and trades places.
pub fn swing_halves(beats: u32, has_robin_on_right: Bool) -> Int {
  to_stay = -2 * (Int(beats) / 4)
  if has_robin_on_right { to_stay } else { min(to_stay + 1, -1) }
}
