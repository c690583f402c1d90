// What can be wrong with a dance, in either formation. verdict.stet gathers it up.
part trouble_rules

import ./cards { Call }
import ./dancers { Dancer, Side }

// Why a figure doesn't connect, though the dancers can stumble through it.
pub type Snag =
  | rushed(least_beats: Int)
  | back_turned(Dancer)
  | busy_hand(Dancer, Side, holding: Dancer, wanted_by: Dancer)

// The kinds of snag, in the order that a call is flagged for them.
pub type Trouble = back_turned | busy_hand | rushed

pub table Snag.trouble(self) -> Trouble {
  :back_turned(_) => :back_turned
  :busy_hand(..)  => :busy_hand
  :rushed(_)      => :rushed
}

pub fn rushed(call: Call) -> Snag? {
  least = call.figure.least_beats()
  if call.beats < least { :rushed(least) } else { none }
}

// Why a figure can't be danced from where the dancers stand.
pub type Misfit =
  | diagonal(Dancer, Dancer)   // These two would have to be next to each other.
  | both_diagonals             // Two figures at once would each be fine alone, but would collide.
  | same_role(Dancer, Dancer)  // These two would have to be a lark and a robin.
  | robin_on_left(Dancer)      // This robin would have to be on their lark's right.
  | apart(Dancer, Dancer)      // These two would have to be next to each other in a mixer's circle.

// Why a couple in a Sicilian circle isn't ready to face new neighbors.
pub type Muddle =
  | apart(Dancer, Dancer)  // These two stand side by side, and aren't partners.
  | wrong_sides(Dancer)    // This robin is on the left of their lark.

// Why the walk can't go on.
pub type Fault =
  | misfit(Misfit)
  | muddle(Muddle)
  // In a Sicilian circle, this dancer has the same neighbor as before, or still has nobody.
  | stuck(Dancer, neighbor: Dancer?)
  // In a mixer, these two were to take new partners.
  | same_partner(Dancer, Dancer)
  // In a mixer, these new neighbors are partners or neighbors already.
  | comes_back(Dancer, Dancer)

pub data Halt { time: u32, call: Size, fault: Fault }
