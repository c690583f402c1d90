// A mixer's dancers between two calls: where they stand and face, and whom "partners" and
// "neighbors" mean.
part mixer_floor_rules

import ../cards { Call }
import ../dancers { Dancer, Role, Side, first_lark }
import ../figures { Figure, Who }
import ../troubles { Fault, Misfit, Snag }
import ../turns
import ./circle { Circle, Pairing }
import ./mixer_steps { Duet, Facings, Hand, Step }

pub data Floor { circle: Circle, partners: Pairing, neighbors: Pairing, facings: Facings }

// Everyone faces the center. A lark's partner is on their right, and their neighbor on their left.
pub fn Floor.new(standing: Circle) -> Floor {
  Floor {
    circle: standing,
    partners: standing.pairing(:right),
    neighbors: standing.pairing(:left),
    facings: Facings {},
  }
}

fn Floor.pairing(self, who: Who) -> Pairing {
  match who {
    :partners => @partners
    :neighbors => @neighbors
    else => panic("a mixer's card pairs only partners or neighbors")
  }
}

// Each lark starts with their robin on `side`.
fn duet(call: Call, side: Side) -> Duet {
  match call.figure {
    :allemande(_, hand, halves) => :turn(:allemande, turns.by_hand(hand, halves))
    :do_si_do(_, halves) => :turn(:pass, turns.by_hand(:right, halves))
    :swap(_) => :turn(:swap, -1)
    :swing(_) => :turn(:swing, turns.swing_halves(call.beats, side is :right))
    :balance(_) => :balance
    :promenade(_) => :promenade(places_carried(call))
    :grand_right_and_left(_, count) => :weave(count)
    else => panic("a mixer's card can't have this figure")
  }
}

fn places_carried(call: Call) -> Int { call.beats / 2 }

// Fails with a Misfit if the pairs aren't next to each other.
pub fn Floor.plan(self, call: Call) -> Step {
  claim succeeds == @fits(call.figure)
  claim if succeeds { @leads_to(call, @after(result)) }
  claim if succeeds { @is_step_for(call.figure, result, @after(result)) }

  if call.figure.who() is some(who) {
    pairing = @pairing(who)
    side =
      @circle.side_of(pairing) else fail Misfit.apart(first_lark, @circle.mate(pairing, first_lark))
    return :in_pairs(side, duet(call, side))
  }

  match call.figure {
    :big_circle(side) => :orbit(circle.places_toward(side, places_carried(call)))
    :forward_and_back(_) | :balance_ring => :rock(none)
    :role_forward_and_back(role) => :rock(role)
    else => panic("a mixer's card can't have this figure")
  }
}

pub fn Floor.after(self, step: Step) -> Floor {
  Floor { ..self, circle: step.circle_after(@circle), facings: step.facings_after(@facings) }
}

// Every couple has the same troubles, so the first dancer to have one is always in couple 1.
pub fn Floor.turned_back(self, step: Step) -> Snag? {
  :in_pairs(side, _) = step else return none
  if @facings.larks == side.opposite() { return :back_turned(first_lark) }
  if @facings.robins == side { :back_turned(Dancer { ..first_lark, role: :robin }) } else { none }
}

// `last` is the step that left the dancers here.
pub fn Floor.busy_hand(self, last: Step, next: Step) -> Snag? {
  (had, needed) = (try last.closing_pull(), try next.opening_pull())
  if had.hand != needed.hand or had.toward == needed.toward { return none }
  holding = @circle.beside(first_lark, had.toward)
  :busy_hand(first_lark, had.hand, holding, @circle.beside(first_lark, needed.toward))
}

// Everyone turns away from the last dancer that they met in the step that left them here.
pub fn Floor.with_new_neighbors(self, last: Step) -> Floor {
  behind = last.parting_side() else panic("only a figure for pairs goes to new neighbors")
  neighbors = @circle.pairing(behind.opposite())
  if @circle.are_the_same(neighbors, @partners) or @circle.are_the_same(neighbors, @neighbors) {
    fail Fault.comes_back(first_lark, @circle.mate(neighbors, first_lark))
  }

  Floor { ..self, neighbors, facings: Facings.toward(behind.opposite()) }
}

// Fails unless the new partners differ from the `former` ones.
pub fn Floor.with_new_partners(self, former: Pairing) -> Floor {
  next = Floor(@circle)
  if @circle.are_the_same(next.partners, former) {
    fail Fault.same_partner(first_lark, @circle.mate(former, first_lark))
  }

  next
}
