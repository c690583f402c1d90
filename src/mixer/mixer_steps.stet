// What the dancers do in one of a mixer's figures: where they go, whom they hold and whom they
// meet.
import ../dancers { Dancer, Role, Side }
import ../figures { Hands }
import ../turns { Turn }
import ./circle { Circle }

// Amounts are counterclockwise, or clockwise if they're negative.
pub type Step =
  | rock(Role?)  // Forward and back again, for one role or for everyone.
  | orbit(places: Int)
  | in_pairs(Side, Duet)  // Each lark starts with the robin on this side.

pub type Duet = balance | turn(Turn, halves: Int) | promenade(places: Int) | weave(Hands)

// The side that each role faces, or none for the center.
pub data Facings { larks: Side? = none, robins: Side? = none }

pub fn Facings.of(self, role: Role) -> Side? {
  if role is :lark { @larks } else { @robins }
}

// Each lark is face to face with the robin on this side.
pub fn Facings.toward(side: Side) -> Facings { Facings { larks: side, robins: side.opposite() } }

pub fn Step.facings_after(self, before: Facings) -> Facings {
  match self {
    :rock(:lark) => Facings { ..before, larks: none }
    :rock(:robin) => Facings { ..before, robins: none }
    :in_pairs(side, :balance | :weave(_)) => Facings.toward(side)
    :in_pairs(side, :turn(:pass, halves)) if halves % 2 != 0 => Facings.toward(side)
    else => Facings {}
  }
}

// How many dancers each one trades places with.
fn Duet.trades(self, side: Side) -> Int {
  match self {
    :balance => 0
    :turn(_, halves) => halves.floor_mod(2)
    :promenade(_) => if side is :left { 1 } else { 0 }
    :weave(count) => count
  }
}

fn traded(before: Circle, side: Side, count: Int) -> Circle {
  Circle { ..before, passed: before.passed + circle.places_toward(side, count) }
}

pub fn Step.circle_after(self, before: Circle) -> Circle {
  var after = before
  if self is :in_pairs(side, duet) { after = traded(before, side, duet.trades(side)) }
  if self is :orbit(places) | :in_pairs(_, :promenade(places)) { after.carried += places }
  after
}

// The side on which a step for pairs leaves the last robin that each lark met.
pub fn Step.parting_side(self) -> Side? {
  :in_pairs(side, duet) = self else return none
  if duet.trades(side) == 0 { side } else { side.opposite() }
}

// A weave has a leg for each hand, and any other step has one. Hands change only between legs.
pub fn Step.legs(self) -> Int {
  if self is :in_pairs(_, :weave(count)) { count } else { 1 }
}

fn weaving_hand(leg: Int) -> Side {
  if leg % 2 == 0 { :right } else { :left }
}

pub data Hand { dancer: Dancer, side: Side }

// Which of the mate's hands this one holds.
fn Duet.mates_hand(self, leg: Int, hand: Hand) -> Side? {
  inside = circle.side_for(hand.dancer.role, :right)
  match self {
    :balance | :turn(:swing, _) => hand.side.opposite()
    :promenade(_) if hand.side == inside => inside.opposite()
    else => if @pulling_hand(leg) == hand.side { hand.side } else { none }
  }
}

// The hand that `hand` holds in this leg of the step.
pub fn Step.held_by(self, before: Circle, leg: Int, hand: Hand) -> Hand? {
  match self {
    :rock(some(_)) => none
    :rock(none) | :orbit(_) => Hand {
      dancer: before.beside(hand.dancer, hand.side),
      side: hand.side.opposite(),
    }
    :in_pairs(side, duet) => Hand {
      dancer: mate_in(before, side, leg, hand.dancer),
      side: try duet.mates_hand(leg, hand),
    }
  }
}

fn mate_in(before: Circle, side: Side, leg: Int, dancer: Dancer) -> Dancer {
  traded(before, side, leg).beside(dancer, circle.side_for(dancer.role, side))
}

// Those whom the dancer holds, passes or goes round, in order, and the left hand's first.
pub fn Step.met_by(self, before: Circle, dancer: Dancer) -> List<Dancer> {
  match self {
    :rock(some(_)) => []
    :rock(none) | :orbit(_) => [before.beside(dancer, :left), before.beside(dancer, :right)]
    :in_pairs(side, _) => List.filled_by(@legs(), leg => mate_in(before, side, leg, dancer))
  }
}

// A hand that takes everyone's weight, and the side on which each lark has the robin who holds it.
pub data Pull { hand: Side, toward: Side }

// Turning by the right hand goes clockwise.
fn Duet.pulling_hand(self, leg: Int) -> Side? {
  match self {
    :turn(:allemande, halves) => if halves < 0 { :right } else { :left }
    :weave(_) => weaving_hand(leg)
    else => none
  }
}

pub fn Step.opening_pull(self) -> Pull? {
  :in_pairs(side, duet) = self else return none
  Pull { hand: try duet.pulling_hand(0), toward: side }
}

pub fn Step.closing_pull(self) -> Pull? {
  :in_pairs(_, duet) = self else return none
  Pull { hand: try duet.pulling_hand(@legs() - 1), toward: try @parting_side() }
}

// A hand that's held holds back, so it can't hold two.
pub proof fn holds_are_mutual(step: Step, before: Circle, leg: Int, a: Hand, b: Hand) {
  require a.dancer.couple < before.couples, b.dancer.couple < before.couples
  claim (step.held_by(before, leg, a) == b) == (step.held_by(before, leg, b) == a)
}

// As each leg begins, those who join hands are next to each other.
pub proof fn joined_hands_are_in_reach(step: Step, before: Circle, leg: Int, hand: Hand) {
  spec now = if step is :in_pairs(side, _) { traded(before, side, leg) } else { before }
  claim if step.held_by(before, leg, hand) is some(other) {
    other.dancer == now.beside(hand.dancer, :left)
      or other.dancer == now.beside(hand.dancer, :right)
  }
}
