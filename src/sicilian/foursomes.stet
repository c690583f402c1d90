// The steps that each figure takes in a Sicilian circle, from where two couples stand.
part of figures

import ../troubles { Misfit }
import ../turns { by_hand, swing_halves }
import ./hands { Grip, Hand, Offer }
import ./square { Corner, Heading, Pairs, by_corner }
import ./steps { Move, Pull, Step }

// Two couples as they stand, by corner.
pub data Foursome { dancers: [Dancer; 4], facings: [Heading; 4] }

pub fn Foursome.after(self, step: Step) -> Foursome {
  Foursome { dancers: step.path.shuffle().carry(@dancers), facings: step.facings_after(@facings) }
}

// Partners came together. Neighbors are the lark and robin of different couples who stand in the
// same square, whoever they are.
fn Who.pairs_up(self, a: Dancer, b: Dancer) -> Bool {
  is_partner = a.couple == b.couple and a.role != b.role
  match self {
    :partners => is_partner
    :neighbors => a.couple != b.couple and a.role != b.role
    :larks => a != b and a.role is :lark and b.role is :lark
    :robins => a != b and a.role is :robin and b.role is :robin
    :ones => is_partner and a.is_one()
    :twos => is_partner and not a.is_one()
  }
}

fn Foursome.pairs(self, who: Who) -> Pairs {
  // The next claim doesn't cover this one, which also holds for two couples that travel one way.
  claim if @has_whole_couples() {
    every a in 0..4 {
      every b in 0..4 {
        (result.mate(a) == b) == who.pairs_up(@dancers[a], @dancers[b])
      }
    }
  }

  claim if @is_two_couples() { @are_the_pairs(who, result) }

  mates = by_corner(corner => {
    square.corners.first_where(other => who.pairs_up(@dancers[corner], @dancers[other])) else corner
  })

  Pairs.of(mates) else panic("a square holds two whole couples")
}

// The pairs for a figure that can't be danced on a diagonal.
fn Foursome.adjacent_pairs(self, who: Who) -> Pairs {
  pairs = @pairs(who)
  for corner in square.corners {
    across = square.further(corner, 2)
    if pairs.mate(corner) == across { fail Misfit.diagonal(@dancers[corner], @dancers[across]) }
  }

  pairs
}

// One pair can use a diagonal, but two would run into each other in the middle.
fn Foursome.turning_pairs(self, who: Who) -> Pairs {
  claim if @is_two_couples() {
    if @is_pair(who, 0, 2) and @is_pair(who, 1, 3) {
      fails
    } else {
      succeeds and @are_the_pairs(who, result)
    }
  }

  if who is :partners | :neighbors { @adjacent_pairs(who) } else { @pairs(who) }
}

// The pairs for a figure that has a part for the lark and a part for the robin.
fn Foursome.couples(self, who: Who) -> Pairs {
  claim if @is_two_couples() {
    if @has_couples(who) { succeeds and @are_the_pairs(who, result) } else { fails }
  }

  pairs = @pairs(who)
  for corner, dancer in @dancers {
    if pairs.mate(corner) is some(mate) and @dancers[mate].role == dancer.role {
      fail Misfit.same_role(dancer, @dancers[mate])
    }
  }

  @adjacent_pairs(who)
}

// The axis that most of the dancers face on, whether inward or outward. A tie goes along the ring.
fn Foursome.faced_axis(self) -> Axis {
  claim result == Figure.pass_through(none).axis(self)

  across = @facings.count(facing => facing % 4 == 2)
  if across > @facings.count(facing => facing % 4 == 0) { :across } else { :along }
}

// What stops the four from being two couples face to face, each with its robin on the right.
fn Foursome.couples_misfit(self, axis: Axis) -> Misfit? {
  claim (result is none) == @stands_as_couples(axis)

  for corner, dancer in @dancers {
    mate = square.beside(corner, axis)
    if mate != square.further(corner, 1) { continue }  // Look at each couple from its left.
    if @dancers[mate].role == dancer.role { return :same_role(dancer, @dancers[mate]) }
    if dancer.role is :robin { return :robin_on_left(dancer) }
  }

  none
}

// The axis on which they are such couples. There's never more than one.
fn Foursome.couples_axis(self, called: Axis?) -> Axis {
  spec needed = Figure.chain(called).axis(self)
  claim if @stands_as_couples(needed) { succeeds and result == needed } else { fails }

  fitting = Axis.all.first_where(axis => @couples_misfit(axis) is none)
  axis = called else fitting else @faced_axis()
  if @couples_misfit(axis) is some(misfit) { fail misfit }
  axis
}

fn facing_center() -> [Heading?; 4] { by_corner(corner => square.toward_center(corner)) }

// Each dancer faces their mate, and then turns `eighths` to the left.
fn facing_mates(pairs: Pairs, eighths: Int = 0) -> [Heading?; 4] {
  claim if eighths == 0 {
    every a in 0..4 {
      result[a] == if pairs.mate(a) is some(b) { some(square.toward(a, b)) } else { none }
    }
  }

  by_corner(corner => square.turned(square.toward(corner, try pairs.mate(corner)), eighths))
}

// Mates stand side by side, and face the other two.
fn facing_in(pairs: Pairs) -> [Heading?; 4] {
  by_corner(corner => square.toward(corner, square.further(try pairs.mate(corner), 2)))
}

fn facing_ahead(axis: Axis) -> [Heading?; 4] {
  claim every a in 0..4 { result[a] == inward(a, axis) }

  facing_mates(Pairs.facing(axis))
}

fn reversed(facings: [Heading?; 4]) -> [Heading?; 4] {
  by_corner(corner => square.turned(try facings[corner], 4))
}

// Mates who stand side by side with these facings join their nearer hands.
fn inside_hands(pairs: Pairs, facings: [Heading?; 4]) -> Grip {
  mate_on_right = facing_mates(pairs, 2)
  :in_pairs(pairs, by_corner(corner => {
    Offer.one_hand(if facings[corner] == mate_on_right[corner] { :right } else { :left })
  }))
}

fn Foursome.swing(self, who: Who, beats: u32) -> Step {
  claim if succeeds and @is_two_couples() {
    Figure.swing(who).leaves_pairs(who, self, @after(result))
  }

  pairs = @couples(who)
  moves = by_corner(corner => {
    mates_place = square.further(corner, if @dancers[corner].role is :lark { 1 } else { -1 })
    Move.turn(:swing, swing_halves(beats, pairs.mate(corner) == mates_place))
  })

  Step {
    path: :in_pairs(pairs, moves),
    grip: Grip.both_hands(pairs),
    opening: facing_mates(pairs),
    closing: facing_in(pairs),
  }
}

// Mates start side by side with the robin on the right, and trade places to face the other way.
fn Foursome.california_twirl(self, who: Who) -> Step {
  spec figure = Figure.california_twirl(who)
  claim if @is_two_couples() { succeeds == figure.fits(self) }
  claim if succeeds {
    result.path is :in_pairs(_, moves) and every a in 0..4 {
      moves[a] is :turn(:twirl, _) and result.grip.offers()[a] is :one_hand(_)
    }
  }

  claim if succeeds and @is_two_couples() {
    every a in 0..4 { result.opening[a] == figure.opening_facing(self, a) }
  }

  claim if succeeds and @is_two_couples() { figure.pairs_off(self, result) }
  claim if succeeds and @is_two_couples() { figure.leaves_pairs(who, self, @after(result)) }
  claim if succeeds and @is_two_couples() {
    figure.joins_its_hands(self, result) and result.has_hands_in_reach()
  }

  pairs = @couples(who)
  opening = by_corner(corner => {
    facing_mates(pairs, if @dancers[corner].role is :lark { 2 } else { -2 })[corner]
  })

  // If only one of a pair faces the wrong way, they can turn to join the other.
  faces_away = by_corner(corner => {
    opening[corner] is some(heading) and square.turn_between(@facings[corner], heading) > 2
  })

  for corner, dancer in @dancers {
    if dancer.role is :robin and faces_away[corner] and faces_away[pairs.mates[corner]] {
      fail Misfit.robin_on_left(dancer)
    }
  }

  grip = inside_hands(pairs, opening)
  Step { path: :in_pairs(pairs, [:turn(:twirl, -1); 4]), grip, opening, closing: reversed(opening) }
}

fn Figure.step_for_pairs(self, four: Foursome, beats: u32) -> Step {
  require @is_for_two()
  claim if four.is_two_couples() { succeeds == @fits(four) }
  claim if succeeds and four.is_two_couples() {
    @pairs_off(four, result) and @is_danced_by(four, result)
  }

  match self {
    :allemande(who, side, halves) => {
      pairs = four.turning_pairs(who)
      face_to_face(pairs, :turn(:allemande, by_hand(side, halves)), Grip.same_hand(pairs, side))
    }
    :do_si_do(who, halves) => pass(four.turning_pairs(who), halves)
    :swap(who) => face_to_face(four.turning_pairs(who), :turn(:swap, -1), :free)
    :swing(who) => four.swing(who, beats)
    :balance(who) => {
      pairs = four.turning_pairs(who)
      face_to_face(pairs, :balance, Grip.both_hands(pairs))
    }
    :california_twirl(who) => four.california_twirl(who)
    else => panic("this isn't a figure for two")
  }
}

// Each pair takes the step that it would alone, unless they'd run into each other in the middle.
fn Foursome.at_once(self, first: Figure, second: Figure, beats: u32) -> Step {
  require first.goes_with(second)

  spec both = Figure.at_once(first, second)
  claim if @is_two_couples() { succeeds == both.fits(self) }
  claim if succeeds and @is_two_couples() { both.is_danced_by(self, result) }
  claim if succeeds { result.path is :in_pairs(..) and result.grip is not :ring }

  // Each pair ends in the places, and with the facings, that its own figure alone would give it.
  claim if succeeds and @is_two_couples() {
    first.step_for_pairs(self, beats) returns alone and first.ends_alike(self, alone, result)
  }

  claim if succeeds and @is_two_couples() {
    second.step_for_pairs(self, beats) returns alone and second.ends_alike(self, alone, result)
  }

  // It's just the two steps put together, which is why their order doesn't matter.
  claim if succeeds and @is_two_couples() {
    first.step_for_pairs(self, beats) returns own
      and second.step_for_pairs(self, beats) returns others
      and own.path is :in_pairs(pair, _)
      and result == own.alongside(others, pair)
  }

  (one, other) = (first.step_for_pairs(self, beats), second.step_for_pairs(self, beats))

  // If one pair is on a diagonal, so is the other.
  who = first.who() else panic("a figure for two says who dances it")
  pairs = @adjacent_pairs(who) catch _ { fail Misfit.both_diagonals }
  together = one.alongside(other, pairs)
  proof if @is_two_couples() {
    parts_make_the_whole(first, second, self, one, other, together)
  }

  together
}

// The steps share the figure's beats equally.
pub fn Figure.steps(self, four: Foursome, beats: u32) -> List<Step> {
  // `leaves` has this too, but only for a couple of ones and a couple of twos.
  claim if succeeds and self is :swing(who) and four.has_whole_couples() {
    result.size == 1 and four.after(result[0]).is_opened_out(who)
  }

  claim if four.is_two_couples() { succeeds == @fits(four) }
  claim if succeeds and four.is_two_couples() { @leaves(four, four.after_all(result)) }
  claim if succeeds and four.is_two_couples() and self is :at_once(..) {
    @is_danced_by(four, result[0])
  }

  claim if succeeds {
    result.size == if self is :right_and_left_through(_) | :chain(_) { 2 } else { 1 }
  }

  match self {
    :circle(side, places) => [
      Step {
        path: :orbit(:circle, by_hand(side.opposite(), places)),
        grip: :ring,
        opening: facing_center(),
        closing: facing_center(),
      },
    ]
    :star(side, places) => [
      Step {
        path: :orbit(:star, by_hand(side, places)),
        grip: Grip.same_hand(Pairs.diagonal(), side),
        opening: facing_center(),
        closing: facing_center(),
      },
    ]
    :allemande(..) | :do_si_do(..) | :swap(_) | :swing(_) | :balance(_) | :california_twirl(_) => [
      @step_for_pairs(four, beats),
    ]
    :at_once(first, second) => [four.at_once(first, second, beats)]
    :balance_ring => [rock(:ring, facing_center())]
    :petronella => [
      Step { path: :orbit(:spin, 1), opening: facing_center(), closing: facing_center() },
    ]
    :turn_alone => {
      closing = reversed(by_corner(corner => four.facings[corner]))
      [Step { path: :about_face, opening: [none; 4], closing }]
    }
    :forward_and_back(called) => {
      axis = called else four.faced_axis()
      [rock(inside_hands(Pairs.side_by_side(axis), facing_ahead(axis)), facing_ahead(axis))]
    }
    :pass_through(called) => [pass(Pairs.facing(called else four.faced_axis()), 1)]
    :right_and_left_through(called) => {
      axis = four.couples_axis(called)
      [pass(Pairs.facing(axis), 1), courtesy_turn(axis)]
    }
    :chain(called) => {
      axis = four.couples_axis(called)
      [pull_by(four.pairs(:robins), axis), courtesy_turn(axis)]
    }
    :hey(called, halves) => {
      axis = four.couples_axis(called)
      [Step { path: :hey(axis, halves), opening: facing_ahead(axis), closing: facing_ahead(axis) }]
    }
    :big_circle(_) | :role_forward_and_back(_) | :promenade(_) | :grand_right_and_left(..) =>
      panic("only a mixer's card has this figure")
  }
}

// Mates pass right shoulders without turning, so after an odd number of halves they're back to
// back.
fn pass(pairs: Pairs, halves: Count) -> Step {
  Step {
    path: :in_pairs(pairs, [:turn(:pass, by_hand(:right, halves)); 4]),
    opening: facing_mates(pairs),
    closing: facing_mates(pairs, if halves % 2 == 0 { 0 } else { 4 }),
  }
}

fn face_to_face(pairs: Pairs, move: Move, grip: Grip) -> Step {
  facings = facing_mates(pairs)
  Step { path: :in_pairs(pairs, [move; 4]), grip, opening: facings, closing: facings }
}

fn rock(grip: Grip, facings: [Heading?; 4]) -> Step {
  Step { path: :rock, grip, opening: facings, closing: facings }
}

fn pull_by(pairs: Pairs, axis: Axis) -> Step {
  Step {
    path: :pull_by(pairs),
    grip: Grip.same_hand(pairs, :right),
    opening: facing_ahead(axis),
    closing: reversed(facing_ahead(axis)),
  }
}

// Each couple starts facing out, and wheels round to face in.
fn courtesy_turn(axis: Axis) -> Step {
  claim result.has_hands_in_reach()

  pairs = Pairs.side_by_side(axis)
  opening = reversed(facing_ahead(axis))
  grip = inside_hands(pairs, opening)
  Step { path: :in_pairs(pairs, [:turn(:wheel, 1); 4]), grip, opening, closing: facing_ahead(axis) }
}
