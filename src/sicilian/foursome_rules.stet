// What each figure has to do in a Sicilian circle, in a caller's terms. None of this runs. It's
// what foursomes.stet is proved to do, so keep it apart from that code, or one slip would change
// both.
part of figures

// Everyone's partner is here too.
spec fn Foursome.has_whole_couples(self) -> Bool {
  every dancer in @dancers {
    any other in @dancers { Who.partners.pairs_up(dancer, other) }
  }
}

// The dancer in `corner` looks straight at one of the two who aren't their mate.
spec fn Foursome.faces_other_two(self, corner: Corner, mate: Corner) -> Bool {
  any other in square.corners {
    other != corner and other != mate and square.toward(corner, other) == @facings[corner]
  }
}

// Each of these pairs faces the other two, with its robin on its lark's right.
spec fn Foursome.is_opened_out(self, who: Who) -> Bool {
  every lark in square.corners {
    every robin in square.corners {
      if who.pairs_up(@dancers[lark], @dancers[robin]) and @dancers[lark].role is :lark {
        @faces_other_two(lark, robin)
          and @facings[robin] == @facings[lark]
          and square.toward(lark, robin) == square.turned(@facings[lark], -2)
      }
    }
  }
}

// A couple of ones and a couple of twos, as in any square on the floor.
pub spec fn are_two_couples(four: [Dancer; 4]) -> Bool {
  (every dancer in four {
    any other in four { other.couple == dancer.couple and other.role != dancer.role }
  })
    and (any dancer in four { dancer.couple % 2 == 0 })
    and (any dancer in four { dancer.couple % 2 == 1 })
}

pub spec fn Foursome.is_two_couples(self) -> Bool { are_two_couples(@dancers) }

pub spec fn Foursome.after_all(self, steps: [Step]) -> Foursome {
  last = steps.last() else return self
  @after_all(steps[..steps.size - 1]).after(last)
}

// A call for `who` has the dancers in these two corners dance together.
spec fn Foursome.is_pair(self, who: Who, a: Corner, b: Corner) -> Bool {
  (me, you) = (@dancers[a], @dancers[b])
  a != b and match who {
    :partners => me.couple == you.couple
    :neighbors => me.couple != you.couple and me.role != you.role
    :larks => me.role is :lark and you.role is :lark
    :robins => me.role is :robin and you.role is :robin
    :ones => me.couple % 2 == 0 and you.couple % 2 == 0
    :twos => me.couple % 2 == 1 and you.couple % 2 == 1
  }
}

spec fn Foursome.are_the_pairs(self, who: Who, pairs: Pairs) -> Bool {
  every a in 0..4 {
    pairs.mate(a) == @mate_of(who, a)
      and every b in 0..4 { (a != b and pairs.mates[a] == b) == @is_pair(who, a, b) }
  }
}

spec fn opposite(corner: Corner) -> Corner { square.further(corner, 2) }

spec fn inward(corner: Corner, axis: Axis) -> Heading {
  square.toward(corner, square.ahead(corner, axis))
}

// The way to face in `corner` so as to have `other` on this side.
spec fn with_on(side: Side, corner: Corner, other: Corner) -> Heading {
  if corner == other { return 0 }
  square.turned(square.toward(corner, other), if side is :right { 2 } else { -2 })
}

// Side by side, a lark has their robin on the right, and a robin has their lark on the left.
spec fn inside(dancer: Dancer) -> Side {
  if dancer.role is :lark { :right } else { :left }
}

// Facing in on this axis, they'd be two larks each with a robin on the right.
spec fn Foursome.stands_as_couples(self, axis: Axis) -> Bool {
  every a in 0..4 {
    with_on(inside(@dancers[a]), a, square.beside(a, axis)) == inward(a, axis)
  }
}

// The way that a figure goes, if it's one that goes along or across.
spec fn Figure.axis(self, four: Foursome) -> Axis {
  match self {
    :forward_and_back(called) | :pass_through(called) => {
      across = four.facings.count(facing => facing == 2 or facing == 6)
      along = four.facings.count(facing => facing == 0 or facing == 4)
      called else if across > along { :across } else { :along }
    }
    :right_and_left_through(called) | :chain(called) | :hey(called, _) => called
      else if four.stands_as_couples(:across) { :across } else { :along }
    else => :along
  }
}

// Each pair is a lark and a robin who are next to each other.
spec fn Foursome.has_couples(self, who: Who) -> Bool {
  every a in 0..4 {
    every b in 0..4 {
      if @is_pair(who, a, b) { @dancers[a].role != @dancers[b].role and b != opposite(a) }
    }
  }
}

spec fn Figure.uses_diagonal(self, four: Foursome) -> Bool {
  @who() is some(who) and (four.is_pair(who, 0, 2) or four.is_pair(who, 1, 3))
}

// The dancers stand where the figure needs them.
pub spec fn Figure.fits(self, four: Foursome) -> Bool {
  match self {
    :circle(..) | :star(..) | :balance_ring | :petronella | :turn_alone => true
    :forward_and_back(_) | :pass_through(_) => true
    :allemande(who, ..) | :do_si_do(who, _) | :swap(who) | :balance(who) =>
      not (four.is_pair(who, 0, 2) and four.is_pair(who, 1, 3))
    :swing(who) => four.has_couples(who)
    :california_twirl(who) => four.has_couples(who) and every a in 0..4 {
      every b in 0..4 {
        if four.is_pair(who, a, b) and four.dancers[a].role is :robin {
          square.turn_between(four.facings[a], with_on(:left, a, b)) <= 2
            or square.turn_between(four.facings[b], with_on(:right, b, a)) <= 2
        }
      }
    }
    :right_and_left_through(_) | :chain(_) | :hey(..) => four.stands_as_couples(@axis(four))
    :at_once(first, second) => first.fits(four)
      and second.fits(four)
      and not (first.uses_diagonal(four) and second.uses_diagonal(four))
    :big_circle(_) | :role_forward_and_back(_) | :promenade(_) | :grand_right_and_left(..) => false
  }
}

// The dancer in `a` faces so as to have the one in `b` somewhere on this side of them.
spec fn Foursome.has_on(self, side: Side, a: Corner, b: Corner) -> Bool {
  if a == b { return false }
  to_left = (square.toward(a, b) - @facings[a]).floor_mod(8)
  if side is :left { 0 < to_left < 4 } else { 4 < to_left }
}

// Both dancers of some pair would say that the robin is on the left.
spec fn Foursome.has_reversed_pair(self, who: Who) -> Bool {
  any lark in 0..4 {
    any robin in 0..4 {
      @is_pair(who, lark, robin)
        and @dancers[lark].role is :lark
        and @has_on(:left, lark, robin)
        and @has_on(:right, robin, lark)
    }
  }
}

// Where larks and robins stand side by side, one dancer who's looking the wrong way never stops a
// figure for two. At worst that's a turned back, and the walk goes on.
pub proof fn one_dancers_facing_stops_nothing(figure: Figure, four: Foursome) {
  require four.is_two_couples()
  claim match figure {
    :allemande(who, ..)
      | :do_si_do(who, _)
      | :swap(who)
      | :balance(who)
      | :swing(who)
      | :california_twirl(who) =>
        not four.has_couples(who) or four.has_reversed_pair(who) or figure.fits(four)
    else => true
  }
}

// Whoever began in `from` ends in `to`, facing this way.
spec fn goes(before: Foursome, after: Foursome, from: Corner, to: Corner, facing: Heading) -> Bool {
  after.dancers[to] == before.dancers[from] and after.facings[to] == facing
}

// Everyone goes this many places counterclockwise, and faces the center.
spec fn all_go_round(before: Foursome, after: Foursome, places: Int) -> Bool {
  every a in 0..4 {
    to = (a + places).floor_mod(4)
    goes(before, after, a, to, square.toward_center(to))
  }
}

// Where the dancer in `a` ends a figure for two, which they dance with the one in `b`.
spec fn Figure.leaves_pair(self, before: Foursome, after: Foursome, a: Corner, b: Corner) -> Bool {
  if a == b { return false }
  (onward, back) = (square.toward(a, b), square.toward(b, a))
  match self {
    :allemande(_, _, halves) => if halves % 2 == 0 {
      goes(before, after, a, a, onward)
    } else {
      goes(before, after, a, b, back)
    }
    :do_si_do(_, halves) => goes(before, after, a, if halves % 2 == 0 { a } else { b }, onward)
    :swap(_) => goes(before, after, a, b, back)
    :balance(_) => goes(before, after, a, a, onward)
    :california_twirl(_) => goes(before, after, a, b, with_on(inside(before.dancers[a]), b, a))
    :swing(_) => after.dancers[a] == before.dancers[a] or after.dancers[b] == before.dancers[a]
    else => false
  }
}

// Each pair ends as it should, and anyone who wasn't called on hasn't moved or turned.
spec fn Figure.leaves_pairs(self, who: Who, before: Foursome, after: Foursome) -> Bool {
  every a in 0..4 {
    (every b in 0..4 {
      if before.is_pair(who, a, b) { @leaves_pair(before, after, a, b) }
    })
      and ((any b in 0..4 { before.is_pair(who, a, b) })
        or goes(before, after, a, a, before.facings[a]))
  }
}

// The pair that it's for ends as it should, whatever the other two have done.
spec fn Figure.leaves_its_pair(self, before: Foursome, after: Foursome) -> Bool {
  who = @who() else return false
  (self is not :swing(_) or after.is_opened_out(who)) and every a in 0..4 {
    every b in 0..4 {
      if before.is_pair(who, a, b) { @leaves_pair(before, after, a, b) }
    }
  }
}

// Where the figure leaves all four, and which way they face.
pub spec fn Figure.leaves(self, before: Foursome, after: Foursome) -> Bool {
  axis = @axis(before)
  match self {
    :circle(:left, places) | :star(:right, places) => all_go_round(before, after, -Int(places))
    :circle(:right, places) | :star(:left, places) => all_go_round(before, after, places)
    :petronella => all_go_round(before, after, 1)
    :balance_ring => all_go_round(before, after, 0)
    :allemande(who, ..) | :do_si_do(who, _) | :swap(who) | :balance(who) | :california_twirl(who) =>
      @leaves_pairs(who, before, after)
    :swing(who) => @leaves_pairs(who, before, after) and after.is_opened_out(who)
    :at_once(first, second) =>
      first.leaves_its_pair(before, after) and second.leaves_its_pair(before, after)
    :turn_alone => every a in 0..4 {
      goes(before, after, a, a, square.turned(before.facings[a], 4))
    }
    :forward_and_back(_) => every a in 0..4 { goes(before, after, a, a, inward(a, axis)) }
    :pass_through(_) => every a in 0..4 {
      goes(before, after, a, square.ahead(a, axis), inward(a, axis))
    }
    :right_and_left_through(_) => every a in 0..4 {
      goes(before, after, a, opposite(a), inward(opposite(a), axis))
    }
    :chain(_) => every a in 0..4 {
      to = if before.dancers[a].role is :robin { opposite(a) } else { a }
      goes(before, after, a, to, inward(to, axis))
    }
    :hey(_, halves) => every a in 0..4 {
      to = if halves % 2 == 0 { a } else { opposite(a) }
      goes(before, after, a, to, inward(to, axis))
    }
    :big_circle(_) | :role_forward_and_back(_) | :promenade(_) | :grand_right_and_left(..) => false
  }
}

// As the figure begins, the dancer in `a` gives this hand to the one in `b`.
spec fn Figure.gives_hand(self, four: Foursome, a: Corner, side: Side, b: Corner) -> Bool {
  match self {
    :circle(..) | :balance_ring => b == square.further(a, if side is :right { 1 } else { -1 })
    :star(called, _) => side == called and b == opposite(a)
    :allemande(who, called, _) => side == called and four.is_pair(who, a, b)
    :swing(who) | :balance(who) => four.is_pair(who, a, b)
    :california_twirl(who) => side == inside(four.dancers[a]) and four.is_pair(who, a, b)
    :forward_and_back(_) =>
      b == square.beside(a, @axis(four)) and with_on(side, a, b) == inward(a, @axis(four))
    :chain(_) => side is :right and four.is_pair(:robins, a, b)
    :at_once(first, second) =>
      first.gives_hand(four, a, side, b) or second.gives_hand(four, a, side, b)
    :do_si_do(..) | :swap(_) | :petronella | :turn_alone | :pass_through(_) => false
    :right_and_left_through(_) | :hey(..) => false
    :big_circle(_) | :role_forward_and_back(_) | :promenade(_) | :grand_right_and_left(..) => false
  }
}

spec fn gives(step: Step, a: Corner, side: Side, b: Corner) -> Bool {
  step.grip.held_by(Hand { corner: a, side }) is some(other) and other.corner == b
}

// The step joins those hands, and no others.
spec fn Figure.joins_its_hands(self, four: Foursome, first: Step) -> Bool {
  every a in 0..4 {
    every b in 0..4 {
      gives(first, a, :left, b) == @gives_hand(four, a, :left, b)
        and gives(first, a, :right, b) == @gives_hand(four, a, :right, b)
    }
  }
}

// Everyone already faces the way that the step needs, and joins inside hands with a dancer of the
// other role.
spec fn Foursome.flows_into_courtesy_turn(self, step: Step) -> Bool {
  every a in 0..4 {
    side = inside(@dancers[a])
    step.opening[a] == @facings[a]
      and step.grip.held_by(Hand { corner: a, side: side.opposite() }) is none
      and step.grip.held_by(Hand { corner: a, side }) is some(other)
      and @dancers[other.corner].role != @dancers[a].role
  }
}

pub proof fn figures_join_the_right_hands(figure: Figure, four: Foursome, beats: u32) {
  require four.is_two_couples()
  claim if figure.steps(four, beats) returns planned { figure.joins_its_hands(four, planned[0]) }
}

pub proof fn figures_flow_into_courtesy_turns(figure: Figure, four: Foursome, beats: u32) {
  require four.is_two_couples()
  claim if figure.steps(four, beats) returns [first, second] {
    four.after(first).flows_into_courtesy_turn(second)
  }
}

// No figure joins a hand to someone whom it can't reach.
pub proof fn joined_hands_are_in_reach(figure: Figure, four: Foursome, beats: u32) {
  require four.is_two_couples()
  claim if figure.steps(four, beats) returns planned {
    every step in planned { step.has_hands_in_reach() }
  }
}

// The way that the dancer in `a` has to face to begin the figure, if it needs them to face any way.
pub spec fn Figure.opening_facing(self, four: Foursome, a: Corner) -> Heading? {
  match self {
    :circle(..) | :star(..) | :balance_ring | :petronella => square.toward_center(a)
    :allemande(who, ..) | :do_si_do(who, _) | :swap(who) | :balance(who) | :swing(who) =>
      square.toward(a, try four.mate_of(who, a))
    :california_twirl(who) => with_on(inside(four.dancers[a]), a, try four.mate_of(who, a))
    :forward_and_back(_) | :pass_through(_) | :right_and_left_through(_) | :chain(_) | :hey(..) =>
      inward(a, @axis(four))
    :at_once(first, second) => first.opening_facing(four, a) else second.opening_facing(four, a)
    :turn_alone => none
    :big_circle(_) | :role_forward_and_back(_) | :promenade(_) | :grand_right_and_left(..) => none
  }
}

// They'd have to begin by turning right round, or for a figure that takes all four round or into a
// ring, by more than a quarter turn.
pub spec fn Figure.finds_back_turned(self, four: Foursome, a: Corner) -> Bool {
  needed = @opening_facing(four, a) else return false
  if self is :circle(..) | :star(..) | :balance_ring | :petronella {
    square.turn_between(four.facings[a], needed) > 2
  } else {
    needed == square.turned(four.facings[a], 4)
  }
}

pub proof fn figures_begin_facing_their_way(figure: Figure, four: Foursome, beats: u32) {
  require four.is_two_couples()
  claim if figure.steps(four, beats) returns planned {
    every a in 0..4 { planned[0].opening[a] == figure.opening_facing(four, a) }
  }
}

pub proof fn only_some_figures_join_all_four(figure: Figure, four: Foursome, beats: u32) {
  claim if figure.steps(four, beats) returns planned {
    (planned[0].path is :orbit(..) or planned[0].grip is :ring)
      == (figure is :circle(..) | :star(..) | :balance_ring | :petronella)
  }
}

// The hand by which the dancer in `a` turns somebody as the figure begins.
pub spec fn Figure.opening_pull(self, four: Foursome, a: Corner) -> Pull? {
  match self {
    :star(side, _) => Pull { side, mate: opposite(a) }
    :allemande(who, side, _) => Pull { side, mate: try four.mate_of(who, a) }
    :chain(_) => Pull { side: :right, mate: try four.mate_of(:robins, a) }
    :at_once(first, second) => first.opening_pull(four, a) else second.opening_pull(four, a)
    else => none
  }
}

// The hand that's still turning somebody as it ends. A chain's courtesy turn has freed the robins'.
pub spec fn Figure.closing_pull(self, four: Foursome, a: Corner) -> Pull? {
  if self is :chain(_) { none } else { @opening_pull(four, a) }
}

spec fn Foursome.mate_of(self, who: Who, a: Corner) -> Corner? {
  claim result != a

  if @is_pair(who, a, 0) { return 0 }
  if @is_pair(who, a, 1) { return 1 }
  if @is_pair(who, a, 2) { return 2 }
  if @is_pair(who, a, 3) { 3 } else { none }
}

pub proof fn only_turns_tie_up_hands(figure: Figure, four: Foursome, beats: u32) {
  require four.is_two_couples()
  claim if figure.steps(four, beats) returns planned {
    every a in 0..4 {
      planned[0].pull(a) == figure.opening_pull(four, a)
        and (planned.size == 1 or planned[1].pull(a) is none)
    }
  }
}

// "Balance and swing" is read as a balance and then a swing. It can be danced from just the places
// where a swing can, the swing finds nobody's back turned, and it ends as any swing does.
pub proof fn balance_and_swing_opens_out(who: Who, four: Foursome, beats: u32) {
  require four.is_two_couples()

  spec balance = Figure.balance(who)
  spec swing = Figure.swing(who)
  claim if swing.fits(four) { balance.fits(four) }
  claim if balance.steps(four, 4) returns [first] {
    balanced = four.after(first)
    swing.fits(balanced) == swing.fits(four)
      and (every a in 0..4 { not swing.finds_back_turned(balanced, a) })
      and if swing.steps(balanced, beats) returns planned {
        balanced.after_all(planned).is_opened_out(who)
      }
  }
}

// The step is for just the pairs that the figure calls on.
spec fn Figure.pairs_off(self, four: Foursome, step: Step) -> Bool {
  @who() is some(who)
    and step.path is :in_pairs(pairs, _)
    and four.are_the_pairs(who, pairs)
    and step.is_for(pairs)
}

// All that the rules above ask of a figure with one step.
spec fn Figure.is_danced_by(self, four: Foursome, step: Step) -> Bool {
  @leaves(four, four.after(step))
    and @joins_its_hands(four, step)
    and step.has_hands_in_reach()
    and every a in 0..4 {
      step.opening[a] == @opening_facing(four, a) and step.pull(a) == @opening_pull(four, a)
    }
}

// Both steps leave the figure's pair in the same places, and with the same facings.
spec fn Figure.ends_alike(self, four: Foursome, one: Step, other: Step) -> Bool {
  @who() is some(who) and every a in 0..4 {
    if four.mate_of(who, a) is not none {
      four.after(one).dancers[a] == four.after(other).dancers[a]
        and four.after(one).facings[a] == four.after(other).facings[a]
    }
  }
}

// In `together`, the figure's pair does what it does in its own step.
spec fn Figure.has_part_in(self, four: Foursome, own: Step, together: Step) -> Bool {
  @pairs_off(four, own) and @is_danced_by(four, own) and @who() is some(who) and every a in 0..4 {
    if four.mate_of(who, a) is not none { together.is_like(own, a) }
  }
}

proof fn pair_keeps_its_corners(who: Who, four: Foursome, shuffle: square.Shuffle) {
  require four.is_two_couples()
  require every a in 0..4 {
    if four.mate_of(who, a) is some(b) { shuffle.to[a] == a or shuffle.to[a] == b }
  }

  spec after = shuffle.carry(four.dancers)
  claim every a in 0..4 {
    every b in 0..4 {
      if who.pairs_up(after[a], after[b]) { four.is_pair(who, a, b) }
    }
  }
}

// It makes no difference what the other two do.
proof fn stays_opened_out(who: Who, alone: Foursome, together: Foursome) {
  require alone.is_opened_out(who)
  require every a in 0..4 {
    every b in 0..4 {
      if who.pairs_up(together.dancers[a], together.dancers[b]) {
        goes(alone, together, a, a, alone.facings[a])
          and goes(alone, together, b, b, alone.facings[b])
      }
    }
  }

  claim together.is_opened_out(who)
}

proof fn part_ends_as_alone(figure: Figure, four: Foursome, own: Step, together: Step) {
  require four.is_two_couples(), figure.is_for_two(), figure.has_part_in(four, own, together)
  claim figure.ends_alike(four, own, together)
  claim figure.leaves_its_pair(four, four.after(together))

  prove figure.ends_alike(four, own, together)

  if figure is :swing(who) {
    pair_keeps_its_corners(who, four, together.path.shuffle())
    prove four.after(own).is_opened_out(who)
    stays_opened_out(who, four.after(own), four.after(together))
  }
}

proof fn parts_make_the_whole(
  first: Figure,
  second: Figure,
  four: Foursome,
  one: Step,
  other: Step,
  together: Step,
) {
  spec both = Figure.at_once(first, second)

  require four.is_two_couples(), first.goes_with(second)
  require not first.uses_diagonal(four), not second.uses_diagonal(four)
  require first.has_part_in(four, one, together), second.has_part_in(four, other, together)

  claim first.ends_alike(four, one, together) and second.ends_alike(four, other, together)
  claim both.is_danced_by(four, together)

  part_ends_as_alone(first, four, one, together)
  part_ends_as_alone(second, four, other, together)
  prove both.leaves(four, four.after(together))
  prove both.joins_its_hands(four, together)
  prove together.has_hands_in_reach()
  prove every a in 0..4 { together.opening[a] == both.opening_facing(four, a) }
  prove every a in 0..4 { together.pull(a) == both.opening_pull(four, a) }
}

// Each pair ends in the places, and with the facings, that its own figure alone would give it.
pub proof fn each_pair_ends_as_it_would_alone(
  first: Figure,
  second: Figure,
  own: Figure,
  four: Foursome,
  beats: u32,
) {
  require four.is_two_couples(), own == first or own == second
  claim if Figure.at_once(first, second).steps(four, beats) returns [together] {
    own.steps(four, beats) returns [alone] and own.ends_alike(four, alone, together)
  }
}

proof fn parts_join_in_either_order(
  first: Figure,
  second: Figure,
  four: Foursome,
  one: Step,
  other: Step,
) {
  require four.is_two_couples(), first.goes_with(second)
  require first.pairs_off(four, one), second.pairs_off(four, other)
  claim one.path is :in_pairs(pair, _)
    and other.path is :in_pairs(rest, _)
    and one.alongside(other, pair) == other.alongside(one, rest)

  if one.path is :in_pairs(pair, _) and other.path is :in_pairs(rest, _) {
    prove pair.leaves_out_just(rest)
    prove pair.with_the_rest() == rest.with_the_rest()
  }
}

// In either order, two figures can be danced from the same places, need the same beats and take the
// very same step.
pub proof fn either_order_is_danced_alike(
  first: Figure,
  second: Figure,
  four: Foursome,
  beats: u32,
) {
  require four.is_two_couples()

  spec one = Figure.at_once(first, second)
  spec other = Figure.at_once(second, first)
  claim first.goes_with(second) == second.goes_with(first)
  claim one.fits(four) == other.fits(four) and one.has_time(beats) == other.has_time(beats)
  claim if one.steps(four, beats) returns [step] {
    if other.steps(four, beats) returns [same] { step == same }
  }

  if first.goes_with(second)
      and first.step_for_pairs(four, beats) returns own
      and second.step_for_pairs(four, beats) returns others {
    parts_join_in_either_order(first, second, four, own, others)
  }
}
