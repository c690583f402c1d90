// What each of a mixer's calls has to do, in a caller's terms. None of this runs. It's what
// mixer_floor.stet is proved to do, so keep it apart from that code, or one slip would change both.
part of mixer_floor

// Everyone faces the center, and each lark has their partner on the right and neighbor on the left.
pub spec fn Floor.is_lined_up(self) -> Bool {
  @partners.offset == @circle.passed
    and @neighbors.offset == @circle.passed - 1
    and @facings.larks is none
    and @facings.robins is none
}

// Two pairings' offsets give every lark the same robin.
pub spec fn Floor.is_same_robin(self, a: Int, b: Int) -> Bool {
  (a - b).floor_mod(@circle.couples) == 0
}

// A way is 1 for counterclockwise, -1 for clockwise, and 0 for neither.
spec fn way_of(side: Side?) -> Int {
  match side {
    none => 0
    :left => -1
    :right => 1
  }
}

// The offset of the robin who's next to each lark, going this way.
spec fn Floor.next_robin(self, way: Int) -> Int {
  if way == 1 { @circle.passed } else { @circle.passed - 1 }
}

// The way from each lark to the robin whom the figure calls for, if they're next to each other.
pub spec fn Floor.way(self, figure: Figure) -> Int {
  who = figure.who() else return 0
  called = if who is :partners { @partners.offset } else { @neighbors.offset }
  if @is_same_robin(@next_robin(-1), called) { return -1 }
  if @is_same_robin(@next_robin(1), called) { 1 } else { 0 }
}

pub spec fn Floor.fits(self, figure: Figure) -> Bool { figure.who() is none or @way(figure) != 0 }

// `way` is from this dancer to their mate.
spec fn places_moved(call: Call, role: Role, way: Int) -> Int {
  to_open_out = if (role is :lark) == (way == 1) { 0 } else { way }
  match call.figure {
    :big_circle(:left) => -(call.beats / 2)
    :big_circle(:right) => call.beats / 2
    :allemande(_, _, halves) | :do_si_do(_, halves) => if halves % 2 == 1 { way } else { 0 }
    :swap(_) => way
    :swing(_) => to_open_out
    :promenade(_) => to_open_out + call.beats / 2
    :grand_right_and_left(_, count) => if way == 1 { count } else { -count }
    else => 0
  }
}

spec fn closing_way(figure: Figure, role: Role, way: Int, faced: Int) -> Int {
  match figure {
    :role_forward_and_back(moving) if moving != role => faced
    :balance(_) | :grand_right_and_left(..) => way
    :do_si_do(_, halves) if halves % 2 == 1 => way
    else => 0
  }
}

// Where the call's figure leaves each role, and which way they face.
pub spec fn Floor.leads_to(self, call: Call, danced: Floor) -> Bool {
  way = @way(call.figure)
  carried = danced.circle.carried - @circle.carried
  passed = danced.circle.passed - @circle.passed
  danced.circle.couples == @circle.couples
    and danced.partners == @partners
    and danced.neighbors == @neighbors
    and carried + passed == places_moved(call, :lark, way)
    and carried - passed == places_moved(call, :robin, -way)
    and way_of(danced.facings.larks) == closing_way(call.figure, :lark, way, way_of(@facings.larks))
    and way_of(danced.facings.robins)
      == closing_way(call.figure, :robin, -way, way_of(@facings.robins))
}

// However a pair stood, a swing or a promenade leaves that very robin on the lark's right.
pub proof fn swings_open_out(before: Floor, call: Call, danced: Floor) {
  require before.fits(call.figure), before.leads_to(call, danced)
  claim if call.figure is :swing(who) | :promenade(who) {
    called = if who is :partners { before.partners } else { before.neighbors }
    danced.is_same_robin(danced.next_robin(1), called.offset)
  }
}

spec fn gives_hand(figure: Figure, leg: Int, hand: Hand) -> Bool {
  match figure {
    :big_circle(_) | :forward_and_back(_) | :balance_ring | :balance(_) | :swing(_) => true
    :allemande(_, side, _) => hand.side == side
    :promenade(_) => (hand.side is :right) == (hand.dancer.role is :lark)
    :grand_right_and_left(..) => (hand.side is :right) == (leg % 2 == 0)
    else => false
  }
}

pub proof fn figures_join_the_right_hands(before: Floor, call: Call, leg: Int, hand: Hand) {
  claim if before.plan(call) returns step {
    (step.held_by(before.circle, leg, hand) is not none) == gives_hand(call.figure, leg, hand)
  }
}

spec fn first_hand(figure: Figure) -> Side? {
  match figure {
    :allemande(_, side, _) => side
    :grand_right_and_left(..) => :right
    else => none
  }
}

spec fn last_hand(figure: Figure) -> Side? {
  if figure is :grand_right_and_left(_, count) and count % 2 == 0 {
    :left
  } else {
    first_hand(figure)
  }
}

// The offset of the last robin whom each lark meets in a figure for pairs.
spec fn Floor.last_robin(self, figure: Figure) -> Int {
  further = if figure is :grand_right_and_left(_, count) { count - 1 } else { 0 }
  if @way(figure) == 1 { @next_robin(1) + further } else { @next_robin(-1) - further }
}

// The step begins and ends with the dancers and the tied hands that the figure does.
pub spec fn Floor.is_step_for(self, figure: Figure, step: Step, danced: Floor) -> Bool {
  :in_pairs(side, _) = step else return figure.who() is none
  way_of(side) == @way(figure)
    and danced.next_robin(way_of(step.parting_side())) == @last_robin(figure)
    and step.opening_pull()?.hand == first_hand(figure)
    and step.closing_pull()?.hand == last_hand(figure)
}

pub spec fn Floor.finds_back_turned(self, figure: Figure) -> Bool {
  way = @way(figure)
  way != 0 and (way_of(@facings.larks) == -way or way_of(@facings.robins) == way)
}

// The figure needs a hand for one dancer, and `last` left it turning another.
pub spec fn Floor.finds_hand_busy(self, figure: Figure, earlier: Floor, last: Figure) -> Bool {
  first_hand(figure) is some(hand)
    and last_hand(last) == hand
    and not @is_same_robin(@next_robin(@way(figure)), earlier.last_robin(last))
}

// The way that each lark faces on turning away from the last robin that they met.
spec fn Floor.way_onward(self, figure: Figure, danced: Floor) -> Int {
  if danced.next_robin(1) == @last_robin(figure) { -1 } else { 1 }
}

// Whoever the call moves on to is new.
pub spec fn Floor.can_move_on(self, call: Call, danced: Floor) -> Bool {
  met = danced.next_robin(@way_onward(call.figure, danced))
  match call.moves_on {
    none => true
    :neighbors =>
      not @is_same_robin(met, @partners.offset) and not @is_same_robin(met, @neighbors.offset)
    :partners => not @is_same_robin(danced.next_robin(1), @partners.offset)
  }
}

pub spec fn Floor.moves_on_to(self, call: Call, danced: Floor, after: Floor) -> Bool {
  way = @way_onward(call.figure, danced)
  match call.moves_on {
    none => after == danced
    :neighbors => after.partners == @partners
      and after.neighbors.offset == danced.next_robin(way)
      and way_of(after.facings.larks) == way
      and way_of(after.facings.robins) == -way
    :partners => after.is_lined_up()
  }
}

pub proof fn backs_are_noticed(before: Floor, figure: Figure, step: Step, danced: Floor) {
  require before.is_step_for(figure, step, danced)
  claim (before.turned_back(step) is not none) == before.finds_back_turned(figure)
}
