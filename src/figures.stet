// The figures that a caller can call in either formation, whom each is for, and the beats it needs.
// A type's methods have to be in its own module, so a Sicilian circle's steps are a part of this
// one.
part figure_rules, sicilian/foursomes, sicilian/foursome_rules

import ./dancers { Dancer, Role, Side }

// Couple facing couple all round the room, or one circle in which partners change.
pub type Formation = sicilian | mixer

pub type Who = partners | neighbors | larks | robins | ones | twos

// Along a Sicilian circle's ring, or across it.
pub type Axis = along | across

// A number of quarter turns or half turns.
pub type Count = u32 where it >= 1

// The length of a grand right and left.
pub const most_hands = 32
pub type Hands = Int where 1 <= it <= most_hands

// Where a figure has no axis, it goes by how the dancers stand.
pub type Figure =
  | circle(Side, places: Count)
  | star(Side, places: Count)
  | allemande(Who, Side, halves: Count)
  | do_si_do(Who, halves: Count)
  | swap(Who)
  | swing(Who)
  | balance(Who)
  | california_twirl(Who)
  | balance_ring
  | petronella
  | turn_alone
  | forward_and_back(Axis?)
  | pass_through(Axis?)
  | right_and_left_through(Axis?)
  | chain(Axis?)
  | hey(Axis?, halves: Count)
  // One pair dances the first while the other two dance the second. See `Figure.goes_with`.
  | at_once(Figure, Figure)
  // Only a mixer has the rest.
  | big_circle(Side)
  | role_forward_and_back(Role)
  | promenade(Who)
  | grand_right_and_left(Who, Hands)

// What the record of encounters calls this dancer's part in the figure.
pub fn Figure.short_name(self, dancer: Dancer) -> Str {
  match self {
    :circle(..) | :big_circle(_) => "circle"
    :star(..) => "star"
    :allemande(..) => "allemande"
    :do_si_do(..) => "do-si-do"
    :swap(_) => "swap"
    :swing(_) => "swing"
    :balance(_) | :balance_ring => "balance"
    :california_twirl(_) => "twirl"
    :petronella => "petronella"
    :turn_alone => "turn alone"
    :forward_and_back(_) | :role_forward_and_back(_) => "forward and back"
    :pass_through(_) => "pass through"
    :right_and_left_through(_) => "right and left"
    :chain(_) => "chain"
    :hey(..) => "hey"
    :at_once(first, _) if first.calls_on(dancer) => first.short_name(dancer)
    :at_once(_, second) => second.short_name(dancer)
    :promenade(_) => "promenade"
    :grand_right_and_left(..) => "grand right and left"
  }
}

// Who pairs up for the figure, if it's one for pairs.
pub fn Figure.who(self) -> Who? {
  match self {
    :allemande(who, ..) | :do_si_do(who, _) | :swap(who) | :swing(who) | :balance(who) => who
    :california_twirl(who) | :promenade(who) | :grand_right_and_left(who, _) => who
    else => none
  }
}

// In a Sicilian circle, each pair can dance it without the other two.
pub fn Figure.is_for_two(self) -> Bool {
  self is :allemande(..) | :do_si_do(..) | :swap(_) | :balance(_) | :swing(_) | :california_twirl(_)
}

// The two figures can be called at once, since each is for the pair that the other leaves out.
pub fn Figure.goes_with(self, other: Figure) -> Bool {
  @is_for_two() and other.is_for_two() and @who()?.others() == other.who()
}

table Who.others(self) -> Who? {
  :ones                   => :twos
  :twos                   => :ones
  :larks                  => :robins
  :robins                 => :larks
  :partners or :neighbors => none
}

fn Figure.calls_on(self, dancer: Dancer) -> Bool {
  match @who() {
    :larks => dancer.role is :lark
    :robins => dancer.role is :robin
    :ones => dancer.is_one()
    :twos => not dancer.is_one()
    else => true
  }
}

// The fewest beats in which people can dance the figure.
pub fn Figure.least_beats(self) -> Int {
  claim every beats: Int { @has_time(beats) == (beats >= result) }

  match self {
    :circle(_, places) | :star(_, places) => (3 * Int(places)).ceil_div(2)
    :allemande(_, _, halves) | :do_si_do(_, halves) => 2 * Int(halves)
    :hey(_, halves) => 6 * Int(halves)
    :at_once(first, second) => max(first.least_beats(), second.least_beats())
    :turn_alone => 1
    :swap(_) | :balance(_) | :california_twirl(_) | :balance_ring | :pass_through(_) => 2
    :petronella => 3
    :swing(_) | :forward_and_back(_) => 4
    :right_and_left_through(_) | :chain(_) => 6
    :big_circle(_) | :role_forward_and_back(_) | :promenade(_) => 4
    :grand_right_and_left(_, count) => 2 * count
  }
}
