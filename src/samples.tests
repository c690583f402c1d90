// Dances for the tests to share.
import ./cards { Call, Card, Times }
import ./dancers { Couples, Dancer, Side }
import ./figures { Axis, Figure, Foursome, Who }
import ./outcomes { Outcome }
import ./picture
import ./troubles
import ./sicilian/ring { Ring }
import ./sicilian/square
import ./sicilian/walks

pub const first_night: Str = embed "../dances/first-night.txt"
pub const millrace: Str = embed "../dances/millrace.txt"
pub const first_draft: Str = embed "../dances/first-draft.txt"
pub const lucky_seven: Str = embed "../dances/lucky-seven.txt"

pub fn lark(number: u32) -> Dancer { Dancer { couple: number - 1, role: :lark } }

pub fn robin(number: u32) -> Dancer { Dancer { couple: number - 1, role: :robin } }

// The lines are separated by semicolons.
pub fn card(lines: Str) -> Card { cards.read_card(lines.replace(";", "\n")) }

// The formation comes last, so that it doesn't change the lines' numbers.
pub fn mixer(lines: Str) -> Card { card("{lines}; formation: mixer") }

// Every form of every figure in a Sicilian circle, going up to twice round.
pub fn all_figures() -> List<Figure> {
  var all: List<Figure> = [:balance_ring, :petronella, :turn_alone]
  for side in Side.all {
    for places in 1..=8 {
      all.extend([:circle(side, u32(places)), :star(side, u32(places))])
    }
  }

  for who in Who.all {
    all.extend([:swap(who), :swing(who), :balance(who), :california_twirl(who)])
    for count in 1..=4 {
      halves = u32(count)
      all.extend([
        :do_si_do(who, halves),
        :allemande(who, :left, halves),
        :allemande(who, :right, halves),
      ])
    }
  }

  for axis in [none, some(Axis.along), some(Axis.across)] {
    all.extend([:forward_and_back(axis), :pass_through(axis), :right_and_left_through(axis)])
    all.extend([:chain(axis), :hey(axis, 1), :hey(axis, 2), :hey(axis, 3)])
  }

  all
}

// Each figure that one pair can dance, with turns of an odd and an even number of halves.
pub fn figures_for(who: Who) -> List<Figure> {
  [
    :swap(who),
    :swing(who),
    :balance(who),
    :california_twirl(who),
    :do_si_do(who, 2),
    :do_si_do(who, 3),
    :allemande(who, :left, 1),
    :allemande(who, :right, 4),
  ]
}

// Each of those, while the other two dance each of them.
pub fn figures_at_once() -> List<Figure> {
  var all = List<Figure>()
  for (who, others) in [(Who.ones, Who.twos), (:robins, :larks)] {
    for first in figures_for(who) {
      for second in figures_for(others) { all.push(:at_once(first, second)) }
    }
  }

  all
}

// Every form of every figure in a mixer, with turns of up to twice round.
pub fn mixer_figures() -> List<Figure> {
  var all: List<Figure> = [:big_circle(:left), :big_circle(:right), :balance_ring]
  all.extend([
    :forward_and_back(none),
    :role_forward_and_back(:lark),
    :role_forward_and_back(:robin),
  ])
  for who in [Who.partners, Who.neighbors] {
    all.extend([:swap(who), :swing(who), :balance(who), :promenade(who)])
    for count in 1..=4 {
      halves = u32(count)
      all.push(:do_si_do(who, halves))
      for side in Side.all { all.push(:allemande(who, side, halves)) }
    }

    for count in [1, 2, 3, 4, 5, 6, 7, 32] { all.push(:grand_right_and_left(who, count)) }
  }

  all
}

// Two couples as they stand before the first call.
pub fn home() -> Foursome {
  Foursome { dancers: Ring(4).foursome(0), facings: [4, 0, 0, 4] }
}

// All 24 ways to stand, with a mix of facings.
pub fn all_foursomes() -> List<Foursome> {
  four = home().dancers
  var all = List<Foursome>()
  for code in 0..256 {
    order = [code % 4, code / 4 % 4, code / 16 % 4, code / 64]
    if Set.of(order).size < 4 { continue }
    facings = square.by_corner(corner => square.turned(0, order[corner] + all.size))
    all.push(Foursome { dancers: square.by_corner(corner => four[order[corner]]), facings })
  }

  all
}

// Calls that lead to each of the 24 ways to stand: six orders round the square, each turned four
// ways.
pub fn lead_ins() -> List<Text> {
  orders = [
    "",
    "2 ones swap;",
    "2 twos swap;",
    "2 larks swap;",
    "2 ones swap; 2 larks swap;",
    "2 ones swap; 2 robins swap;",
  ]

  orders.flat_map(swaps => [1, 2, 3, 4].map(places => "{swaps} 6 circle left {places} places"))
}

// A card that dances the lead-in, then the figure, and then any calls in `after`.
pub fn card_with(lead_in: Str, figure: Figure, beats: Int, after: Str = "") -> Card {
  var whole = card(lead_in)
  whole.calls.push(Call { line: 1, beats: u32(beats), words: "a figure", figure })
  if not after.is_empty() { whole.calls.append(card(after).calls) }
  whole
}

// Makes a card from generated numbers, with eight beats for each figure.
pub fn generated_card(first: u8, rest: [u8]) -> Card {
  all = all_figures()
  calls = ([first] + rest).map(choice => {
    Call { line: 1, beats: 8, words: "a figure", figure: all[Int(choice) % all.size] }
  })

  Card { title: "Generated", tune: u32(8 * calls.size), calls }
}

// Generated numbers for a figure, and for its beats, which may be too few.
pub data Choice { figure: u8, beats: u8, is_two_at_once: Bool }

// Some generated figures that should lead to new neighbors.
pub data Passage { opening: List<Choice>, last: Choice }

fn Choice.call(self) -> Call {
  all = if @is_two_at_once { figures_at_once() } else { all_figures() }
  figure = all[Int(@figure) % all.size]
  Call { line: 1, beats: 12 - u32(@beats) % 12, words: "a figure", figure }
}

fn fault_in(calls: [Call]) -> troubles.Fault? {
  walks.walk(Card { title: "Generated", tune: 64, calls }, 6, 1).verdict.halt?.fault
}

// Few random figures progress. So this leaves out opening ones that can't be danced, and looks for
// a lead-in that brings the last one out right.
fn Passage.calls(self) -> List<Call> {
  var opening = List<Call>()
  for choice in @opening.first_items(3) {
    longer = opening + [choice.call()]
    if fault_in(longer) is not some(:misfit(_)) { opening = longer }
  }

  direct = opening + [@last.call()]
  if fault_in(direct) is none { return direct }
  for lead_in in lead_ins() {
    led = opening + card(lead_in).calls + [@last.call()]
    if fault_in(led) is none { return led }
  }

  direct
}

// A card that fits its tune, and moves on to new neighbors after each of up to three passages.
pub fn card_of_passages(first: Passage, rest: [Passage]) -> Card {
  var calls = first.calls()
  for passage in rest.first_items(2) {
    calls[calls.size - 1].moves_on = :neighbors
    calls.append(passage.calls())
  }

  for index in 0..calls.size { calls[index].line = index + 1 }
  Card { title: "Generated", tune: u32(calls.sum(call => call.beats)), calls }
}

// The card's picture, at 120 beats a minute.
pub fn picture_of(dance: Card, couples: Couples = 4, times: Times = 2) -> Text {
  picture.draw(dance, Outcome(dance, couples, times), 120)
}

// Calls with the widest words that a card can have, in each formation.
pub const wordy_calls = [
  ("sicilian", "larks allemande left 1 1/2 while robins do-si-do 1 1/2"),
  ("sicilian", "robins california twirl while larks allemande right 1½ to new neighbors"),
  ("sicilian", "neighbors allemande right 2000000001 ½ to new neighbors"),
  ("sicilian", "hey"),
  ("mixer", "neighbors promenade to new neighbors"),
  ("mixer", "neighbors grand right and left 32 to new partners"),
]

// Cards of one call, which is made longer and longer by starting it with words that don't matter.
pub fn wordy_cards(filler: Str) -> List<Card> {
  wordy_calls.flat_map(((formation, words)) => {
    [0, 1, 2, 3, 4, 6, 8, 11, 25].map(count => {
      card("formation: {formation}; 1 {filler.repeat(count)}{words}")
    })
  })
}
