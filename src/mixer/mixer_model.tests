// A slow model of a mixer, from its rules as the owner worded them. It moves each dancer separately
// and dances every time through, where the program relies on them all being alike.
import ../cards { Call, Card, Progression }
import ../dancers { Dancer, Side }
import ../encounters { Encounter }
import ../figures { Figure, Who }
import ../outcomes { Outcome }
import ../samples
import ../troubles { Fault, Halt, Snag }
import ./mixer_floor { Floor }

// A hand that's been turning someone, and who that was.
data Hold { side: Side, other: Dancer }

// `facing` is 1 for counterclockwise, -1 for clockwise and 0 for the center.
data Person {
  dancer: Dancer,
  place: Int,
  partner: Dancer,
  neighbor: Dancer,
  facing: Int = 0,
  hold: Hold? = none,
  met: List<Encounter> = [],
}

// `history` is everyone's place and facing after each call.
type Model {
  people: List<Person>,
  snags: List<(Size, Snag)> = [],
  history: List<List<(Int, Int)>> = [],
}

fn Model.at(self, place: Int) -> Dancer {
  [person] = @people.filter(each => each.place == place.floor_mod(@people.size))
    else panic("a place has exactly one dancer")
  person.dancer
}

fn Model.line_up(edit self) {
  @people = @people.map(person => {
    way = if person.dancer.role is :lark { 1 } else { -1 }
    Person {
      ..person,
      facing: 0,
      partner: @at(person.place + way),
      neighbor: @at(person.place - way),
    }
  })
}

fn Model.new(couples: u32) -> Model {
  var model = Model {
    people: dancers.everyone(couples).map(dancer => {
      Person { dancer, place: dancer.index(), partner: dancer, neighbor: dancer }
    }),
  }

  model.line_up()
  model
}

fn Model.way_to(self, person: Person, who: Who) -> Int {
  mate = if who is :partners { person.partner } else { person.neighbor }
  [1, -1].first_where(way => @at(person.place + way) == mate)
    else fail Fault.misfit(:apart(person.dancer, mate))
}

fn Model.meets(self, person: Person, figure: Figure, way: Int) -> List<Dancer> {
  match figure {
    :role_forward_and_back(_) => []
    :big_circle(_) | :forward_and_back(_) | :balance_ring => [
      @at(person.place - 1),
      @at(person.place + 1),
    ]
    :grand_right_and_left(_, count) =>
      List.filled_by(count, passed => @at(person.place + way * (2 * passed + 1)))
    else => [@at(person.place + way)]
  }
}

fn places_moved(person: Person, call: Call, way: Int) -> Int {
  to_open_out = if (person.dancer.role is :lark) == (way == 1) { 0 } else { way }
  match call.figure {
    :big_circle(side) => Int(call.beats / 2) * if side is :left { -1 } else { 1 }
    :allemande(_, _, halves) | :do_si_do(_, halves) => way * (halves % 2)
    :swap(_) => way
    :swing(_) => to_open_out
    :promenade(_) => to_open_out + call.beats / 2
    :grand_right_and_left(_, count) => way * count
    else => 0
  }
}

fn facing_after(person: Person, figure: Figure, way: Int) -> Int {
  match figure {
    :role_forward_and_back(role) if role != person.dancer.role => person.facing
    :balance(_) | :grand_right_and_left(..) => way
    :do_si_do(_, halves) => way * (halves % 2)
    else => 0
  }
}

// The hand that's tied up with the last of those who've been met so far.
fn hold_on_last(figure: Figure, met: [Dancer]) -> Hold? {
  other = try met.last()
  match figure {
    :allemande(_, side, _) => Hold { side, other }
    :grand_right_and_left(..) => Hold {
      side: if met.size % 2 == 1 { :right } else { :left },
      other,
    }
    else => none
  }
}

fn Model.flag(edit self, index: Size, snag: Snag) {
  if not @snags.any(each => each.0 == index and each.1.trouble() == snag.trouble()) {
    @snags.push((index, snag))
  }
}

fn Model.dance(edit self, index: Size, call: Call) {
  figure = call.figure
  ways = @people.map(person => if figure.who() is some(who) { @way_to(person, who) } else { 0 })
  var danced = List<Person>()
  for at, person in copy @people {
    (way, met) = (ways[at], @meets(person, figure, ways[at]))
    if way * person.facing < 0 { @flag(index, :back_turned(person.dancer)) }
    if person.hold is some(had) and hold_on_last(figure, met.first_items(1)) is some(next) {
      if had.side == next.side and had.other != next.other {
        @flag(index, :busy_hand(person.dancer, had.side, had.other, next.other))
      }
    }

    danced.push(Person {
      ..person,
      place: (person.place + places_moved(person, call, way)).floor_mod(@people.size),
      facing: facing_after(person, figure, way),
      hold: hold_on_last(figure, met),
      met: person.met + met.map(other => Encounter { scene: @history.size, other }),
    })
  }

  if call.beats < figure.least_beats() { @flag(index, :rushed(figure.least_beats())) }
  @people = danced
}

fn Model.take_neighbors(edit self) {
  @people = @people.map(person => {
    last = person.met[person.met.size - 1].other
    facing = if @at(person.place + 1) == last { -1 } else { 1 }
    neighbor = @at(person.place + facing)
    if neighbor == person.partner or neighbor == person.neighbor {
      fail Fault.comes_back(person.dancer, neighbor)
    }

    Person { ..person, facing, neighbor }
  })
}

fn Model.partners(self) -> List<Dancer> { @people.map(person => person.partner) }

fn Model.take_partners(edit self, former: [Dancer]) {
  @line_up()
  for at, person in @people {
    if person.partner == former[at] { fail Fault.same_partner(person.dancer, person.partner) }
  }
}

fn Model.dance_through(edit self, card: Card, time: u32) -> Halt? {
  began = @partners()
  for index, call in card.calls {
    {
      @dance(index, call)
      if call.moves_on is :neighbors { @take_neighbors() }
      if call.moves_on is :partners { @take_partners(@partners()) }
      if index + 1 == card.calls.size { @take_partners(began) }
    } catch fault {
      return Halt { time, call: index, fault }
    }

    @history.push(@people.map(person => (person.place, person.facing)))
  }

  none
}

fn stances(floor: Floor) -> List<(Int, Int)> {
  dancers.everyone(floor.circle.couples).map(dancer => {
    facing = match floor.facings.of(dancer.role) {
      none => 0
      :left => -1
      :right => 1
    }

    (floor.circle.place_of(dancer), facing)
  })
}

// Returns whether the walk got to its end.
fn expect_as_modeled(card: Card, couples: u32) -> Bool {
  var model = Model(couples), halt: Halt? = none, reunion: u32? = none
  first = model.partners()
  for time in 0..couples + 1 {
    halt = model.dance_through(card, time)
    if halt is not none { break }
    if reunion is none and model.partners() == first { reunion = time + 1 }
  }

  for times in [1, 2, couples + 1] {
    outcome = Outcome(card, couples, times)
    expect outcome.verdict.halt == halt
    expect outcome.verdict.snags == model.snags.sorted_by(each => (each.0, Int(each.1.trouble())))
  }

  whole = Outcome(card, couples, couples + 1)
  :mixer(walk) = whole.walk else panic("the card is a mixer's")
  expect encounters.by_dancer(whole) == model.people.map(person => person.met)
  for index, modeled in model.history {
    cue = whole.scenes[index]
    expect stances(walk.scene(cue.time, cue.call).after) == modeled
  }

  expect walk.reunion() == reunion
  expect Outcome(card, couples, none).times_begun() == (reunion else 1)
  halt is none
}

fn card_of(take calls: List<Call>) -> Card {
  Card { title: "Generated", tune: 64, calls, formation: :mixer }
}

// Each figure, with each way that it can move on.
fn all_calls() -> List<Call> {
  var calls = List<Call>()
  for figure in samples.mixer_figures() {
    plain = Call { line: 1, beats: 7, words: "a figure", figure }
    calls.extend([plain, Call { ..plain, moves_on: :partners }])
    if figure.who() is not none { calls.push(Call { ..plain, moves_on: :neighbors }) }
  }

  calls
}

test "every call after every other goes as the model says" {
  set_time_limit(120s)
  calls = all_calls()
  var finished = 0
  for first in calls {
    for second in calls {
      if expect_as_modeled(card_of([first, second]), 4) { finished += 1 }
    }
  }

  expect finished > 1000
}

test "a generated mixer goes as the model says" (choices: List<(u8, u8)>, more_couples: u8) {
  all = all_calls()
  var calls = List<Call>()
  for (choice, beats) in choices.first_items(10) {
    calls.push(Call { ..all[Int(choice) % all.size], beats: 1 + u32(beats) % 12 })

    // Most random calls would stop the walk, and hide all those after them.
    (card, couples) = (card_of(calls), 4 + u32(more_couples) % 6)
    _ = expect_as_modeled(card, couples)
    padded = card_of(calls + samples.mixer("4 circle left").calls)
    if Outcome(padded, couples, 1).verdict.halt?.call == calls.size - 1 { _ = calls.pop() }
  }
}
