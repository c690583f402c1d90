// The dancers on the floor, who dance one call at a time and notice when it doesn't connect.
part floor_rules

import ../cards { Call }
import ../dancers { Couples, Dancer, Side }
import ../figures { Figure, Foursome }
import ../troubles { Snag, Trouble }
import ./ring { Ring }
import ./square { Corner, Heading }
import ./steps { Pull, Step }

// A hand that's been turning someone, and who that was.
pub data Hold { side: Side, other: Dancer }

// What a dancer brings from one figure to the next, apart from their place.
data Stance { facing: Heading, hold: Hold? = none }

// What one square did for a call. The foursome is as it stood beforehand.
pub data Performance { station: Size, four: Foursome, steps: List<Step>, snags: List<Snag> }

pub type Floor {
  pub readonly ring: Ring,
  pub readonly squares: List<Size>,
  stances: List<Stance>,  // By the dancer's index.
}
  claim @stances.size == @ring.places.size

  // There's always a square, and no couple is in two of them.
  claim not @squares.is_empty() and are_apart(@ring.couples, @squares)

  // Whatever they've danced, each square has a couple of ones and a couple of twos.
  claim every station in @squares { figures.are_two_couples(@ring.foursome(station)) }

pub fn travel_heading(dancer: Dancer) -> Heading {
  if dancer.is_one() { 0 } else { 4 }
}

pub fn Floor.new(couples: Couples) -> Floor {
  claim result.ring == Ring(couples) and result.is_lined_up()
  claim every dancer: Dancer { result.hold_of(dancer) is none }

  start = Ring(couples)
  stances = dancers.everyone(couples).map(dancer => Stance { facing: travel_heading(dancer) })
  Floor { squares: start.squares(), ring: start, stances }
}

pub fn Floor.foursome(self, station: Size) -> Foursome {
  require station < @ring.couples
  claim never panics

  four = @ring.foursome(station)
  Foursome {
    dancers: four,
    facings: square.by_corner(corner => @stances[four[corner].index()].facing),
  }
}

// Nobody can start a figure by turning right round. To join all four, they can't face out at all.
fn is_back_turned(step: Step, corner: Corner, facing: Heading) -> Bool {
  opening = step.opening[corner] else return false
  joins_all_four = step.path is :orbit(..) or step.grip is :ring
  square.turn_between(facing, opening) > if joins_all_four { 2 } else { 3 }
}

fn hold_in(step: Step, four: Foursome, corner: Corner) -> Hold? {
  pull = try step.pull(corner)
  Hold { side: pull.side, other: four.dancers[pull.mate] }
}

fn turned_back(four: Foursome, first: Step) -> Snag? {
  corner = try square.corners.first_where(each => is_back_turned(first, each, four.facings[each]))
  :back_turned(four.dancers[corner])
}

fn Floor.busy_hand(self, four: Foursome, first: Step) -> Snag? {
  for corner, dancer in four.dancers {
    if @stances[dancer.index()].hold is some(had) and hold_in(first, four, corner) is some(next) {
      if had.side == next.side and had.other != next.other {
        return :busy_hand(dancer, had.side, had.other, next.other)
      }
    }
  }

  none
}

// One snag for each kind of trouble that the call has in this square.
fn Floor.snags(self, call: Call, four: Foursome, first: Step) -> List<Snag> {
  claim has_kind(result, :back_turned)
    == any a in 0..4 { is_back_turned(first, a, four.facings[a]) }
  claim has_kind(result, :busy_hand) == any a in 0..4 {
    is_busy(@hold_of(four.dancers[a]), hold_from(first.pull(a), four))
  }

  claim has_kind(result, :rushed) == not call.figure.has_time(call.beats)

  var found = List<Snag>()
  if turned_back(four, first) is some(snag) { found.push(snag) }
  if @busy_hand(four, first) is some(snag) { found.push(snag) }
  if troubles.rushed(call) is some(snag) { found.push(snag) }
  found
}

fn Floor.take_step(edit self, station: Size, step: Step) {
  proved require @squares.has(station)
  claim @squares == old @squares and @ring.couples == old @ring.couples
  claim @foursome(station) == (old self).foursome(station).after(step)
  claim every other in @squares {
    other == station or @foursome(other) == (old self).foursome(other)
  }

  claim every a, dancer in old @ring.foursome(station) {
    @hold_of(dancer) == hold_from(step.pull(a), (old self).foursome(station))
  }

  claim are_the_same_four(@ring.foursome(station), (old @ring).foursome(station))
  claim @keeps_holds_but_for(old self, (old @ring).foursome(station))

  proof ring.places_hold_different_dancers(@ring)
  four = @foursome(station)
  shuffle = step.path.shuffle()
  facings = step.facings_after(four.facings)
  for corner, dancer in four.dancers {
    @stances[dancer.index()] = Stance {
      facing: facings[shuffle.to[corner]],
      hold: hold_in(step, four, corner),
    }
  }

  @ring.shuffle(station, shuffle)
}

fn Floor.perform(edit self, performance: Performance) {
  spec station = performance.station
  proved require @squares.has(station) and performance.four == @foursome(station)
  claim @squares == old @squares and @ring.couples == old @ring.couples
  claim @foursome(station) == performance.ending()
  claim every other in @squares {
    other == station or @foursome(other) == (old self).foursome(other)
  }

  claim if performance.pulls_only_at_first() {
    every a, dancer in performance.four.dancers { @hold_of(dancer) == performance.last_hold(a) }
  }

  claim @keeps_holds_but_for(old self, (old @ring).foursome(station))

  for done, step in performance.steps {
    invariant are_the_same_four(@ring.foursome(station), performance.four.dancers)
    invariant if done == 1 {
      every a, dancer in performance.four.dancers {
        @hold_of(dancer) == hold_from(performance.steps[0].pull(a), performance.four)
      }
    }

    invariant if done == 2 and performance.pulls_only_at_first() {
      every dancer in performance.four.dancers { @hold_of(dancer) is none }
    }

    invariant @foursome(station) == performance.four.after_all(performance.steps[..done])

    @take_step(performance.station, step)
  }
}

// What the square at `station` will do for the call.
fn Floor.plan(self, call: Call, station: Size) -> Performance {
  proved require @squares.has(station)
  claim succeeds == call.figure.fits(@foursome(station))
  claim if succeeds {
    result.station == station and result.four == @foursome(station)
  }

  claim if succeeds { call.figure.leaves(result.four, result.ending()) }
  claim if succeeds { @notices(call, result) }
  claim if succeeds {
    every a in 0..4 {
      result.last_hold(a) == hold_from(call.figure.closing_pull(result.four, a), result.four)
    }
  }

  claim if succeeds { result.pulls_only_at_first() }

  four = @foursome(station)
  proof backs_are_noticed(call.figure, four, call.beats)
  proof figures.only_turns_tie_up_hands(call.figure, four, call.beats)
  planned = call.figure.steps(four, call.beats)
  Performance { station, four, snags: @snags(call, four, planned[0]), steps: planned }
}

// Fails with a Misfit, before anyone has moved, if the figure can't be danced.
pub fn Floor.dance(edit self, call: Call) -> List<Performance> {
  claim @squares == old @squares and @ring.couples == old @ring.couples
  claim fails == any station in @squares { not call.figure.fits((old self).foursome(station)) }
  claim if fails { identical(self, old self) }

  // Every square dances, from where it stood to where the figure should leave it.
  claim if succeeds {
    result.size == @squares.size and every i, each in result {
      each.station == @squares[i]
        and each.four == (old self).foursome(each.station)
        and each.ending() == @foursome(each.station)
        and call.figure.leaves(each.four, each.ending())
    }
  }

  claim if succeeds {
    every each in result { (old self).notices(call, each) }
  }

  claim if succeeds {
    every each in result { @remembers(call.figure, each.four) }
  }

  claim if succeeds and (old self).has_idle_hands_free() {
    @has_idle_hands_free() and @holds_only_from(result)
  }

  performances = @squares.map(station => @plan(call, station))
  for done, performance in performances {
    invariant every i, each in performances {
      @foursome(each.station) == if i < done { each.ending() } else { each.four }
    }

    invariant if (old self).has_idle_hands_free() { @holds_only_from(performances) }
    invariant every each in performances {
      are_the_same_four(@ring.foursome(each.station), each.four.dancers)
    }

    invariant every i, each in performances { i >= done or @remembers(call.figure, each.four) }

    prove every i, each in performances {
      i == done or are_strangers(each.four.dancers, performance.four.dancers)
    } by {
      if i != done {
        squares_share_nobody(old self, each.station, performance.station)
      }
    }

    @perform(performance)
  }

  performances
}

// Everyone faces the way that they travel, and makes a square with the couple that's there. Fails
// with a Muddle if they aren't standing as couples.
pub fn Floor.regroup(edit self) {
  claim @ring == old @ring and succeeds == @ring.is_lined_up()
  claim if succeeds { @is_lined_up() }
  claim if succeeds {
    every station in @squares { @keeps_holds(old self, station) }
  }

  claim if succeeds { @has_idle_hands_free() }
  claim every dancer: Dancer {
    @hold_of(dancer) is none or @hold_of(dancer) == (old self).hold_of(dancer)
  }

  proof ring.places_hold_different_dancers(@ring)
  if @ring.muddle() is some(muddle) { fail muddle }
  @squares = @ring.squares()
  for place, dancer in @ring.places {
    invariant @stances.size == @ring.places.size
    invariant every earlier in @ring.places[..place] {
      @stances[earlier.index()].facing == travel_heading(earlier)
    }

    invariant every at, each in @ring.places {
      @ring.neighbor(at) is none or @stances[each.index()].hold == (old @stances)[each.index()].hold
    }

    invariant every at, each in @ring.places {
      at >= place or @ring.neighbor(at) is not none or @stances[each.index()].hold is none
    }

    invariant every at, each in @stances {
      each.hold is none or each.hold == (old @stances)[at].hold
    }

    edit stance = @stances[dancer.index()]
    stance.facing = travel_heading(dancer)
    if @ring.neighbor(place) is none { stance.hold = none }  // They'll have time to let go.
  }

  prove every dancer: Dancer {
    @hold_of(dancer) is none
      or any station in @squares { is_among(dancer, @ring.foursome(station)) }
  } by {
    if @ring.places.find(dancer) is some(place) and @ring.neighbor(place) is not none {
      neighbors_share_a_square(@ring, place)
    }
  }
}
