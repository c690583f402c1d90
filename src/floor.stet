// The dancers on the floor, who dance one call at a time and notice when it doesn't connect.
import ./cards { Call }
import ./dancers { Dancer }
import ./figures { Foursome }
import ./hands { Side }
import ./ring { Couples, Ring }
import ./square { Corner, Heading }
import ./steps { Step }

// A hand that's been turning someone, and who that was.
data Hold { side: Side, other: Dancer }

// What a dancer brings from one figure to the next, apart from their place.
data Stance { facing: Heading, hold: Hold? = none }

// Why a figure doesn't connect, though the dancers can stumble through it.
pub type Snag =
  | rushed(least_beats: Int)
  | back_turned(Dancer)
  | busy_hand(Dancer, Side, holding: Dancer, wanted_by: Dancer)

// What one square did for a call. The foursome is as it stood beforehand.
pub data Performance { station: Size, four: Foursome, steps: List<Step>, snag: Snag? }

pub type Floor {
  pub readonly ring: Ring,
  squares: List<Size>,
  stances: List<Stance>,  // By the dancer's index.
}

pub fn travel_heading(dancer: Dancer) -> Heading {
  if dancer.is_one() { 0 } else { 4 }
}

pub fn Floor.new(couples: Couples) -> Floor {
  start = Ring(couples)
  stances = dancers.everyone(couples).map(dancer => Stance { facing: travel_heading(dancer) })
  Floor { squares: start.squares(), ring: start, stances }
}

fn Floor.foursome(self, station: Size) -> Foursome {
  four = @ring.foursome(station)
  Foursome {
    dancers: four,
    facings: square.by_corner(corner => @stances[four[corner].index()].facing),
  }
}

// Nobody can start a figure by turning right round. To join all four, they can't face out at all.
fn is_back_turned(step: Step, corner: Corner, facing: Heading) -> Bool {
  opening = step.opening[corner] else return false
  joins_all_four = step.path is :orbit(..) or step.grip is :ring
  square.turn_between(facing, opening) > if joins_all_four { 2 } else { 3 }
}

fn hold_in(step: Step, four: Foursome, corner: Corner) -> Hold? {
  pull = try step.pull(corner)
  Hold { side: pull.side, other: four.dancers[pull.mate] }
}

fn Floor.snag(self, call: Call, four: Foursome, first: Step) -> Snag? {
  for corner, dancer in four.dancers {
    if is_back_turned(first, corner, four.facings[corner]) { return :back_turned(dancer) }
    if @stances[dancer.index()].hold is some(had) and hold_in(first, four, corner) is some(next) {
      if had.side == next.side and had.other != next.other {
        return :busy_hand(dancer, had.side, had.other, next.other)
      }
    }
  }

  least = call.figure.least_beats()
  if call.beats < least { :rushed(least) } else { none }
}

fn Floor.take_step(edit self, station: Size, step: Step) {
  four = @foursome(station)
  shuffle = step.path.shuffle()
  facings = step.facings_after(four.facings)
  for corner, dancer in four.dancers {
    @stances[dancer.index()] = Stance {
      facing: facings[shuffle.to[corner]],
      hold: hold_in(step, four, corner),
    }
  }

  @ring.shuffle(station, shuffle)
}

// Fails with a Misfit, before anyone has moved, if the figure can't be danced.
pub fn Floor.dance(edit self, call: Call) -> List<Performance> {
  var performances = List<Performance>()
  for station in @squares {
    four = @foursome(station)
    planned = call.figure.steps(four, call.beats)
    performances.push(Performance {
      station,
      four,
      snag: @snag(call, four, planned[0]),
      steps: planned,
    })
  }

  for performance in performances {
    for step in performance.steps { @take_step(performance.station, step) }
  }

  performances
}

// Everyone faces the way that they travel, and makes a square with the couple that's there. Fails
// with a Muddle if they aren't standing as couples.
pub fn Floor.regroup(edit self) {
  claim if succeeds { @ring.muddle() is none }

  if @ring.muddle() is some(muddle) { fail muddle }
  @squares = @ring.squares()
  for place, dancer in @ring.places {
    edit stance = @stances[dancer.index()]
    stance.facing = travel_heading(dancer)
    if @ring.neighbor(place) is none { stance.hold = none }  // They'll have time to let go.
  }
}
