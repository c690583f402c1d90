// Where everyone stands. The ring is a row of stations, counterclockwise round the room, and each
// station has an inner and an outer place. Two stations in a row make a square.
import ../dancers { Couples, Dancer }
import ../troubles { Muddle }
import ./square { Corner, Shuffle }

// Station s has the inner place 2s and the outer place 2s + 1.
pub type Ring { pub readonly couples: Couples, pub readonly places: List<Dancer> }
  claim @places.size == 2 * @couples

  // Every dancer in the room is in exactly one place.
  claim every dancer: Dancer {
    @places.count_of(dancer) == if dancer.couple < @couples { 1 } else { 0 }
  }

// Nobody stands in two places, and everyone who's in a place is one of the ring's dancers.
pub proof fn places_hold_different_dancers(ring: Ring) {
  claim every dancer in ring.places { dancer.couple < ring.couples }
  claim every a, dancer in ring.places {
    every b in 0..a { ring.places[b] != dancer }
  }
}

// These two are partners, and the lark is on the left as they travel. For the ones, that's the
// inner place.
spec fn is_in_line(inner: Dancer, outer: Dancer) -> Bool {
  (left, right) = if inner.couple % 2 == 0 { (inner, outer) } else { (outer, inner) }
  left.couple == right.couple and left.role is :lark and right.role is :robin
}

pub spec fn Ring.is_lined_up(self) -> Bool {
  every station in 0..@couples { is_in_line(@places[2 * station], @places[2 * station + 1]) }
}

// Couples face each other in turn, each with its lark on the left.
pub fn Ring.new(couples: Couples) -> Ring {
  claim result.couples == couples and result.is_lined_up()

  var places = List<Dancer>()
  for couple in 0..couples {
    lark = Dancer { couple, role: :lark }
    robin = Dancer { couple, role: :robin }
    places.push(if lark.is_one() { lark } else { robin })
    places.push(if lark.is_one() { robin } else { lark })
  }

  Ring { couples, places }
}

pub fn Ring.next_station(self, station: Size) -> Size {
  if station + 1 == @couples { 0 } else { station + 1 }
}

// The places in the square that's made of `station` and the next one, by corner.
fn Ring.square_places(self, station: Size) -> [Size; 4] {
  next = @next_station(station)
  [2 * next, 2 * station, 2 * station + 1, 2 * next + 1]
}

// The dancers in the square that starts at `station`, by corner.
pub fn Ring.foursome(self, station: Size) -> [Dancer; 4] {
  require station < @couples

  // As square.stet draws it. The claims about the floor rely on this.
  spec next = (station + 1) % @couples
  claim result[1] == @places[2 * station] and result[0] == @places[2 * next]
  claim result[2] == @places[2 * station + 1] and result[3] == @places[2 * next + 1]

  places = @square_places(station)
  square.by_corner(corner => @places[places[corner]])
}

// This is the only way that anyone changes places.
pub fn Ring.shuffle(edit self, station: Size, shuffle: Shuffle) {
  require station < @couples
  claim @couples == old @couples
  claim every corner in 0..4 {
    @foursome(station)[shuffle.to[corner]] == (old self).foursome(station)[corner]
  }

  claim every place, dancer in @places {
    place / 2 == station or place / 2 == (station + 1) % @couples or dancer == (old @places)[place]
  }

  after = shuffle.carry(@foursome(station))
  places = @square_places(station)
  @places[places[0]] = after[0]
  @places[places[1]] = after[1]
  @places[places[2]] = after[2]
  @places[places[3]] = after[3]
}

fn Ring.muddle_at(self, station: Size) -> Muddle? {
  inner = @places[2 * station]
  outer = @places[2 * station + 1]
  if inner.couple != outer.couple { return :apart(inner, outer) }

  // Going counterclockwise, the middle of the room is on the left.
  left = if inner.is_one() { inner } else { outer }
  if left.role is :robin { :wrong_sides(left) } else { none }
}

// Returns none if everyone's beside their partner, with the lark on the left as they travel.
pub fn Ring.muddle(self) -> Muddle? {
  claim (result is none) == @is_lined_up()

  for station in 0..@couples {
    if @muddle_at(station) is some(muddle) { return muddle }
  }

  none
}

// The place in front of the dancer at `place`, when they face the way that they travel.
fn Ring.place_ahead(self, place: Size) -> Size {
  if @places[place].is_one() {
    if place + 2 < @places.size { place + 2 } else { place + 2 - @places.size }
  } else {
    if place >= 2 { place - 2 } else { place - 2 + @places.size }
  }
}

// Whoever stands in front of the dancer at `place` and is coming the other way.
pub fn Ring.neighbor(self, place: Size) -> Dancer? {
  require place < @places.size

  other = @places[@place_ahead(place)]
  if other.is_one() == @places[place].is_one() { none } else { other }
}

// Two neighbors are one station apart in the same lane, they face each other, and each is the
// other's. Any two who stand like that are neighbors.
pub proof fn neighbors_stand_face_to_face(ring: Ring, place: Size) {
  require place < ring.places.size

  spec here = ring.places[place]
  spec step = if here.couple % 2 == 0 { 2 } else { ring.places.size - 2 }
  spec front = (place + step) % ring.places.size
  spec there = ring.places[front]
  claim if here.couple % 2 == there.couple % 2 {
    ring.neighbor(place) is none
  } else {
    ring.neighbor(place) == there and ring.neighbor(front) == here
  }
}

// The ones at this station face twos at the next.
pub spec fn Ring.has_square_at(self, station: Size) -> Bool {
  station < @couples
    and @places[2 * station].couple % 2 == 0
    and @places[2 * @next_station(station)].couple % 2 == 1
}

// With no square to stop them, a couple of ones has only ones ahead of it.
proof fn ones_run_on(ring: Ring, from: Size, to: Size) {
  require from <= to < ring.couples, ring.places[2 * from].couple % 2 == 0
  require every station in 0..ring.couples { not ring.has_square_at(station) }
  claim ring.places[2 * to].couple % 2 == 0

  if from < to { ones_run_on(ring, from, to - 1) }
}

// Somewhere round the ring, the ones give way to the twos.
proof fn somebody_dances(ring: Ring) {
  require ring.is_lined_up()
  claim any station in 0..ring.couples { ring.has_square_at(station) }

  (a_one, a_two) = (Dancer { couple: 0, role: :lark }, Dancer { couple: 1, role: :lark })
  if ring.places.find(a_one) is some(one) and ring.places.find(a_two) is some(two) {
    if every station in 0..ring.couples { not ring.has_square_at(station) } {
      ones_run_on(ring, one / 2, ring.couples - 1)
      ones_run_on(ring, 0, two / 2)
    }
  }
}

// The first station of each square in which two couples face each other.
pub fn Ring.squares(self) -> List<Size> {
  claim every station in 0..@couples { result.has(station) == @has_square_at(station) }

  // No couple is wanted in two squares at once.
  claim every station in result {
    station < @couples and not result.has(@next_station(station))
  }

  claim every i, station in result {
    every j in 0..i { result[j] < station }
  }

  claim if @is_lined_up() { not result.is_empty() }

  prove if @is_lined_up() {
    any station in 0..@couples { @has_square_at(station) }
  } by {
    somebody_dances(self)
  }

  var stations = List<Size>()
  for station in 0..@couples {
    if @places[2 * station].is_one() and @neighbor(2 * station) is not none {
      stations.push(station)
    }
  }

  stations
}

// A dancer, and the neighbor that they face.
pub data Meeting { dancer: Dancer, neighbor: Dancer? }

// One for each place.
pub fn Ring.meetings(self) -> List<Meeting> {
  claim result.size == @places.size
  claim every place, meeting in result {
    meeting.dancer == @places[place] and meeting.neighbor == @neighbor(place)
  }

  List.filled_by(@places.size, place => Meeting {
    dancer: @places[place],
    neighbor: @neighbor(place),
  })
}

// Finds a dancer who has the same neighbor as before, or who had nobody and still has nobody.
pub fn repeated(earlier: [Meeting], later: [Meeting]) -> Meeting? {
  claim (result is none) == every meeting in later { not earlier.has(meeting) }
  claim if result is some(meeting) { earlier.has(meeting) and later.has(meeting) }

  before = Set.of(earlier)
  later.first_where(meeting => before.has(meeting))
}
