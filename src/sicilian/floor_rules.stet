// The terms and lemmas for the claims in floor.stet. None of this runs.
part of floor

// How the square stood afterward.
pub spec fn Performance.ending(self) -> Foursome { @four.after_all(@steps) }

spec fn Performance.pulls_only_at_first(self) -> Bool {
  @steps.size == 1 or (@steps.size == 2 and every a in 0..4 { @steps[1].pull(a) is none })
}

// Whom the dancer who began in `corner` is left turning, if only the first step can pull.
spec fn Performance.last_hold(self, corner: Corner) -> Hold? {
  if @steps.size == 1 { hold_from(@steps[0].pull(corner), @four) } else { none }
}

// These stations are in the ring and all differ, and none is the next one after another.
spec fn are_apart(couples: Int, squares: [Size]) -> Bool {
  every i, a in squares {
    a < couples and every j, b in squares {
      (i == j or a != b) and b != a + 1 and (b != 0 or a + 1 != couples)
    }
  }
}

// Everyone is beside their partner and faces the way that they travel. Each couple that faces
// another makes a square with it.
pub spec fn Floor.is_lined_up(self) -> Bool {
  @ring.is_lined_up()
    and (every station in 0..@ring.couples {
      @squares.has(station) == @ring.has_square_at(station)
    })
    and every station in @squares { @foursome(station).facings == [4, 0, 0, 4] }
}

proof fn backs_are_noticed(figure: Figure, four: Foursome, beats: u32) {
  require four.is_two_couples()
  claim if figure.steps(four, beats) returns planned {
    every a in 0..4 {
      is_back_turned(planned[0], a, four.facings[a]) == figure.finds_back_turned(four, a)
    }
  }

  figures.figures_begin_facing_their_way(figure, four, beats)
  figures.only_some_figures_join_all_four(figure, four, beats)
}

// Whom this dancer was left turning by the last figure, if anybody.
pub spec fn Floor.hold_of(self, dancer: Dancer) -> Hold? { (try @stances.get(dancer.index())).hold }

pub spec fn hold_from(pull: Pull?, four: Foursome) -> Hold? {
  turning = try pull
  Hold { side: turning.side, other: four.dancers[turning.mate] }
}

// The same hand would have to go straight from turning one dancer to turning another.
pub spec fn is_busy(had: Hold?, next: Hold?) -> Bool {
  had is some(a) and next is some(b) and a.side == b.side and a.other != b.other
}

// The call can't follow what this square has just done, for this kind of reason.
pub spec fn Floor.has_trouble(self, call: Call, four: Foursome, trouble: Trouble) -> Bool {
  match trouble {
    :back_turned => any a in 0..4 { call.figure.finds_back_turned(four, a) }
    :busy_hand => any a in 0..4 {
      is_busy(@hold_of(four.dancers[a]), hold_from(call.figure.opening_pull(four, a), four))
    }
    :rushed => not call.figure.has_time(call.beats)
  }
}

pub spec fn has_kind(snags: [Snag], trouble: Trouble) -> Bool {
  any snag in snags { snag.trouble() == trouble }
}

// The square has a snag for each kind of trouble that the call has there, and for no other.
pub spec fn Floor.notices(self, call: Call, performance: Performance) -> Bool {
  every trouble: Trouble {
    has_kind(performance.snags, trouble) == @has_trouble(call, performance.four, trouble)
  }
}

// Nobody who's waiting out is turning anybody.
pub spec fn Floor.has_idle_hands_free(self) -> Bool {
  every dancer: Dancer {
    @hold_of(dancer) is none
      or any station in @squares { is_among(dancer, @ring.foursome(station)) }
  }
}

// Nobody who had no part in these is turning anybody.
pub spec fn Floor.holds_only_from(self, performances: [Performance]) -> Bool {
  every dancer: Dancer {
    @hold_of(dancer) is none or any each in performances { is_among(dancer, each.four.dancers) }
  }
}

// These four still have the hands that the figure left them turning by.
pub spec fn Floor.remembers(self, figure: Figure, four: Foursome) -> Bool {
  every a in 0..4 {
    @hold_of(four.dancers[a]) == hold_from(figure.closing_pull(four, a), four)
  }
}

// Nobody in the square at `station` has let go or taken hold.
pub spec fn Floor.keeps_holds(self, before: Floor, station: Size) -> Bool {
  station < before.ring.couples
    and every dancer in before.ring.foursome(station) { @hold_of(dancer) == before.hold_of(dancer) }
}

spec fn Floor.keeps_holds_but_for(self, before: Floor, four: [Dancer; 4]) -> Bool {
  every dancer: Dancer {
    is_among(dancer, four) or @hold_of(dancer) == before.hold_of(dancer)
  }
}

spec fn is_among(dancer: Dancer, four: [Dancer; 4]) -> Bool {
  dancer == four[0] or dancer == four[1] or dancer == four[2] or dancer == four[3]
}

spec fn are_the_same_four(these: [Dancer; 4], those: [Dancer; 4]) -> Bool {
  every dancer: Dancer { is_among(dancer, these) == is_among(dancer, those) }
}

spec fn are_strangers(these: [Dancer; 4], those: [Dancer; 4]) -> Bool {
  every a in 0..4 { not is_among(these[a], those) }
}

proof fn squares_share_nobody(floor: Floor, a: Size, b: Size) {
  require floor.squares.has(a), floor.squares.has(b), a != b
  claim are_strangers(floor.ring.foursome(a), floor.ring.foursome(b))

  ring.places_hold_different_dancers(floor.ring)
}

// Whoever has a neighbor is in a square.
proof fn neighbors_share_a_square(standing: Ring, place: Size) {
  require standing.is_lined_up(), place < standing.places.size
  require standing.neighbor(place) is not none

  spec dancer = standing.places[place]
  spec here = place / 2
  spec station = if dancer.is_one() {
    here
  } else if here == 0 {
    standing.couples - 1
  } else {
    here - 1
  }

  claim standing.has_square_at(station) and is_among(dancer, standing.foursome(station))
}
