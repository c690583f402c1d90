// What a walk's scenes have to show. None of this runs. It's what walks.stet is proved to do.
part of walks

spec fn Scene.has_snag(self, trouble: Trouble) -> Bool {
  any each in @performances { floor.has_kind(each.snags, trouble) }
}

// Each square ends as the figure should leave it, and that's where its dancers are on the floor.
spec fn Scene.shows(self, figure: Figure) -> Bool {
  not @performances.is_empty() and every each in @performances {
    each.four.is_two_couples()
      and figure.leaves(each.four, each.ending())
      and each.station < @after.couples
      and each.ending().dancers == @after.foursome(each.station)
  }
}

// Every couple that faces another in `before` dances with it, and starts facing the way it travels.
spec fn Scene.starts_from(self, before: Ring) -> Bool {
  (every station in 0..before.couples {
    if before.has_square_at(station) {
      any each in @performances { each.station == station }
    }
  })
    and every each in @performances {
      before.has_square_at(each.station)
        and each.four.dancers == before.foursome(each.station)
        and each.four.facings == [4, 0, 0, 4]
    }
}

// The same squares dance on, standing and facing as they ended.
spec fn Scene.carries_on_from(self, earlier: Scene) -> Bool {
  @performances.size == earlier.performances.size and every i, each in @performances {
    each.station == earlier.performances[i].station
      and each.four == earlier.performances[i].ending()
  }
}

// New squares are formed after a call that says "to new neighbors", and after the last one.
spec fn Scene.moves_on(self, card: Card) -> Bool {
  @call + 1 >= card.calls.size or card.calls[@call].moves_on is not none
}

// The scene can come after these.
spec fn takes_up(card: Card, start: Ring, earlier: [Scene], scene: Scene) -> Bool {
  scene.call < card.calls.size
    and scene.shows(card.calls[scene.call].figure)
    and match earlier.last() {
      none => scene.starts_from(start)
      some(last) => if last.moves_on(card) {
        scene.starts_from(last.after)
      } else {
        scene.carries_on_from(last)
      }
    }
}

// The scenes are the card's calls in order, over and over, and each takes up from the last.
spec fn is_record(card: Card, start: Ring, scenes: [Scene]) -> Bool {
  every i, scene in scenes {
    scene.time * card.calls.size + scene.call == i and takes_up(card, start, scenes[..i], scene)
  }
}

// The floor is as the scenes left it.
spec fn is_ready(dancing: Floor, card: Card, start: Ring, scenes: [Scene]) -> Bool {
  last = scenes.last() else return dancing.ring == start and dancing.is_lined_up()
  dancing.ring == last.after
    and last.regroups == last.moves_on(card)
    and if last.moves_on(card) {
      dancing.is_lined_up()
    } else {
      dancing.squares.size == last.performances.size and every i, each in last.performances {
        each.station == dancing.squares[i] and dancing.foursome(each.station) == each.ending()
      }
    }
}

// Where everyone stands once this many scenes have been danced.
spec fn ring_after(start: Ring, scenes: [Scene], count: Int) -> Ring {
  if 0 < count <= scenes.size { scenes[count - 1].after } else { start }
}

// Everyone's beside their partner again, and wherever they've gone, they face somebody new. Nobody
// who was waiting is still waiting.
spec fn has_new_neighbors(before: Ring, after: Ring) -> Bool {
  after.is_lined_up() and every from, dancer in before.places {
    every to, same in after.places {
      same != dancer or after.neighbor(to) != before.neighbor(from)
    }
  }
}

spec fn is_lineup_of(lineup: [Meeting], standing: Ring) -> Bool {
  lineup.size == standing.places.size and every place, meeting in lineup {
    meeting.dancer == standing.places[place] and meeting.neighbor == standing.neighbor(place)
  }
}

// Each of the first `times` times through has left everyone with a new neighbor.
spec fn always_progresses(card: Card, start: Ring, scenes: [Scene], times: Int) -> Bool {
  every time in 0..times {
    has_new_neighbors(
      ring_after(start, scenes, time * card.calls.size),
      ring_after(start, scenes, (time + 1) * card.calls.size),
    )
  }
}

proof fn new_lineup_is_progress(earlier: [Meeting], later: [Meeting], before: Ring, after: Ring) {
  require is_lineup_of(earlier, before), is_lineup_of(later, after), after.is_lined_up()
  require has_progressed(earlier, later)
  claim has_new_neighbors(before, after)
}

// Nobody has to give a hand to one dancer while the last figure left it turning another.
spec fn hands_are_free(last: Figure, before: Foursome, next: Figure, now: Foursome) -> Bool {
  every a in 0..4 {
    every b in 0..4 {
      before.dancers[a] != now.dancers[b]
        or not floor.is_busy(
          floor.hold_from(last.closing_pull(before, a), before),
          floor.hold_from(next.opening_pull(now, b), now),
        )
    }
  }
}

// These four have the hands for the figure, whichever squares they were in for the last scene.
spec fn follows_freely(card: Card, earlier: [Scene], figure: Figure, four: Foursome) -> Bool {
  last = earlier.last() else return true
  call = card.calls.get(last.call) else return false
  every before in last.performances { hands_are_free(call.figure, before.four, figure, four) }
}

// The scene isn't rushed, and in no square does it find a turned back or a busy hand.
spec fn connects(card: Card, earlier: [Scene], scene: Scene) -> Bool {
  call = card.calls.get(scene.call) else return false
  call.figure.has_time(call.beats) and every each in scene.performances {
    follows_freely(card, earlier, call.figure, each.four)
      and every a in 0..4 { not call.figure.finds_back_turned(each.four, a) }
  }
}

// After these scenes, each couple that faces another has the hands for the card's first figure.
spec fn can_start_again(card: Card, scenes: [Scene]) -> Bool {
  last = scenes.last() else return false
  first = card.calls.first() else return false
  every station in 0..last.after.couples {
    if last.after.has_square_at(station) {
      four = Foursome { dancers: last.after.foursome(station), facings: [4, 0, 0, 4] }
      follows_freely(card, scenes, first.figure, four)
    }
  }
}

proof fn second_time_shows_the_join(card: Card, start: Ring, scenes: [Scene]) {
  spec count = card.calls.size

  require 0 < count < scenes.size, is_record(card, start, scenes)
  require connects(card, scenes[..count], scenes[count])

  claim can_start_again(card, scenes[..count])

  prove scenes[count].call == 0
  prove scenes[count].starts_from(scenes[count - 1].after)
}

// Coming after these scenes, the call has this kind of trouble in this square.
spec fn has_trouble(
  card: Card,
  earlier: [Scene],
  call: Call,
  four: Foursome,
  trouble: Trouble,
) -> Bool {
  match trouble {
    :back_turned => any a in 0..4 { call.figure.finds_back_turned(four, a) }
    :busy_hand => not follows_freely(card, earlier, call.figure, four)
    :rushed => not call.figure.has_time(call.beats)
  }
}

// The scene has it in some square.
spec fn Scene.has_trouble(self, card: Card, earlier: [Scene], trouble: Trouble) -> Bool {
  call = card.calls.get(@call) else return false
  any each in @performances { has_trouble(card, earlier, call, each.four, trouble) }
}

// The scene has a snag for each kind of trouble that it has, and for no other.
spec fn Scene.notices(self, card: Card, earlier: [Scene]) -> Bool {
  every trouble: Trouble { @has_snag(trouble) == @has_trouble(card, earlier, trouble) }
}

proof fn untroubled_scenes_connect(card: Card, earlier: [Scene], scene: Scene) {
  require scene.call < card.calls.size, not scene.performances.is_empty()
  require not scene.has_trouble(card, earlier, :back_turned)
  require not scene.has_trouble(card, earlier, :busy_hand)
  require not scene.has_trouble(card, earlier, :rushed)
  claim connects(card, earlier, scene)
}

spec fn notices_snags(card: Card, scenes: [Scene]) -> Bool {
  every i, scene in scenes { scene.notices(card, scenes[..i]) }
}

// There's a snag for each call and kind in the scenes, and in the part of the `next` call's scene
// that's been looked at.
spec fn has_found(
  first: Map<(Size, Trouble), Snag>,
  scenes: [Scene],
  next: Int,
  performances: [Performance],
  snags: [Snag],
) -> Bool {
  (every key, snag in first { snag.trouble() == key.1 }) and every call: Size {
    every trouble: Trouble {
      in_next = floor.has_kind(snags, trouble)
        or any each in performances { floor.has_kind(each.snags, trouble) }
      in_scenes = any scene in scenes { scene.call == call and scene.has_snag(trouble) }
      first.has((call, trouble)) == (in_scenes or (call == next and in_next))
    }
  }
}

// Those who are dancing still have the hands that the last scene left them turning by, and nobody
// else is turning anybody.
spec fn remembers_hands(dancing: Floor, card: Card, scenes: [Scene]) -> Bool {
  if not dancing.has_idle_hands_free() { return false }
  last = scenes.last() else return dancing.holds_only_from([])
  if not dancing.holds_only_from(last.performances) { return false }
  call = card.calls.get(last.call) else return false
  every before in last.performances {
    every station in dancing.squares {
      every a in 0..4 {
        every b in 0..4 {
          dancer = before.four.dancers[a]
          dancer != dancing.ring.foursome(station)[b]
            or dancing.hold_of(dancer)
              == floor.hold_from(call.figure.closing_pull(before.four, a), before.four)
        }
      }
    }
  }
}

proof fn the_floor_knows_busy_hands(
  dancing: Floor,
  card: Card,
  scenes: [Scene],
  call: Call,
  station: Size,
) {
  require remembers_hands(dancing, card, scenes), dancing.squares.has(station)

  spec four = dancing.foursome(station)
  claim dancing.has_trouble(call, four, :busy_hand)
    == not follows_freely(card, scenes, call.figure, four)
}

// Once through has the very verdict that twice through has.
pub proof fn once_is_judged_as_twice(card: Card, couples: Couples) {
  require not card.calls.is_empty()
  claim if walk(card, couples, 1) returns once {
    if walk(card, couples, 2) returns twice { once.verdict == twice.verdict }
  }
}
