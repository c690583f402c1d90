// Walks the whole ring through a dance, several times over, and keeps what happened.
part walk_rules

import ../cards { Call, Card, Times }
import ../dancers { Couples }
import ../figures { Figure, Foursome }
import ../troubles { Halt, Snag, Trouble, are_in_order, lists }
import ../verdict { Verdict }
import ./floor { Floor, Performance }
import ./ring { Meeting, Ring }

// One call, as the whole ring danced it.
pub data Scene {
  time: u32,  // Which time through the dance, from 0.
  call: Size,
  performances: List<Performance>,
  after: Ring,
  regroups: Bool,  // It ends with everyone forming new squares.
}

pub data Walk {
  start: Ring,
  scenes: List<Scene>,
  // Who faced whom at the start, and after each time through that progressed.
  lineups: List<List<Meeting>>,
  verdict: Verdict,
}

// Each call's first snag of each kind, in the order of the card and then of the kinds.
fn snags_in(scenes: [Scene]) -> List<(Size, Snag)> {
  claim are_in_order(result)
  claim every call: Size {
    every trouble: Trouble {
      lists(result, call, trouble)
        == any scene in scenes { scene.call == call and scene.has_snag(trouble) }
    }
  }

  var first = Map<(Size, Trouble), Snag>()
  for i, scene in scenes {
    invariant has_found(first, scenes[..i], 0, [], [])

    for j, performance in scene.performances {
      invariant has_found(first, scenes[..i], scene.call, scene.performances[..j], [])

      for k, snag in performance.snags {
        invariant has_found(
          first,
          scenes[..i],
          scene.call,
          scene.performances[..j],
          performance.snags[..k],
        )

        key = (scene.call, snag.trouble())
        if not first.has(key) { first[key] = snag }
      }
    }
  }

  found = first.map((key, snag) => (key.0, snag))
  found.sorted_by(((call, snag)) => (call, Int(snag.trouble())))
}

// Dances one call and adds its scene. Everyone then forms new squares, if it's time to. Only the
// claims need `start`, which is the ring as the walk began.
fn dance_call(
  edit dancing: Floor,
  card: Card,
  time: u32,
  index: Size,
  edit scenes: List<Scene>,
  start: ProofOnly<Ring>,
) {
  require index < card.calls.size
  proved require is_ready(dancing, card, start, scenes) and remembers_hands(dancing, card, scenes)
  claim if succeeds { remembers_hands(dancing, card, scenes) }
  claim if scenes.size > old scenes.size { scenes[old scenes.size].notices(card, old scenes) }
  claim scenes.size <= old scenes.size + 1 and (old scenes).is_prefix_of(scenes)
  claim if scenes.size > old scenes.size {
    scenes[old scenes.size].time == time
      and scenes[old scenes.size].call == index
      and takes_up(card, start, old scenes, scenes[old scenes.size])
  }

  claim if succeeds {
    scenes.size == old scenes.size + 1 and is_ready(dancing, card, start, scenes)
  }

  call = card.calls[index]
  spec ready = dancing
  performances = dancing.dance(call) catch misfit {
    fail Halt { time, call: index, fault: :misfit(misfit) }
  }

  // Without this step, the proof needs a long search.
  prove every each in performances {
    every trouble: Trouble {
      floor.has_kind(each.snags, trouble) == has_trouble(card, scenes, call, each.four, trouble)
    }
  } by {
    the_floor_knows_busy_hands(ready, card, scenes, call, each.station)
  }

  scenes.push(Scene { time, call: index, performances, after: dancing.ring, regroups: false })
  if call.moves_on is none and index + 1 < card.calls.size { return }

  dancing.regroup() catch muddle { fail Halt { time, call: index, fault: :muddle(muddle) } }
  scenes[scenes.size - 1].regroups = true
}

// Dances the card once, and leaves everyone facing whoever stands in front of them.
fn dance_through(
  edit dancing: Floor,
  card: Card,
  time: u32,
  edit scenes: List<Scene>,
  start: ProofOnly<Ring>,
) {
  proved require not card.calls.is_empty() and scenes.size == time * card.calls.size
  proved require is_record(card, start, scenes) and is_ready(dancing, card, start, scenes)
  proved require notices_snags(card, scenes) and remembers_hands(dancing, card, scenes)
  claim (old scenes).is_prefix_of(scenes)
  claim is_record(card, start, scenes) and notices_snags(card, scenes)
  claim if succeeds { remembers_hands(dancing, card, scenes) }
  claim if succeeds {
    scenes.size == old scenes.size + card.calls.size
      and is_ready(dancing, card, start, scenes)
      and dancing.ring.is_lined_up()
  }

  var last_met = dancing.ring.meetings()
  for index, call in card.calls {
    invariant scenes.size == old scenes.size + index
    invariant is_record(card, start, scenes) and is_ready(dancing, card, start, scenes)

    // No trouble has been missed so far, and the floor knows which hands the next call finds busy.
    invariant notices_snags(card, scenes) and remembers_hands(dancing, card, scenes)

    dance_call(edit dancing, card, time, index, edit scenes, start)
    if call.moves_on is none { continue }

    met = dancing.ring.meetings()
    if ring.repeated(last_met, met) is some(meeting) {
      fail Halt { time, call: index, fault: :stuck(meeting.dancer, meeting.neighbor) }
    }

    last_met = met
  }
}

// Nobody faces the same dancer in both lineups, and nobody waits out both.
spec fn has_progressed(earlier: [Meeting], later: [Meeting]) -> Bool {
  every meeting in later { not earlier.has(meeting) }
}

// Dances the card this many times, unless something stops it.
fn rehearse(card: Card, couples: Couples, times: Times) -> Walk {
  require not card.calls.is_empty()
  claim (result.verdict.miscount is none) == (card.calls.sum(call => Int(call.beats)) == card.tune)

  // A dance isn't passed unless it has progressed every time through.
  claim if result.verdict.is_sound() { result.lineups.size == times + 1 }
  claim every time in 1..result.lineups.size {
    has_progressed(result.lineups[time - 1], result.lineups[time])
  }

  // Each scene takes up where the last one left off, and ends as its figure should.
  claim result.start == Ring(couples) and is_record(card, result.start, result.scenes)
  claim if result.verdict.is_sound() { result.scenes.size == times * card.calls.size }

  // That progress is of where people stand on the floor, after each time through's last figure.
  claim if result.verdict.is_sound() { always_progresses(card, result.start, result.scenes, times) }

  // A dance that passes has no rushed figure, turned back or busy hand.
  claim if result.verdict.is_sound() {
    every i, scene in result.scenes { connects(card, result.scenes[..i], scene) }
  }

  // A call is listed once for each kind of trouble that it ever has, and for no other.
  claim are_in_order(result.verdict.snags)
  claim every call: Size {
    every trouble: Trouble {
      lists(result.verdict.snags, call, trouble) == any i, scene in result.scenes {
        scene.call == call and scene.has_trouble(card, result.scenes[..i], trouble)
      }
    }
  }

  start = Ring(couples)
  var dancing = Floor(couples), scenes = List<Scene>(), halt: Halt? = none
  var lineups: List<List<Meeting>> = [dancing.ring.meetings()]
  for time in 0..times {
    // Each time through so far was danced to its end.
    invariant halt is none and scenes.size == time * card.calls.size
    invariant is_record(card, start, scenes) and is_ready(dancing, card, start, scenes)
    invariant notices_snags(card, scenes) and remembers_hands(dancing, card, scenes)

    // The latest lineup is how people stand now.
    invariant lineups.size == time + 1 and is_lineup_of(lineups[time], dancing.ring)

    // So each new lineup has been progress on the floor.
    invariant always_progresses(card, start, scenes, time)

    spec before = dancing.ring
    dance_through(edit dancing, card, time, edit scenes, proof_only(start)) catch e {
      halt = e
      break
    }

    lineup = dancing.ring.meetings()
    if ring.repeated(lineups[time], lineup) is some(meeting) {
      halt = Halt {
        time,
        call: card.calls.size - 1,
        fault: :stuck(meeting.dancer, meeting.neighbor),
      }

      break
    }

    proof new_lineup_is_progress(lineups[time], lineup, before, dancing.ring)
    lineups.push(lineup)
  }

  snags = snags_in(scenes)
  prove every i, scene in scenes {
    if snags.is_empty() { connects(card, scenes[..i], scene) }
  } by {
    if snags.is_empty() {
      prove every trouble: Trouble { not lists(snags, scene.call, trouble) }
      untroubled_scenes_connect(card, scenes[..i], scene)
    }
  }

  Walk { start, scenes, lineups, verdict: Verdict { snags, miscount: card.miscount(), halt } }
}

// The last figure has to connect to the first. So even if only one time through is to be seen, a
// second is danced for the verdict.
pub fn walk(card: Card, couples: Couples, times: Times) -> Walk {
  require not card.calls.is_empty()

  // What's seen is the start of a rehearsal, and the verdict is on all of it.
  spec whole = rehearse(card, couples, max(times, 2))
  claim result.start == whole.start and result.verdict == whole.verdict
  claim result.scenes.is_prefix_of(whole.scenes) and result.lineups.is_prefix_of(whole.lineups)
  claim if result.verdict.is_sound() {
    result.scenes.size == times * card.calls.size and result.lineups.size == times + 1
  }

  // A dance that passes can be danced again, however few times through were asked for.
  claim if result.verdict.is_sound() { can_start_again(card, result.scenes[..card.calls.size]) }

  var walked = rehearse(card, couples, max(times, 2))
  prove if walked.verdict.is_sound() {
    can_start_again(card, walked.scenes[..card.calls.size])
  } by {
    second_time_shows_the_join(card, walked.start, walked.scenes)
  }

  if times == 1 {
    walked.scenes.truncate(card.calls.size)
    walked.lineups.truncate(2)
  }

  walked
}
