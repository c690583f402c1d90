// Walks a circle through a mixer. A time through ends with everyone lined up as they began it, so
// the next is the same but for where they are and whom they have. So only the first is worked out.
part mixer_rules

import ../cards { Call, Card, Times }
import ../dancers { Couples, Dancer }
import ../figures { Figure }
import ../troubles { Halt, Snag, Trouble, are_in_order, lists }
import ../verdict { Verdict }
import ./circle { Circle, Pairing }
import ./mixer_floor { Floor }
import ./mixer_steps { Step }

// One call, as the whole circle danced it. The figure ends at `danced`, and `after` adds any turn
// to move on.
pub data Scene { before: Floor, step: Step, danced: Floor, after: Floor }

pub data Walk {
  couples: Couples,
  scenes: List<Scene>,  // The first time through, as far as it got.
  verdict: Verdict,
}

// Takes new neighbors or partners if the call says to, and new partners at the dance's end.
fn move_on(card: Card, index: Size, scene: Scene, began: Pairing) -> Floor {
  proved require index < card.calls.size and scene.shows(card.calls[index])

  spec call = card.calls[index]
  spec is_last = index + 1 == card.calls.size
  claim succeeds == progresses(call, is_last, scene.before, scene.danced, began.offset)
  claim if succeeds {
    result.circle == scene.danced.circle
      and moves_on(call, is_last, scene.before, scene.danced, result)
  }

  danced = scene.danced
  moved = match card.calls[index].moves_on {
    none => danced
    :neighbors => danced.with_new_neighbors(scene.step)
    :partners => danced.with_new_partners(danced.partners)
  }

  if index + 1 < card.calls.size { moved } else { moved.with_new_partners(began) }
}

fn dance_through(card: Card, start: Circle) -> (List<Scene>, Halt?) {
  claim is_record(card, start, result.0, result.1?.call else card.calls.size)
  claim if result.1 is some(halt) { has_to_stop(card, start, result.0, halt.call) }

  var before = Floor(start), scenes = List<Scene>()
  for index, call in card.calls {
    // Each call so far was danced and let the dance go on, and the floor is as the last left it.
    invariant scenes.size == index and is_record(card, start, scenes, index)
    invariant is_ready(before, start, scenes) and before.circle.couples == start.couples

    step = before.plan(call) catch misfit {
      return (scenes, Halt { time: 0, call: index, fault: :misfit(misfit) })
    }

    danced = before.after(step)
    scene = Scene { before, step, danced, after: danced }
    after = move_on(card, index, scene, start.pairing(:right)) catch fault {
      scenes.push(scene)
      return (scenes, Halt { time: 0, call: index, fault })
    }

    scenes.push(Scene { ..scene, after })
    before = after
  }

  (scenes, none)
}

// If the dance `repeats`, its first scene follows its last.
fn snag_at(card: Card, scenes: [Scene], repeats: Bool, index: Size, trouble: Trouble) -> Snag? {
  proved require index < scenes.size and can_be_judged(card, scenes, repeats)
  claim (result is not none) == has_trouble(card, scenes, repeats, index, trouble)
  claim if result is some(snag) { snag.trouble() == trouble }

  scene = scenes[index]
  last = scenes[if index > 0 { index - 1 } else { scenes.size - 1 }]
  match trouble {
    :back_turned => scene.before.turned_back(scene.step)
    :busy_hand => if index > 0 or repeats {
      last.after.busy_hand(last.step, scene.step)
    } else {
      none
    }
    :rushed => troubles.rushed(card.calls[index])
  }
}

fn snags_in(card: Card, scenes: [Scene], repeats: Bool) -> List<(Size, Snag)> {
  proved require can_be_judged(card, scenes, repeats)
  claim are_in_order(result)
  claim has_listed(result, card, scenes, repeats, scenes.size, 0)

  var found = List<(Size, Snag)>()
  for index in 0..scenes.size {
    for kinds, trouble in Trouble.all {
      invariant are_in_order(found) and has_listed(found, card, scenes, repeats, index, kinds)

      if snag_at(card, scenes, repeats, index, trouble) is some(snag) { found.push((index, snag)) }
    }
  }

  found
}

pub fn walk(card: Card, couples: Couples) -> Walk {
  claim result.couples == couples
  claim (result.verdict.miscount is none) == (card.calls.sum(call => Int(call.beats)) == card.tune)

  // The calls are danced in order, and the walk stops only at the first one where it has to.
  claim is_record(
    card,
    result.start(),
    result.scenes,
    result.verdict.halt?.call else card.calls.size,
  )
  claim match result.verdict.halt {
    some(halt) => has_to_stop(card, result.start(), result.scenes, halt.call)
    none => result.is_whole(card)
  }

  // A call is listed once for each kind of trouble that it has, and for no other.
  claim are_in_order(result.verdict.snags)
  claim every call: Size {
    every trouble: Trouble {
      lists(result.verdict.snags, call, trouble)
        == has_trouble(card, result.scenes, result.verdict.halt is none, call, trouble)
    }
  }

  (scenes, halt) = dance_through(card, Circle { couples })
  snags = snags_in(card, scenes, halt is none)
  Walk { couples, scenes, verdict: Verdict { snags, miscount: card.miscount(), halt } }
}

pub fn Walk.start(self) -> Circle { Circle { couples: @couples } }

// Where everyone stands after this many times through.
fn Walk.circle_after(self, times: u32) -> Circle {
  once = @scenes.last()?.after.circle else @start()
  Circle { ..@start(), carried: times * once.carried, passed: times * once.passed }
}

// The floor as it would be if the dance had begun from `start`.
fn begun_from(start: Circle, first: Floor) -> Floor {
  Floor {
    circle: Circle {
      ..first.circle,
      carried: first.circle.carried + start.carried,
      passed: first.circle.passed + start.passed,
    },
    partners: Pairing { offset: first.partners.offset + start.passed },
    neighbors: Pairing { offset: first.neighbors.offset + start.passed },
    facings: first.facings,
  }
}

// `time` counts from 0.
pub fn Walk.scene(self, time: u32, call: Size) -> Scene {
  claim @has_scene(time, call, result)

  (start, first) = (@circle_after(time), @scenes[call])
  Scene {
    before: begun_from(start, first.before),
    step: first.step,
    danced: begun_from(start, first.danced),
    after: begun_from(start, first.after),
  }
}

// The fewest times through that bring first partners back together, unless the walk stopped.
pub fn Walk.reunion(self) -> Times? {
  claim (result is none) == (@verdict.halt is not none)
  claim if result is some(times) {
    @robin_after(times) == 0 and every fewer in 1..times { @robin_after(fewer) != 0 }
  }

  if @verdict.halt is not none { return none }
  for times in 1..@couples {
    if @circle_after(times).side_of(@start().pairing(:right)) is :right { return times }
  }

  @couples
}
