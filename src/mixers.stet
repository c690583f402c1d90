// Walks a circle through a mixer. A time through ends with everyone lined up as they began it, so
// the next is the same but for where they are and whom they have. So only the first is worked out.
import ./cards { Card }
import ./circle { Circle, Pairing }
import ./floor { Snag }
import ./mixer_floor { Floor }
import ./mixer_steps { Step }
import ./ring { Couples }
import ./walks { Halt, Times }

// One call, as the whole circle danced it. `after` includes any turn to move on.
pub data Scene { before: Floor, step: Step, after: Floor }

pub data Walk {
  start: Circle,
  scenes: List<Scene>,        // The first time through, as far as it got.
  snags: List<(Size, Snag)>,  // Each with its call.
  halt: Halt?,
}

// Takes new neighbors or partners if the call says to, and new partners at the dance's end.
fn move_on(card: Card, index: Size, step: Step, danced: Floor, began: Pairing) -> Floor {
  moved = match card.calls[index].moves_on {
    none => danced
    :neighbors => danced.with_new_neighbors(step)
    :partners => danced.with_new_partners(danced.partners)
  }

  if index + 1 < card.calls.size { moved } else { moved.with_new_partners(began) }
}

fn dance_through(card: Card, start: Circle) -> (List<Scene>, Halt?) {
  var before = Floor(start), scenes = List<Scene>()
  for index, call in card.calls {
    step = before.plan(call) catch misfit {
      return (scenes, Halt { time: 0, call: index, fault: :misfit(misfit) })
    }

    danced = before.after(step)
    after = move_on(card, index, step, danced, start.pairing(:right)) catch fault {
      scenes.push(Scene { before, step, after: danced })
      return (scenes, Halt { time: 0, call: index, fault })
    }

    scenes.push(Scene { before, step, after })
    before = after
  }

  (scenes, none)
}

// If the dance `repeats`, its first scene follows its last.
fn snags_in(card: Card, scenes: [Scene], repeats: Bool) -> List<(Size, Snag)> {
  var found = List<(Size, Snag)>()
  for index, scene in scenes {
    if scene.before.turned_back(scene.step) is some(snag) { found.push((index, snag)) }
    if index > 0 or repeats {
      last = scenes[if index > 0 { index - 1 } else { scenes.size - 1 }]
      if last.after.busy_hand(last.step, scene.step) is some(snag) { found.push((index, snag)) }
    }

    if floor.rushed(card.calls[index]) is some(snag) { found.push((index, snag)) }
  }

  found
}

pub fn walk(card: Card, couples: Couples) -> Walk {
  start = Circle { couples }
  (scenes, halt) = dance_through(card, start)
  Walk { start, snags: snags_in(card, scenes, halt is none), scenes, halt }
}

// Where everyone stands after this many times through.
fn Walk.circle_after(self, times: u32) -> Circle {
  once = @scenes.last()?.after.circle else @start
  Circle { ..once, carried: times * once.carried, passed: times * once.passed }
}

// The floor as it would be if the dance had begun from `start`.
fn begun_from(start: Circle, first: Floor) -> Floor {
  Floor {
    circle: Circle {
      ..first.circle,
      carried: first.circle.carried + start.carried,
      passed: first.circle.passed + start.passed,
    },
    partners: Pairing { offset: first.partners.offset + start.passed },
    neighbors: Pairing { offset: first.neighbors.offset + start.passed },
    facings: first.facings,
  }
}

// `time` counts from 0.
pub fn Walk.scene(self, time: u32, call: Size) -> Scene {
  (start, first) = (@circle_after(time), @scenes[call])
  Scene { ..first, before: begun_from(start, first.before), after: begun_from(start, first.after) }
}

// The fewest times through that bring first partners back together, unless the walk stopped.
pub fn Walk.reunion(self) -> Times? {
  if @halt is not none { return none }
  for times in 1..@start.couples {
    if @circle_after(times).side_of(@start.pairing(:right)) is :right { return times }
  }

  @start.couples
}
