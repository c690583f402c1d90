// What a mixer's scenes have to show. None of this runs. It's what mixers.stet is proved to do.
part of mixers

spec fn Scene.shows(self, call: Call) -> Bool {
  @before.fits(call.figure)
    and @before.leads_to(call, @danced)
    and @before.is_step_for(call.figure, @step, @danced)
    and @after.circle == @danced.circle
}

// `began` is the offset of the partners that this time through began with.
spec fn progresses(call: Call, is_last: Bool, before: Floor, danced: Floor, began: Int) -> Bool {
  before.can_move_on(call, danced)
    and not (is_last and danced.is_same_robin(danced.circle.passed, began))
}

spec fn moves_on(call: Call, is_last: Bool, before: Floor, danced: Floor, after: Floor) -> Bool {
  if is_last { after.is_lined_up() } else { before.moves_on_to(call, danced, after) }
}

spec fn Scene.goes_on(self, call: Call, is_last: Bool, began: Int) -> Bool {
  progresses(call, is_last, @before, @danced, began)
    and moves_on(call, is_last, @before, @danced, @after)
}

// The floor is as these scenes left it.
spec fn is_ready(dancing: Floor, start: Circle, scenes: [Scene]) -> Bool {
  last = scenes.last() else return dancing.circle == start and dancing.is_lined_up()
  dancing == last.after
}

// The scenes are the card's calls in order, and the first `finished` of them let the dance go on.
spec fn is_record(card: Card, start: Circle, scenes: [Scene], finished: Int) -> Bool {
  finished <= scenes.size <= card.calls.size and every i, scene in scenes {
    scene.before.circle.couples == start.couples
      and is_ready(scene.before, start, scenes[..i])
      and scene.shows(card.calls[i])
      and (i >= finished or scene.goes_on(card.calls[i], i + 1 == card.calls.size, start.passed))
  }
}

// The call at `index` was danced and fails to progress, or else can't be danced.
spec fn has_to_stop(card: Card, start: Circle, scenes: [Scene], index: Int) -> Bool {
  call = card.calls.get(index) else return false
  last = scenes.last() else return false
  if scenes.size == index { return not last.after.fits(call.figure) }
  scenes.size == index + 1
    and not progresses(call, index + 1 == card.calls.size, last.before, last.danced, start.passed)
}

spec fn has_trouble(
  card: Card,
  scenes: [Scene],
  repeats: Bool,
  index: Int,
  trouble: Trouble,
) -> Bool {
  if not (0 <= index < scenes.size <= card.calls.size) { return false }
  call = card.calls[index]
  previous = if index > 0 { index - 1 } else { scenes.size - 1 }
  last = scenes[previous]
  match trouble {
    :back_turned => scenes[index].before.finds_back_turned(call.figure)
    :busy_hand => (index > 0 or repeats)
      and last.after.finds_hand_busy(call.figure, last.before, card.calls[previous].figure)
    :rushed => not call.figure.has_time(call.beats)
  }
}

spec fn can_be_judged(card: Card, scenes: [Scene], repeats: Bool) -> Bool {
  first = scenes.first() else return true
  is_record(card, first.before.circle, scenes, if repeats { card.calls.size } else { 0 })
}

// These are the troubles of the calls before `next`, and its own of the first so many `kinds`.
spec fn has_listed(
  found: [(Size, Snag)],
  card: Card,
  scenes: [Scene],
  repeats: Bool,
  next: Int,
  kinds: Int,
) -> Bool {
  (every each in found {
    each.0 < next or (each.0 == next and Int(each.1.trouble()) < kinds)
  })
    and every call: Size {
      every trouble: Trouble {
        is_seen = call < next or (call == next and Int(trouble) < kinds)
        lists(found, call, trouble)
          == (is_seen and has_trouble(card, scenes, repeats, call, trouble))
      }
    }
}

// The robin on Lark 1's right after this many times through, counting couples from 0.
spec fn Walk.robin_after(self, times: Int) -> Int {
  last = @scenes.last() else return 0
  (times * last.after.circle.passed).floor_mod(@couples)
}

spec fn Walk.is_whole(self, card: Card) -> Bool {
  is_record(card, @start(), @scenes, card.calls.size)
}

// The floor is the `first` one, with everyone carried and passed this much further.
spec fn is_shifted(later: Floor, first: Floor, carried: Int, passed: Int) -> Bool {
  later.circle.couples == first.circle.couples
    and later.circle.carried == first.circle.carried + carried
    and later.circle.passed == first.circle.passed + passed
    and later.partners.offset == first.partners.offset + passed
    and later.neighbors.offset == first.neighbors.offset + passed
    and later.facings == first.facings
}

spec fn Scene.repeats(self, first: Scene, carried: Int, passed: Int) -> Bool {
  @step == first.step
    and is_shifted(@before, first.before, carried, passed)
    and is_shifted(@danced, first.danced, carried, passed)
    and is_shifted(@after, first.after, carried, passed)
}

// It's the first time's scene, moved on by what a whole time through does, `time` times.
spec fn Walk.has_scene(self, time: Int, index: Int, scene: Scene) -> Bool {
  first = @scenes.get(index) else return false
  once = @scenes[@scenes.size - 1].after.circle
  scene.repeats(first, time * once.carried, time * once.passed)
}

// Later times through aren't worked out. But they obey the card as the first does, so nothing would
// stop them, and they have the same troubles.
pub proof fn every_time_is_judged_as_the_first(
  first: Scene,
  later: Scene,
  carried: Int,
  passed: Int,
  call: Call,
  next: Figure,
) {
  require later.repeats(first, carried, passed)

  claim later.shows(call) == first.shows(call)
  claim every is_last: Bool {
    every began: Int {
      later.goes_on(call, is_last, began + passed) == first.goes_on(call, is_last, began)
    }
  }

  claim later.before.finds_back_turned(call.figure) == first.before.finds_back_turned(call.figure)
  claim later.after.finds_hand_busy(next, later.before, call.figure)
    == first.after.finds_hand_busy(next, first.before, call.figure)
}

pub proof fn every_time_takes_up_from_the_last(
  card: Card,
  walked: Walk,
  time: Int,
  last: Scene,
  next: Scene,
) {
  require walked.is_whole(card)
  require walked.has_scene(time, card.calls.size - 1, last), walked.has_scene(time + 1, 0, next)
  claim next.before == last.after
}

// Every time through leaves each lark with a different robin on their right than it began with.
pub proof fn every_time_brings_a_new_robin(
  card: Card,
  walked: Walk,
  time: Int,
  first: Scene,
  last: Scene,
  lark: Dancer,
) {
  require walked.is_whole(card), lark.role is :lark
  require walked.has_scene(time, 0, first), walked.has_scene(time, card.calls.size - 1, last)

  spec began = first.before.circle
  spec ended = last.after.circle
  claim ended.beside(lark, :right) != began.beside(lark, :right)

  // Each time through passes as many robins as the first, which the dance's end has checked.
  prove (ended.passed - began.passed).floor_mod(walked.couples) != 0
  circle.equal_remainders(lark.couple + ended.passed, lark.couple + began.passed, walked.couples)
}
