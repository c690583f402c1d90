import ../dancers { Side }
import ../figures { Figure }
import ../measures { body_width, hand_in_room, hand_of, is_near, top_speed }
import ../motion { resting_hand, shortest, shoulder }
import ../samples { home }

// No hand is drawn further than this from its shoulder.
const arm_length = 0.45

// Tries each step of every figure, wherever it can be danced, both hurried and at leisure.
fn for_each_step(try_step: fn(Step, [Heading; 4], F64)) {
  for start in samples.all_foursomes() {
    for figure in samples.all_figures() + samples.figures_at_once() {
      for beats in [figure.least_beats(), 3 * figure.least_beats()] {
        planned = figure.steps(start, u32(beats)) catch _ { continue }
        var four = start
        for step in planned {
          try_step(step, four.facings, F64(beats) / F64(planned.size))
          four = four.after(step)
        }
      }
    }
  }
}

fn is_standing(pose: Pose, corner: Corner, facing: Heading) -> Bool {
  is_near(pose.position, corner_position(corner))
    and shortest(pose.facing - angle_of(facing)).abs() < 1e-6
    and is_near(pose.left, resting_hand(:left))
    and is_near(pose.right, resting_hand(:right))
}

test "every curve starts where the dancer stood, and ends where the check puts them" {
  for_each_step((step, before, beats) => {
    (first, last) = (poses(step, before, 0, beats), poses(step, before, beats, beats))
    for corner, to in step.path.shuffle().to {
      expect is_standing(first[corner], corner, before[corner])
      expect is_standing(last[corner], to, step.facings_after(before)[to])
    }
  })
}

test "nobody walks through anybody, or jumps" {
  set_time_limit(120s)
  moments = 60
  for_each_step((step, before, beats) => {
    var last = poses(step, before, 0, beats)
    for moment in 1..=moments {
      now = poses(step, before, beats * F64(moment) / F64(moments), beats)
      for a in 0..4 {
        speed = (now[a].position - last[a].position).length() * F64(moments) / beats
        expect speed < top_speed
        for b in 0..a {
          expect (now[a].position - now[b].position).length() >= body_width
        }
      }

      last = now
    }
  })
}

fn partway(figure: Figure, part: F64) -> [Pose; 4] {
  poses(figure.steps(home(), 8)[0], home().facings, 8 * part, 8)
}

test "dancers pass by the right shoulder" {
  for (figure, part) in [
    (Figure.pass_through(none), 0.5),
    (:chain(none), 0.5),
    (:hey(none, 1), 0.28),
  ] {
    now = partway(figure, part)
    other = if figure is :pass_through(_) { 3 } else { 0 }
    expect direction(now[2].facing).cross(now[other].position - now[2].position) < -0.2
  }
}

test "held hands touch" {
  for figure in [
    Figure.circle(:left, 4),
    :star(:left, 4),
    :swing(:partners),
    :allemande(:larks, :right, 2),
    :forward_and_back(none),
  ] {
    (now, grip) = (partway(figure, 0.4), figure.steps(home(), 8)[0].grip)
    for corner in square.corners {
      other = grip.held_by(Hand { corner, side: :right }) else continue
      expect is_near(hand_in_room(now[corner], :right), hand_in_room(now[other.corner], other.side))
    }
  }
}

test "in every figure, hands that are joined come to touch, and no arm is overstretched" {
  set_time_limit(120s)
  moments = 12
  for_each_step((step, before, beats) => {
    if step.grip is :free { return }
    var has_touched = false
    for moment in 1..moments {
      now = poses(step, before, beats * F64(moment) / F64(moments), beats)
      var are_all_touching = true
      for corner, pose in now {
        for side in Side.all {
          other = step.grip.held_by(Hand { corner, side }) else continue
          theirs = hand_in_room(now[other.corner], other.side)
          if not is_near(hand_in_room(pose, side), theirs) { are_all_touching = false }
          expect (hand_of(pose, side) - shoulder(side)).length() < arm_length
        }
      }

      has_touched = has_touched or are_all_touching
    }

    expect has_touched
  })
}

test "two figures at once are each drawn as they would be alone, in the call's beats" {
  called: u32 = each(2, 8, 13)
  beats = F64(called)
  for four in samples.all_foursomes() {
    for figure in samples.figures_at_once() {
      :at_once(first, second) = figure else panic("two figures")
      together = figure.steps(four, called) catch _ { continue }
      for alone in first.steps(four, called) + second.steps(four, called) {
        for beat in [0.1, beats / 3, beats - 0.1] {
          drawn = poses(together[0], four.facings, beat, beats)
          for corner, pose in poses(alone, four.facings, beat, beats) {
            if alone.opening[corner] is not none { expect drawn[corner] == pose }
          }
        }
      }
    }
  }
}
