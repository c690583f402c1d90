import ./cards { Card }
import ./ring { Couples }
import ./samples

fn is_same(a: [Pose], b: [Pose]) -> Bool {
  every index, pose in a {
    (pose.position - b[index].position).length() < 1e-6
      and motion.shortest(pose.facing - b[index].facing).abs() < 1e-6
  }
}

// Each scene takes up where the last one left off, and everyone stays apart and on the floor.
fn check_walk(card: Card, couples: Couples) {
  walk = walks.walk(card, couples, 2)
  var last = lined_up(walk.start)
  for scene in walk.scenes {
    beats = card.calls[scene.call].beats
    expect is_same(last, poses(scene, 0, F64(beats)))
    for moment in 1..=8 * beats {
      now = poses(scene, F64(moment) / 8, F64(beats))
      for index, pose in now {
        expect (pose.position - last[index].position).length() < 0.5
        expect (pose.position.length() - radius(couples)).abs() <= half_band - motion.half_shoulders
        expect now[..index].all(other => (other.position - pose.position).length() >= 0.36)
      }

      last = now
    }

    if scene.regroups { expect is_same(last, lined_up(scene.after)) }
  }
}

test "the sample dances flow round rings of any size" {
  card = samples.card(each(samples.first_night, samples.millrace, samples.first_draft))
  check_walk(card, each(4, 5, 6, 7, 8, 15))
}

test "heys don't run into the next square, even in a small ring" {
  card = samples.card("16 hey along; 8 neighbors swing; 16 hey across; 4 ones swap")
  check_walk(card, u32(each(4..10)))
}

test "a dance can move on in the middle" {
  check_walk(
    samples.card("4 pass through to new neighbors; 8 star left; 4 pass through"),
    each(5, 6),
  )
}

test "any dance flows" (first: u8, rest: List<u8>, is_odd: Bool) {
  check_walk(samples.generated_card(first, rest.first_items(3)), if is_odd { 5 } else { 4 })
}

test "neighbors are drawn a step apart, facing each other" {
  all = lined_up(Ring(u32(each(4..10))))
  (lark, robin) = (all[samples.lark(1).index()], all[samples.robin(2).index()])
  expect (lark.position + motion.direction(lark.facing) - robin.position).length() < 1e-6
  expect (robin.position + motion.direction(robin.facing) - lark.position).length() < 1e-6
}
