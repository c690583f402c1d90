import ../cards { Card }
import ../dancers { Couples }
import ../measures { body_width, is_near }
import ../samples

fn is_same(a: [Pose], b: [Pose]) -> Bool {
  every index, pose in a {
    is_near(pose.position, b[index].position)
      and motion.shortest(pose.facing - b[index].facing).abs() < 1e-6
  }
}

// Each scene takes up where the last one left off, and everyone stays apart and on the floor.
fn check_walk(card: Card, couples: Couples) {
  walk = walks.walk(card, couples, 2)
  var last = lined_up(walk.start)
  for scene in walk.scenes {
    beats = card.calls[scene.call].beats
    expect is_same(last, poses(scene, 0, F64(beats)))
    for moment in 1..=8 * beats {
      now = poses(scene, F64(moment) / 8, F64(beats))
      for index, pose in now {
        expect (pose.position - last[index].position).length() < 0.5
        expect (pose.position.length() - radius(couples)).abs() <= half_band - motion.half_shoulders
        expect now[..index].all(other => (other.position - pose.position).length() >= body_width)
      }

      last = now
    }

    if scene.regroups { expect is_same(last, lined_up(scene.after)) }
  }
}

test "the sample dances flow round rings of any size" {
  card = samples.card(each(samples.first_night, samples.millrace, samples.first_draft))
  check_walk(card, each(4, 5, 6, 7, 8, 15))
}

test "heys don't run into the next square, even in a small ring" {
  card = samples.card("16 hey along; 8 neighbors swing; 16 hey across; 4 ones swap")
  check_walk(card, u32(each(4..10)))
}

test "a dance can move on in the middle" {
  check_walk(
    samples.card("4 pass through to new neighbors; 8 star left; 4 pass through"),
    each(5, 6),
  )
}

test "a short last figure flows into the walk to new neighbors" {
  ending = each("2 pass through", "2 california twirl", "4 pass through; 1 turn alone")
  check_walk(samples.card(ending), each(4, 5, 15))
}

test "any dance flows" (first: u8, rest: List<u8>, is_odd: Bool) {
  check_walk(samples.generated_card(first, rest.first_items(3)), if is_odd { 5 } else { 4 })
}

test "neighbors are drawn a step apart, facing each other" {
  all = lined_up(Ring(u32(each(4..10))))
  (lark, robin) = (all[samples.lark(1).index()], all[samples.robin(2).index()])
  expect is_near(lark.position + motion.direction(lark.facing), robin.position)
  expect is_near(robin.position + motion.direction(robin.facing), lark.position)
}

test "the lead-ins reach every way to stand" {
  ends = samples.lead_ins().map(calls => {
    scenes = walks.walk(samples.card(calls), 4, 1).scenes
    scenes[scenes.size - 1].after.foursome(0)
  })

  expect Set.of(ends).size == 24
}

// Where `other` is to someone in `pose`, with x straight ahead and y to their left.
fn seen_from(pose: Pose, other: Pose) -> motion.Point {
  (other.position - pose.position).rotate(motion.direction(-pose.facing))
}

test "however the four stood, a swing is drawn ending with each robin on the right, facing in" {
  (who, pairs) = each(
    ("partners", [(1, 1), (2, 2)]),
    ("neighbors", [(1, 2), (2, 1)]),
    ("ones", [(1, 1), (3, 3)]),
    ("twos", [(2, 2), (4, 4)]),
  )

  beats = each(4, 7, 12)
  var danced = 0
  for calls in samples.lead_ins() {
    card = samples.card("{calls}; {beats} {who} swing; 4 turn alone")
    swing = walks.walk(card, 4, 1).scenes.get(card.calls.size - 2) else continue
    danced += 1
    check_walk(card, 4)

    last = poses(swing, F64(beats), F64(beats))
    for place, dancer in swing.after.places {
      lean = if place / 2 % 2 == 0 { 0.5 } else { -0.5 }
      expect is_near(
        last[dancer.index()].position,
        standing_at(swing.after, place, lean, 0).position,
      )
    }

    for (lark_couple, robin_couple) in pairs {
      lark = last[samples.lark(u32(lark_couple)).index()]
      robin = last[samples.robin(u32(robin_couple)).index()]
      expect is_near(seen_from(lark, robin), vec2(0.0, -1.0))
      for swinger in [lark, robin] {
        expect last.any(other => is_near(seen_from(swinger, other), vec2(1.0, 0.0)))
      }
    }
  }

  // From the other eight, they'd be on a diagonal.
  expect danced == 16
}

test "two figures at once flow into the next call, and into the walk to new neighbors" {
  card = samples.card(
    "4 ones swap; 8 larks allemande left 1 1/2 while robins do-si-do 1 1/2; 2 twos balance while ones swap to new neighbors; 8 ones swing while twos do-si-do"
  )
  check_walk(card, each(4, 5, 15))
}
