import ../cards { Call }
import ../dancers { Couples }
import ../measures { body_width, hand_in_room, is_near, top_speed }
import ../samples
import ./mixer_floor { Floor }
import ./mixer_steps { Facings }

// Tries every figure both hurried and at leisure, from and to each way to face.
fn for_each_scene(couples: Couples, look: fn(Scene, Int)) {
  start = Floor(Circle { couples, carried: -3, passed: 2 })
  for figure in samples.mixer_figures() {
    for beats in [figure.least_beats(), figure.least_beats() + 7] {
      step = start.plan(Call { line: 1, beats: u32(beats), words: "a figure", figure })
      danced = start.after(step)
      look(Scene { before: start, step, danced, after: danced }, beats)
      for side in Side.all {
        facings = Facings.toward(side)
        look(
          Scene {
            before: Floor { ..start, facings },
            step,
            danced,
            after: Floor { ..danced, facings },
          },
          beats,
        )
      }
    }
  }
}

fn spot(place: Int, couples: u32) -> Point {
  motion.direction(pi * (F64(place) / F64(couples) - 0.5)) * radius(couples)
}

fn expect_standing(all: [Pose], floor: Floor) {
  couples = floor.circle.couples
  for index, dancer in dancers.everyone(couples) {
    (pose, place) = (all[index], floor.circle.place_of(dancer))
    faced = match floor.facings.of(dancer.role) {
      none => vec2(0.0, 0.0)
      :left => spot(place - 1, couples)
      :right => spot(place + 1, couples)
    }

    at_rest = motion.standing(spot(place, couples), 0)
    expect is_near(pose.position, at_rest.position)
    expect is_near(pose.left, at_rest.left) and is_near(pose.right, at_rest.right)
    expect is_near(motion.direction(pose.facing), (faced - pose.position).normalize_or_zero())
  }
}

test "every curve starts where the dancer stood, and ends where the check puts them" {
  couples: Couples = each(4, 5, 40)
  expect_standing(lined_up(Circle { couples }), Floor(Circle { couples }))
  for_each_scene(couples, (scene, beats) => {
    expect_standing(poses(scene, 0, F64(beats)), scene.before)
    expect_standing(poses(scene, F64(beats), F64(beats)), scene.after)
  })
}

test "nobody jumps, leaves the floor or walks through anybody" {
  set_time_limit(120s)
  couples: Couples = each(4, 5, 40)
  for_each_scene(couples, (scene, beats) => {
    var last = poses(scene, 0, F64(beats))
    for moment in 1..=8 * beats {
      now = poses(scene, F64(moment) / 8, F64(beats))
      for index, pose in now {
        expect 8 * (pose.position - last[index].position).length() < top_speed
        expect (pose.position.length() - radius(couples)).abs() <= half_band - body_width / 2
        expect now[..index].all(other => (other.position - pose.position).length() >= body_width)
      }

      last = now
    }
  })
}

fn are_all_touching(scene: Scene, leg: Int, all: [Pose]) -> Bool {
  before = scene.before.circle
  dancers.everyone(before.couples).all(dancer => Side.all.all(side => {
    other = scene.step.held_by(before, leg, Hand { dancer, side }) else return true
    is_near(
      hand_in_room(all[dancer.index()], side),
      hand_in_room(all[other.dancer.index()], other.side),
    )
  }))
}

test "joined hands touch for all but a figure's first and last beats, or as a weave passes" {
  set_time_limit(120s)
  for_each_scene(each(4, 40), (scene, beats) => {
    frames = List.filled_by(4 * beats + 1, frame => poses(scene, F64(frame) / 4, F64(beats)))
    if scene.step is :in_pairs(_, :weave(count)) {
      for leg in 0..count {
        expect frames.count(all => are_all_touching(scene, leg, all)) >= 2
      }
    } else {
      expect frames[4..frames.size - 4].all(all => are_all_touching(scene, 0, all))
    }
  })
}

// How far to the left of someone in `pose` the other is.
fn to_left(pose: Pose, other: Pose) -> F64 {
  motion.direction(pose.facing).cross(other.position - pose.position)
}

test "a grand right and left weaves, passing by the right shoulder and then the left" {
  card = samples.mixer("12 {each("partners", "neighbors")} grand right and left 4")
  scene = mixers.walk(card, each(4, 40)).scenes[0]
  dancer = each(samples.lark(1), samples.robin(3))
  frames = List.filled_by(97, frame => poses(scene, F64(frame) / 8, 12))
  for leg, other in scene.step.met_by(scene.before.circle, dancer) {
    (a, b) = (dancer.index(), other.index())
    closest = frames.min_by(
      all => (all[a].position.normalize_or_zero() - all[b].position.normalize_or_zero()).length()
    ) else panic("there are frames")
    expect to_left(closest[a], closest[b]) * (if leg % 2 == 0 { -1.0 } else { 1.0 }) > 0.5
  }
}

test "a promenade goes counterclockwise, side by side with the robin outside" {
  (who, mate) = each(("partners", samples.robin(1)), ("neighbors", samples.robin(4)))
  all = poses(mixers.walk(samples.mixer("8 {who} promenade"), 4).scenes[0], F64(each(1..8)), 8)
  (lark, robin) = (all[0], all[mate.index()])
  expect robin.position.length() - lark.position.length() > 0.5 and to_left(lark, robin) < -0.5
  expect to_left(robin, lark) > 0.5 and lark.position.cross(motion.direction(lark.facing)) > 0
}
