// Sets the squares round the room, and says where everyone is at any moment of a scene. The room is
// centered on the origin, in the units of motion.stet.
import math { tau }
import vectors { vec2 }
import ../dancers { Dancer }
import ../motion { Pose }
import ./curves
import ./floor { Performance }
import ./ring { Ring }
import ./walks { Scene }

// The room that each couple has along the ring. It leaves space between squares for a hey's loops.
const station_spacing = 1.5

// How far any dancer gets from the line through the squares' centers.
pub const half_band = 1.2

pub fn radius(couples: u32) -> F64 { 0.5 + F64(couples) * station_spacing / tau }

// Moves a pose into the room from a square whose center is `stations` round the ring.
fn in_room(pose: Pose, stations: F64, couples: u32) -> Pose {
  angle = tau * stations / F64(couples)
  position = (pose.position - vec2(0.0, radius(couples))).rotate(motion.direction(angle))
  Pose { ..pose, position, facing: pose.facing + angle }
}

// For each station, how many stations further on its square's center is. That's 0 if it's waiting.
fn leans(ring: Ring, squares: [Size]) -> List<F64> {
  var by_station = List.filled(ring.couples, 0.0)
  for station in squares {
    by_station[station] = 0.5
    by_station[ring.next_station(station)] = -0.5
  }

  by_station
}

fn standing_at(ring: Ring, place: Size, lean: F64, facing: F64) -> Pose {
  position = vec2(-lean, if place % 2 == 0 { 0.5 } else { -0.5 })
  in_room(motion.standing(position, facing), F64(place / 2) + lean, ring.couples)
}

fn travel_angle(dancer: Dancer) -> F64 { curves.angle_of(floor.travel_heading(dancer)) }

fn blank_poses(ring: Ring) -> List<Pose> {
  List.filled(ring.places.size, motion.standing(vec2(0.0, 0.0), 0))
}

// Everyone is facing their neighbor. Like the other lists of poses, this goes by dancers' indexes.
pub fn lined_up(ring: Ring) -> List<Pose> {
  lean = leans(ring, ring.squares())
  var poses = blank_poses(ring)
  for place, dancer in ring.places {
    poses[dancer.index()] = standing_at(ring, place, lean[place / 2], travel_angle(dancer))
  }

  poses
}

// The figure is over, and everyone walks on to the couple that they'll face. `part` is 0 to 1.
fn regrouping(scene: Scene, part: F64) -> List<Pose> {
  ring = scene.after
  var facings = dancers.everyone(ring.couples).map(dancer => travel_angle(dancer))
  for performance in scene.performances {
    var four = performance.four
    for step in performance.steps { four = four.after(step) }
    for corner, dancer in four.dancers {
      facings[dancer.index()] = curves.angle_of(four.facings[corner])
    }
  }

  (from, to) =
    (leans(ring, scene.performances.map(each => each.station)), leans(ring, ring.squares()))
  var poses = blank_poses(ring)
  for place, dancer in ring.places {
    faced = facings[dancer.index()]
    facing = faced + motion.shortest(travel_angle(dancer) - faced) * part
    poses[dancer.index()] =
      standing_at(ring, place, motion.mix(from[place / 2], to[place / 2], part), facing)
  }

  poses
}

fn perform(performance: Performance, couples: u32, beat: F64, beats: F64, edit poses: List<Pose>) {
  step_beats = beats / F64(performance.steps.size)
  var four = performance.four, into_step = beat
  for index, step in performance.steps {
    if into_step <= step_beats or index + 1 == performance.steps.size {
      for corner, pose in curves.poses(step, four.facings, into_step, step_beats) {
        poses[four.dancers[corner].index()] = in_room(pose, F64(performance.station) + 0.5, couples)
      }

      return
    }

    into_step -= step_beats
    four = four.after(step)
  }
}

// Everyone's pose `beat` beats into a figure that lasts for `beats`.
fn dancing(scene: Scene, beat: F64, beats: F64) -> List<Pose> {
  // Only a waiting couple keeps these first poses.
  ring = scene.after
  var all = blank_poses(ring)
  for place, dancer in ring.places {
    all[dancer.index()] = standing_at(ring, place, 0, travel_angle(dancer))
  }

  for performance in scene.performances {
    perform(performance, ring.couples, beat, beats, edit all)
  }

  all
}

// Everyone's pose `beat` beats into a scene that lasts for `beats`.
pub fn poses(scene: Scene, beat: F64, beats: F64) -> List<Pose> {
  if not scene.regroups { return dancing(scene, beat, beats) }

  // Walking on to new neighbors takes the end of the figure's time. In less than a beat it would be
  // a leap, so in a short scene they set off before the figure is over.
  figure_beats = beats - min(1.5, beats / 3)
  set_off = min(figure_beats, beats - 1)
  if beat <= set_off { return dancing(scene, beat, figure_beats) }

  walking = regrouping(scene, motion.smooth((beat - set_off) / (beats - set_off)))
  if beat > figure_beats { return walking }

  var all = dancing(scene, beat, figure_beats)
  for index, start in regrouping(scene, 0) {
    all[index].position += walking[index].position - start.position
    all[index].facing += walking[index].facing - start.facing
  }

  all
}
