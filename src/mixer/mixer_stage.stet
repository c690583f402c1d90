// The curves that a mixer's dancers follow, and where everyone is at any moment of a scene. The
// room is centered on the origin, and each place is one unit of motion.stet from the next.
import math { pi }
import vectors { vec2 }
import ../dancers { Dancer, Role, Side }
import ../motion { Phase, Point, Pose, Track }
import ./circle { Circle }
import ./mixer_steps { Duet, Hand, Step }
import ./mixers { Scene }

// How far any dancer gets from the line through the places.
pub const half_band = 0.75

// How far toward the center a forward and back goes.
const rock_depth = 0.45

// How far from that line two dancers are when they're abreast, in a weave or a promenade.
const lane = 0.3

fn place_angle(couples: u32) -> F64 { pi / F64(couples) }

pub fn radius(couples: u32) -> F64 { 0.5 / (place_angle(couples) / 2).sin() }

fn carried(track: Track, places: F64, couples: u32) -> Track {
  angle = places * place_angle(couples)
  Track { position: track.position.rotate(motion.direction(angle)), facing: track.facing + angle }
}

// In place 0, facing the next place on one side, or else the center. Each role's curve is worked
// out from here, and then carried round to where each of its dancers starts.
fn home(facing: Side?, couples: u32) -> Track {
  slant = place_angle(couples) / 2
  Track {
    position: vec2(0.0, -radius(couples)),
    facing: match facing {
      none => pi / 2
      :right => slant
      :left => pi - slant
    },
  }
}

fn inward(distance: F64, couples: u32) -> Point { vec2(0.0, distance - radius(couples)) }

// Everyone swerves to their left to give a right hand, and to their right to give a left. `way` is
// 1 for those who go counterclockwise, and -1 for the others.
fn weaving(way: F64, count: F64, couples: u32, phase: Phase) -> Track {
  passed = phase.travel * count
  swerving = Track {
    position: inward(way * lane * (pi * passed).sin(), couples),
    facing: (way * 0.6 * (pi * passed).cos()).atan2(way),
  }

  carried(swerving, way * passed, couples)
}

// A pair wheels a quarter turn to put the robin outside, and at the end another to put them ahead.
fn promenading(role: Role, way: F64, places: F64, couples: u32, phase: Phase) -> Track {
  (abreast, last) = if role is :lark { (pi / 2, pi) } else { (-pi / 2, 0.0) }
  first = if way > 0 { 2 * abreast } else { 0.0 }
  angle = motion.mix(motion.mix(first, abreast, phase.begun), last, phase.ending)
  spoke = motion.direction(angle) * motion.mix(0.5, lane, phase.closeness())
  middle = vec2(0.0, -radius(couples) * (place_angle(couples) / 2).cos())
  carried(Track { position: middle + spoke, facing: 0 }, way / 2 + phase.travel * places, couples)
}

// A timeline only slows a rushed figure so far. If a turn is still too fast to draw, it goes round
// fewer times, to the same place.
fn drawn_halves(halves: Int, beats: F64) -> F64 {
  excess = max(0.0, F64(halves.abs()) - beats / 2)
  F64(halves) - F64(halves.sign()) * 2 * (excess / 2).ceil()
}

// This role starts with its mate on `side`.
fn pairing_up(duet: Duet, role: Role, side: Side, couples: u32, beats: F64, phase: Phase) -> Track {
  way = F64(circle.places_toward(side, 1))
  own = home(side, couples)
  mate = carried(own, way, couples).position
  match duet {
    :balance => {
      stride = 0.1 * phase.closeness() + 0.15 * (pi * phase.travel).sin()
      Track { ..own, position: own.position.mix(mate, stride) }
    }
    :turn(turn, halves) =>
      motion.turning(own, mate, own.facing + pi, turn, drawn_halves(halves, beats), phase)
    :promenade(places) => promenading(role, way, F64(places), couples, phase)
    :weave(count) => weaving(way, F64(count), couples, phase)
  }
}

fn track(scene: Scene, role: Role, beats: F64, phase: Phase) -> Track {
  couples = scene.before.circle.couples
  match scene.step {
    :rock(some(moving)) if moving != role => home(scene.before.facings.of(role), couples)
    :rock(_) => Track {
      position: inward(rock_depth * (pi * phase.travel).sin(), couples),
      facing: pi / 2,
    }
    :orbit(places) => carried(home(none, couples), phase.travel * F64(places), couples)
    :in_pairs(side, duet) =>
      pairing_up(duet, role, circle.side_for(role, side), couples, beats, phase)
  }
}

// The track, with the turns from the last scene's facing and into the next one's.
fn body(scene: Scene, role: Role, beats: F64, phase: Phase) -> Track {
  (before, after, dancer) = (scene.before, scene.after, Dancer { couple: 0, role })
  couples = before.circle.couples
  moved = after.circle.place_of(dancer) - before.circle.place_of(dancer)
  first = home(before.facings.of(role), couples)
  last = carried(home(after.facings.of(role), couples), F64(moved), couples)
  motion.with_turns(first.facing, last.facing, phase, moment => track(scene, role, beats, moment))
}

// How firmly hands are joined, from 0 to 1. A weave lets go between one leg and the next.
fn leg_and_grip(step: Step, phase: Phase) -> (Int, F64) {
  if step is not :in_pairs(_, :weave(_)) { return (0, phase.closeness()) }
  passed = phase.travel * F64(step.legs())
  leg = passed.floor().to_int_clamped(0, step.legs() - 1)
  part = passed - F64(leg)
  (leg, motion.smooth(4 * min(part, 1 - part)))
}

// Everyone faces the center. Like the other lists of poses, this goes by dancers' indexes.
pub fn lined_up(standing: Circle) -> List<Pose> {
  dancers.everyone(standing.couples).map(dancer => {
    own = carried(home(none, standing.couples), F64(standing.place_of(dancer)), standing.couples)
    motion.standing(own.position, own.facing)
  })
}

// Everyone's pose `beat` beats into a scene that lasts for `beats`.
pub fn poses(scene: Scene, beat: F64, beats: F64) -> List<Pose> {
  (before, phase) = (scene.before.circle, Phase.at(beat, beats))
  (leg, grip) = leg_and_grip(scene.step, phase)
  everyone = dancers.everyone(before.couples)
  by_role = Role.all.map(role => body(scene, role, beats, phase))
  bodies = everyone.map(dancer => {
    carried(by_role[Int(dancer.role)], F64(before.place_of(dancer)), before.couples)
  })

  everyone.map(dancer => {
    own = bodies[dancer.index()]
    var pose = motion.standing(own.position, own.facing)
    for side in Side.all {
      other = scene.step.held_by(before, leg, Hand { dancer, side }) else continue
      edit hand = if side is :left { pose.left } else { pose.right }
      hand = own.holding(side, bodies[other.dancer.index()], other.side, grip)
    }

    pose
  })
}
