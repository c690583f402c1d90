// The curves that four dancers follow during one step. The square is one unit of motion.stet wide
// and centered on the origin, with x running along the ring.
import math { pi, tau }
import vectors { vec2 }
import ../figures { Axis }
import ../motion { Phase, Point, Pose, Track, direction, mix, passing_radius }
import ./hands { Grip, Hand }
import ./square { Corner, Heading }
import ./steps { Orbit, Step }

pub fn angle_of(heading: Heading) -> F64 { F64(heading) * pi / 4 }

pub fn corner_position(corner: Corner) -> Point { direction(corner_angle(corner)) * 0.5.sqrt() }

fn corner_angle(corner: Corner) -> F64 { (F64(corner) + 0.5) * pi / 2 }

fn rocking(corner: Corner, facing: F64, grip: Grip, phase: Phase) -> Track {
  home = corner_position(corner)
  depth = if grip is :ring { 0.22 } else { -home.dot(direction(facing)) - 0.25 }
  Track { position: home + direction(facing) * (depth * (pi * phase.travel).sin()), facing }
}

fn orbiting(corner: Corner, orbit: Orbit, places: F64, phase: Phase) -> Track {
  angle = corner_angle(corner) + phase.travel * places * pi / 2
  (radius, facing) = match orbit {
    :circle => (0.58, angle + pi)
    :star => (0.46, angle + places.sign() * pi / 2)
    :spin => (0.62, angle + pi - tau * phase.travel)
  }

  Track { position: direction(angle) * mix(0.5.sqrt(), radius, phase.closeness()), facing }
}

// Those who cross swerve past the center to meet by the right, and the others give them room.
fn pulling_by(corner: Corner, is_crossing: Bool, opening: F64, phase: Phase) -> Track {
  (from, to) = (corner_position(corner), corner_position(square.further(corner, 1)))
  bow = (pi * phase.travel).sin() * if is_crossing { 0.5 + passing_radius } else { -0.2 }
  Track {
    position: from.mix(to, phase.travel) + (to - from).perpendicular() * bow,
    facing: if is_crossing { opening } else { opening + pi * phase.travel },
  }
}

// All four follow one curve with three loops, a quarter of its length apart. At its starting size,
// it goes through the four corners.
fn weaving(corner: Corner, axis: Axis, halves: F64, phase: Phase) -> Track {
  tilt = if axis is :along { 0.0 } else { pi / 2 }
  angle = corner_angle(corner) - tilt + phase.travel * halves * pi
  length = mix(0.5.sqrt(), 1.0, phase.closeness())
  width = mix(0.5.sqrt(), 0.3, phase.closeness())
  Track {
    position: vec2(length * angle.cos(), width * (3 * angle).sin()).rotate(direction(tilt)),
    facing: tilt + (0.7 * (3 * angle).cos()).atan2(-angle.sin()),
  }
}

fn track(step: Step, corner: Corner, before: Heading, phase: Phase) -> Track {
  opening = angle_of(step.opening[corner] else before)
  still = Track { position: corner_position(corner), facing: opening }
  match step.path {
    :about_face => Track { ..still, facing: opening - pi * phase.travel }
    :rock => rocking(corner, opening, step.grip, phase)
    :orbit(orbit, places) => orbiting(corner, orbit, F64(places), phase)
    :in_pairs(pairs, moves) => {
      mate = pairs.mate(corner) else return still
      :turn(turn, halves) = moves[corner] else return rocking(corner, opening, step.grip, phase)
      outward = angle_of(square.toward(mate, corner))
      motion.turning(still, corner_position(mate), outward, turn, F64(halves), phase)
    }
    :pull_by(pairs) => pulling_by(corner, pairs.mate(corner) is not none, opening, phase)
    :hey(axis, halves) => weaving(corner, axis, F64(halves), phase)
  }
}

fn body(step: Step, corner: Corner, before: [Heading; 4], phase: Phase) -> Track {
  after = step.facings_after(before)[step.path.shuffle().to[corner]]
  motion.with_turns(angle_of(before[corner]), angle_of(after), phase, moment => {
    track(step, corner, before[corner], moment)
  })
}

fn hand_position(bodies: [Track; 4], grip: Grip, hand: Hand, phase: Phase) -> Point {
  other = grip.held_by(hand) else return motion.resting_hand(hand.side)
  bodies[hand.corner].holding(hand.side, bodies[other.corner], other.side, phase.closeness())
}

// The dancers' poses `beat` beats into a step that lasts for `beats`. `before` and the result go by
// the corners where they began it.
pub fn poses(step: Step, before: [Heading; 4], beat: F64, beats: F64) -> [Pose; 4] {
  phase = Phase.at(beat, beats)
  bodies = square.by_corner(corner => body(step, corner, before, phase))
  square.by_corner(corner => {
    Pose {
      position: bodies[corner].position,
      facing: bodies[corner].facing,
      left: hand_position(bodies, step.grip, Hand { corner, side: :left }, phase),
      right: hand_position(bodies, step.grip, Hand { corner, side: :right }, phase),
    }
  })
}
