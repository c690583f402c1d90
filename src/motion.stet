// The curves that four dancers follow during one step. The square is one unit wide and centered on
// the origin, with x running along the ring. Angles are in radians, counterclockwise.
import math { pi, tau }
import vectors { Vec2, vec2 }
import ./dancers { Side }
import ./figures { Axis }
import ./hands { Grip, Hand }
import ./square { Corner, Heading, Pairs }
import ./steps { Orbit, Step }
import ./turns { Turn }

pub type Point = Vec2<F64>

// The hands are relative to the dancer, with x straight ahead and y to their left.
pub data Pose { position: Point, facing: F64, left: Point, right: Point }

pub const half_shoulders = 0.16
const reach = 0.44

// How close to the point between them two dancers come as they pass.
const passing_radius = 0.23

pub fn direction(angle: F64) -> Point { vec2(angle.cos(), angle.sin()) }

pub fn angle_of(heading: Heading) -> F64 { F64(heading) * pi / 4 }

// The same angle, between minus a half turn and a half turn.
pub fn shortest(angle: F64) -> F64 { (angle + pi).floor_mod(tau) - pi }

pub fn mix(from: F64, to: F64, part: F64) -> F64 { from + (to - from) * part }

// Rises gently from 0 to 1, and stays there.
pub fn smooth(part: F64) -> F64 {
  x = part.clamp(0, 1)
  x * x * (3 - 2 * x)
}

pub fn corner_position(corner: Corner) -> Point { direction(corner_angle(corner)) * 0.5.sqrt() }

fn corner_angle(corner: Corner) -> F64 { (F64(corner) + 0.5) * pi / 2 }

fn sign_of(side: Side) -> F64 {
  if side is :left { 1 } else { -1 }
}

fn resting_hand(side: Side) -> Point { vec2(0.06, sign_of(side) * (half_shoulders + 0.03)) }

pub fn standing(position: Point, facing: F64) -> Pose {
  Pose { position, facing, left: resting_hand(:left), right: resting_hand(:right) }
}

// A moment in a step. Each of these is between 0 and 1.
pub data Phase {
  travel: F64,  // How much of the path is behind the dancers.
  begun: F64,   // How far they've settled into the step.
  ending: F64,  // How far they've opened out of it.
}

// Dancers take about a beat to get going and another to stop, and go steadily in between.
pub fn Phase.at(beat: F64, beats: F64) -> Phase {
  ramp = min(1.0, beats * 0.4)
  left = beats - beat
  distance = if beat < ramp {
    beat * beat / (2 * ramp)
  } else if left < ramp {
    beats - ramp - left * left / (2 * ramp)
  } else {
    beat - ramp / 2
  }

  Phase {
    travel: distance / (beats - ramp),
    begun: smooth(beat / ramp),
    ending: 1 - smooth(left / ramp),
  }
}

pub fn Phase.closeness(self) -> F64 { @begun * (1 - @ending) }

// Where the path itself puts a dancer, before they've turned into it or out of it.
pub data Track { position: Point, facing: F64 }

fn rocking(corner: Corner, facing: F64, grip: Grip, phase: Phase) -> Track {
  home = corner_position(corner)
  depth = if grip is :ring { 0.22 } else { -home.dot(direction(facing)) - 0.25 }
  Track { position: home + direction(facing) * (depth * (pi * phase.travel).sin()), facing }
}

fn orbiting(corner: Corner, orbit: Orbit, places: F64, phase: Phase) -> Track {
  angle = corner_angle(corner) + phase.travel * places * pi / 2
  (radius, facing) = match orbit {
    :circle => (0.58, angle + pi)
    :star => (0.46, angle + places.sign() * pi / 2)
    :spin => (0.62, angle + pi - tau * phase.travel)
  }

  Track { position: direction(angle) * mix(0.5.sqrt(), radius, phase.closeness()), facing }
}

// Mates follow an ellipse round the point between them. It's narrow enough to clear the other two
// dancers, and it closes to a circle in the turns where they hold on. `start` is how the dancer
// stands to begin the turn, and `outward` is the angle from their mate to them.
pub fn turning(
  start: Track,
  mate: Point,
  outward: F64,
  turn: Turn,
  halves: F64,
  phase: Phase,
) -> Track {
  middle = start.position.mix(mate, 0.5)
  (spoke, opening) = (start.position - middle, start.facing)
  swept = phase.travel * halves * pi
  (width, closeness, facing) = match turn {
    :allemande => (0.27, phase.closeness(), outward + swept + halves.sign() * pi / 2)
    :swing => (0.2, phase.closeness(), outward + swept + pi + 0.3)
    :swap => (passing_radius, 0.0, outward + swept + pi)
    :pass => (passing_radius, 0.0, opening)
    :wheel => (passing_radius, phase.closeness(), opening + swept)
    :twirl => (passing_radius, 0.0, opening + shortest(outward - opening).sign() * swept)
  }

  length = mix(spoke.length(), width, closeness)
  offset = vec2(length * swept.cos(), width * swept.sin()).rotate(direction(outward))
  Track { position: middle + offset, facing }
}

// Those who cross swerve past the center to meet by the right, and the others give them room.
fn pulling_by(corner: Corner, is_crossing: Bool, opening: F64, phase: Phase) -> Track {
  (from, to) = (corner_position(corner), corner_position(square.further(corner, 1)))
  bow = (pi * phase.travel).sin() * if is_crossing { 0.5 + passing_radius } else { -0.2 }
  Track {
    position: from.mix(to, phase.travel) + (to - from).perpendicular() * bow,
    facing: if is_crossing { opening } else { opening + pi * phase.travel },
  }
}

// All four follow one curve with three loops, a quarter of its length apart. At its starting size,
// it goes through the four corners.
fn weaving(corner: Corner, axis: Axis, halves: F64, phase: Phase) -> Track {
  tilt = if axis is :along { 0.0 } else { pi / 2 }
  angle = corner_angle(corner) - tilt + phase.travel * halves * pi
  length = mix(0.5.sqrt(), 1.0, phase.closeness())
  width = mix(0.5.sqrt(), 0.3, phase.closeness())
  Track {
    position: vec2(length * angle.cos(), width * (3 * angle).sin()).rotate(direction(tilt)),
    facing: tilt + (0.7 * (3 * angle).cos()).atan2(-angle.sin()),
  }
}

fn track(step: Step, corner: Corner, before: Heading, phase: Phase) -> Track {
  opening = angle_of(step.opening[corner] else before)
  still = Track { position: corner_position(corner), facing: opening }
  match step.path {
    :about_face => Track { ..still, facing: opening - pi * phase.travel }
    :rock => rocking(corner, opening, step.grip, phase)
    :orbit(orbit, places) => orbiting(corner, orbit, F64(places), phase)
    :in_pairs(pairs, moves) => {
      mate = pairs.mate(corner) else return still
      :turn(turn, halves) = moves[corner] else return rocking(corner, opening, step.grip, phase)
      outward = angle_of(square.toward(mate, corner))
      turning(still, corner_position(mate), outward, turn, F64(halves), phase)
    }
    :pull_by(pairs) => pulling_by(corner, pairs.mate(corner) is not none, opening, phase)
    :hey(axis, halves) => weaving(corner, axis, F64(halves), phase)
  }
}

// The track, with the turns from the last step's facing and into the next one's.
pub fn with_turns(before: F64, after: F64, phase: Phase, track_at: fn(Phase) -> Track) -> Track {
  first = track_at(Phase { travel: 0, begun: 0, ending: 0 })
  last = track_at(Phase { travel: 1, begun: 1, ending: 1 })
  turn_in = shortest(before - first.facing) * (1 - phase.begun)
  turn_out = shortest(after - last.facing) * phase.ending
  now = track_at(phase)
  Track { ..now, facing: now.facing + turn_in + turn_out }
}

fn body(step: Step, corner: Corner, before: [Heading; 4], phase: Phase) -> Track {
  after = step.facings_after(before)[step.path.shuffle().to[corner]]
  with_turns(angle_of(before[corner]), angle_of(after), phase, moment => {
    track(step, corner, before[corner], moment)
  })
}

fn shoulder(side: Side) -> Point { vec2(0.0, sign_of(side) * half_shoulders) }

fn Track.shoulder_position(self, side: Side) -> Point {
  @position + shoulder(side).rotate(direction(@facing))
}

// Held hands meet halfway between the shoulders, or reach toward each other until they can.
pub fn Track.holding(self, side: Side, other: Track, others_side: Side, closeness: F64) -> Point {
  gap = other.shoulder_position(others_side) - @shoulder_position(side)
  arm = gap.normalize_or_zero() * min(gap.length() / 2, reach)
  held = shoulder(side) + arm.rotate(direction(-@facing))
  resting_hand(side).mix(held, closeness)
}

fn hand_position(bodies: [Track; 4], grip: Grip, hand: Hand, phase: Phase) -> Point {
  other = grip.held_by(hand) else return resting_hand(hand.side)
  bodies[hand.corner].holding(hand.side, bodies[other.corner], other.side, phase.closeness())
}

// The dancers' poses `beat` beats into a step that lasts for `beats`. `before` and the result go by
// the corners where they began it.
pub fn poses(step: Step, before: [Heading; 4], beat: F64, beats: F64) -> [Pose; 4] {
  phase = Phase.at(beat, beats)
  bodies = square.by_corner(corner => body(step, corner, before, phase))
  square.by_corner(corner => {
    Pose {
      position: bodies[corner].position,
      facing: bodies[corner].facing,
      left: hand_position(bodies, step.grip, Hand { corner, side: :left }, phase),
      right: hand_position(bodies, step.grip, Hand { corner, side: :right }, phase),
    }
  })
}
