// How a dancer moves in either formation: starting and stopping, turning with a mate, and joining
// hands. One place is one unit from the next, and angles are in radians, counterclockwise.
import math { pi, tau }
import vectors { Vec2, vec2 }
import ./dancers { Side }
import ./turns { Turn }

pub type Point = Vec2<F64>

// The hands are relative to the dancer, with x straight ahead and y to their left.
pub data Pose { position: Point, facing: F64, left: Point, right: Point }

pub const half_shoulders = 0.16
const reach = 0.44

// How close to the point between them two dancers come as they pass.
pub const passing_radius = 0.23

pub fn direction(angle: F64) -> Point { vec2(angle.cos(), angle.sin()) }

// The same angle, between minus a half turn and a half turn.
pub fn shortest(angle: F64) -> F64 { (angle + pi).floor_mod(tau) - pi }

pub fn mix(from: F64, to: F64, part: F64) -> F64 { from + (to - from) * part }

// Rises gently from 0 to 1, and stays there.
pub fn smooth(part: F64) -> F64 {
  x = part.clamp(0, 1)
  x * x * (3 - 2 * x)
}

fn sign_of(side: Side) -> F64 {
  if side is :left { 1 } else { -1 }
}

pub fn resting_hand(side: Side) -> Point { vec2(0.06, sign_of(side) * (half_shoulders + 0.03)) }

pub fn standing(position: Point, facing: F64) -> Pose {
  Pose { position, facing, left: resting_hand(:left), right: resting_hand(:right) }
}

// A moment in a step. Each of these is between 0 and 1.
pub data Phase {
  travel: F64,  // How much of the path is behind the dancers.
  begun: F64,   // How far they've settled into the step.
  ending: F64,  // How far they've opened out of it.
}

// Dancers take about a beat to get going and another to stop, and go steadily in between.
pub fn Phase.at(beat: F64, beats: F64) -> Phase {
  ramp = min(1.0, beats * 0.4)
  left = beats - beat
  distance = if beat < ramp {
    beat * beat / (2 * ramp)
  } else if left < ramp {
    beats - ramp - left * left / (2 * ramp)
  } else {
    beat - ramp / 2
  }

  Phase {
    travel: distance / (beats - ramp),
    begun: smooth(beat / ramp),
    ending: 1 - smooth(left / ramp),
  }
}

pub fn Phase.closeness(self) -> F64 { @begun * (1 - @ending) }

// Where the path itself puts a dancer, before they've turned into it or out of it.
pub data Track { position: Point, facing: F64 }

// Mates follow an ellipse round the point between them. It's narrow enough to clear the other two
// dancers, and it closes to a circle in the turns where they hold on. `start` is how the dancer
// stands to begin the turn, and `outward` is the angle from their mate to them.
pub fn turning(
  start: Track,
  mate: Point,
  outward: F64,
  turn: Turn,
  halves: F64,
  phase: Phase,
) -> Track {
  middle = start.position.mix(mate, 0.5)
  (spoke, opening) = (start.position - middle, start.facing)
  swept = phase.travel * halves * pi
  (width, closeness, facing) = match turn {
    :allemande => (0.27, phase.closeness(), outward + swept + halves.sign() * pi / 2)
    :swing => (0.2, phase.closeness(), outward + swept + pi + 0.3)
    :swap => (passing_radius, 0.0, outward + swept + pi)
    :pass => (passing_radius, 0.0, opening)
    :wheel => (passing_radius, phase.closeness(), opening + swept)
    :twirl => (passing_radius, 0.0, opening + shortest(outward - opening).sign() * swept)
  }

  length = mix(spoke.length(), width, closeness)
  offset = vec2(length * swept.cos(), width * swept.sin()).rotate(direction(outward))
  Track { position: middle + offset, facing }
}

// The track, with the turns from the last step's facing and into the next one's.
pub fn with_turns(before: F64, after: F64, phase: Phase, track_at: fn(Phase) -> Track) -> Track {
  first = track_at(Phase { travel: 0, begun: 0, ending: 0 })
  last = track_at(Phase { travel: 1, begun: 1, ending: 1 })
  turn_in = shortest(before - first.facing) * (1 - phase.begun)
  turn_out = shortest(after - last.facing) * phase.ending
  now = track_at(phase)
  Track { ..now, facing: now.facing + turn_in + turn_out }
}

pub fn shoulder(side: Side) -> Point { vec2(0.0, sign_of(side) * half_shoulders) }

fn Track.shoulder_position(self, side: Side) -> Point {
  @position + shoulder(side).rotate(direction(@facing))
}

// Held hands meet halfway between the shoulders, or reach toward each other until they can.
pub fn Track.holding(self, side: Side, other: Track, others_side: Side, closeness: F64) -> Point {
  gap = other.shoulder_position(others_side) - @shoulder_position(side)
  arm = gap.normalize_or_zero() * min(gap.length() / 2, reach)
  held = shoulder(side) + arm.rotate(direction(-@facing))
  resting_hand(side).mix(held, closeness)
}
