// How the tests of both formations measure the dancers' poses. Lengths are in the units of
// motion.stet, in which one place is one unit from the next.
import ./dancers { Side }
import ./motion { Point, Pose }

// A dancer is drawn this wide, across the shoulders or the skirt.
pub const body_width = 0.36

// In units a beat. The fastest thing is to cross a diagonal in two beats, which peaks at 1.85.
pub const top_speed = 1.86

pub fn is_near(a: Point, b: Point) -> Bool { (a - b).length() < 1e-6 }

// Where the hand is, relative to its dancer.
pub fn hand_of(pose: Pose, side: Side) -> Point {
  if side is :left { pose.left } else { pose.right }
}

pub fn hand_in_room(pose: Pose, side: Side) -> Point {
  pose.position + hand_of(pose, side).rotate(motion.direction(pose.facing))
}
