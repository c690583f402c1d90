// Draws the room from above, with the dancers moving in it. Lengths are in hundredths of a square,
// and y points down, as SVG has it.
import ./dancers { Dancer }
import ./lettering { ink }
import ./motion { Point, Pose }
import ./outcomes { Outcome }
import ./timeline { Span, Timeline }
import ./mixer/mixer_stage
import ./sicilian/stage

// The viewer draws straight lines between frames. At this rate a swing still looks round.
const frames_per_beat = 4

// The round band of floor that's danced on.
pub data Band { radius: F64, half_width: F64 }

pub fn band(outcome: Outcome) -> Band {
  match outcome.walk {
    :sicilian(_) => Band { radius: stage.radius(outcome.couples), half_width: stage.half_band }
    :mixer(_) => Band {
      radius: mixer_stage.radius(outcome.couples),
      half_width: mixer_stage.half_band,
    }
  }
}

fn hundredths(length: F64) -> Int {
  (length * 100).round().to_int() else panic("a length is finite")
}

fn coordinates(point: Point) -> Text { "{hundredths(point.x)} {hundredths(-point.y)}" }

// The ones wear warm colors and the twos cool ones, and couples who follow each other differ.
pub fn color(dancer: Dancer) -> Str {
  warm = ["#d1342f", "#e8820c", "#b83b7e", "#9c5a1e", "#e85d6f"]
  cool = ["#1f6fc4", "#12917e", "#6a51c9", "#4c8f2b", "#1497bf"]
  (if dancer.is_one() { warm } else { cool })[dancer.couple / 2 % 5]
}

// One dancer's frames so far, as lists of animation values.
type Reel { positions: Text = "", turns: Text = "", arms: Text = "", facing: F64 = 0 }

fn arm_points(pose: Pose) -> Text {
  shoulder = hundredths(motion.half_shoulders) - 3
  "{coordinates(pose.left)} 0 {-shoulder} 0 {shoulder} {coordinates(pose.right)}"
}

fn degrees(facing: F64) -> Text { "{(-facing).to_degrees().round() + 0}" }

fn Reel.add(edit self, pose: Pose) {
  // The angle keeps counting past a full turn, or the viewer would spin the dancer back.
  @facing += motion.shortest(pose.facing - @facing)
  separator = if @positions.is_empty() { "" } else { ";" }
  @positions.add("{separator}{coordinates(pose.position)}")
  @turns.add("{separator}{degrees(@facing)}")
  @arms.add("{separator}{arm_points(pose)}")
}

fn lined_up(outcome: Outcome) -> List<Pose> {
  match outcome.walk {
    :sicilian(walk) => stage.lined_up(walk.start)
    :mixer(walk) => mixer_stage.lined_up(walk.start())
  }
}

fn poses_in(outcome: Outcome, scene: Size, beat: F64, beats: F64) -> List<Pose> {
  cue = outcome.scenes[scene]
  match outcome.walk {
    :sicilian(walk) => stage.poses(walk.scenes[scene], beat, beats)
    :mixer(walk) => mixer_stage.poses(walk.scene(cue.time, cue.call), beat, beats)
  }
}

// There's a frame at each end of the loop.
fn film(outcome: Outcome, times: Timeline) -> List<Reel> {
  var reels = List.filled(2 * Int(outcome.couples), Reel {})
  var poses = lined_up(outcome)
  for _ in 0..=timeline.lead_in * frames_per_beat { add_frame(edit reels, poses) }
  for index, beats in times.drawn_beats {
    for frame in 1..=beats * frames_per_beat {
      poses = poses_in(outcome, index, F64(frame) / frames_per_beat, F64(beats))
      add_frame(edit reels, poses)
    }
  }

  for _ in 0..times.ending().beats() * frames_per_beat { add_frame(edit reels, poses) }
  reels
}

fn add_frame(edit reels: List<Reel>, poses: [Pose]) {
  for index, pose in poses { reels[index].add(pose) }
}

// The attributes that say when the film's frames are shown. A viewer spaces them evenly unless it's
// given their times, which only a rushed scene needs.
fn frame_timing(times: Timeline) -> Text {
  in_a_loop = "dur=\"{times.duration()}\" repeatCount=\"indefinite\""
  if times.drawn_beats == times.scenes.map(span => span.beats()) { return in_a_loop }

  var keys = "0" + frame_times(times, timeline.opening, timeline.lead_in)
  for index, span in times.scenes { keys.add(frame_times(times, span, times.drawn_beats[index])) }
  keys.add(frame_times(times, times.ending(), times.ending().beats()))
  "{in_a_loop} keyTimes=\"{keys}\""
}

// The times of the frames after a span's start, each with a semicolon before it.
fn frame_times(times: Timeline, span: Span, drawn_beats: Int) -> Text {
  frames = drawn_beats * frames_per_beat
  var keys = ""
  for frame in 1..=frames {
    beat = F64(span.start) + F64(span.beats() * frame) / F64(frames)
    keys.add(";{times.key_time(beat)}")
  }

  keys
}

// A lark has square shoulders and a pale head, and a robin has a round skirt and a dark one.
pub fn torso(dancer: Dancer) -> Text {
  fill = color(dancer)
  body = match dancer.role {
    :lark => """
      <rect x="-10" y="-18" width="20" height="36" rx="7" fill="{fill}"/>
      """
    :robin => """
      <circle r="18" fill="{fill}" fill-opacity=".45"/><ellipse rx="9" ry="17" fill="{fill}"/>
      """
  }

  "{body}<path d=\"M8-6L19 0L8 6z\" fill=\"{ink}\"/>"
}

pub fn head(dancer: Dancer) -> Text {
  pale = "#fffaf0"
  (fill, number_color) = if dancer.role is :lark { (pale, ink) } else { (ink, pale) }
  """
    <circle r="10.5" fill="{fill}"/><text y="4.5" font-size="13" font-weight="bold" text-anchor="middle" fill="{number_color}">{Int(dancer.couple) + 1}</text>
    """
}

// The attributes hold the first pose, for a viewer that can't animate.
fn figurine(dancer: Dancer, first: Pose, reel: Reel, timing: Str) -> Text {
  """
    <g transform="translate({coordinates(first.position)})"><title>{dancer.name()}</title>
    <animateTransform attributeName="transform" type="translate" {timing} values="{reel.positions}"/>
    <g transform="rotate({degrees(first.facing)})">
    <animateTransform attributeName="transform" type="rotate" {timing} values="{reel.turns}"/>
    <polyline class="arms" stroke="{color(dancer)}" points="{arm_points(first)}">
    <animate attributeName="points" {timing} values="{reel.arms}"/>
    </polyline>{torso(dancer)}</g>{head(dancer)}</g>

    """
}

// The paths that couple 1 takes in one scene.
fn trails(outcome: Outcome, index: Size, beats: Int) -> Text {
  var lark = "", robin = ""
  for frame in 0..=beats * 2 * frames_per_beat {
    poses = poses_in(outcome, index, F64(frame) / (2 * frames_per_beat), F64(beats))
    lark.add("{coordinates(poses[0].position)} ")
    robin.add("{coordinates(poses[1].position)} ")
  }

  """
    <polyline class="trail" points="{lark}"/><polyline class="trail" stroke-dasharray="1 7" points="{robin}"/>
    """
}

// The room is centered on the origin.
pub fn draw(outcome: Outcome, times: Timeline) -> Text {
  floor = band(outcome)
  (radius, width) = (hundredths(floor.radius), hundredths(2 * floor.half_width))
  (first, reels) = (lined_up(outcome), film(outcome, times))
  timing = frame_timing(times)
  var parts = List<Text>()
  for index, span in times.scenes {
    parts.push(times.show([span], trails(outcome, index, times.drawn_beats[index])))
  }

  for index, dancer in dancers.everyone(outcome.couples) {
    parts.push(figurine(dancer, first[index], reels[index], timing))
  }

  """
    <defs><marker id="hand" overflow="visible" markerUnits="userSpaceOnUse"><circle r="4" fill="{ink}"/></marker></defs>
    <circle r="{radius}" fill="none" stroke="#e2c79b" stroke-width="{width + 6}"/>
    <circle r="{radius}" fill="none" stroke="#f2e0bf" stroke-width="{width}"/>
    {parts.join("")}
    """
}
