import vectors { vec2 }
import ./dancers { Couples }
import ./figures { Figure }
import ./measures
import ./motion { Point }
import ./report
import ./samples { picture_of }
import ./sicilian/steps { Step }
import ./sicilian/walks

fn drawn(lines: Str, couples: Couples = 4) -> Text { picture_of(samples.card(lines), couples) }

// The values of each animation whose tag contains `marker`.
fn animations(svg: Str, marker: Str) -> List<List<Text>> {
  svg.lines().filter(line => line.contains(marker)).map(line => {
    values = line.cut_text("values=\"").1 else panic("an animation has values")
    values.cut('"').0.split(';').map(value => "{value}")
  })
}

test "everyone has a frame for each quarter beat, and the loop lasts as long as the music" {
  svg = drawn(samples.millrace, 5)
  beats = 2 + 2 * 64 + 6
  for marker in ["type=\"translate\"", "type=\"rotate\"", "attributeName=\"points\""] {
    expect animations(svg, marker).map(values => values.size) == List.filled(10, 4 * beats + 1)
  }

  expect svg.count("dur=\"68.000s\"") == svg.count("dur=")
}

// The beat at which each of an animation's frames is shown, in a loop of `length` beats.
fn frame_beats(animation: Str, length: F64) -> List<F64> {
  keys = animation.cut_text("keyTimes=\"").1 else panic("the frames have times")
  keys.cut('"').0.split(';').map(key => (key.to_float() else panic("a time")) * length)
}

test "a rushed figure has the frames that it would with enough beats, and keeps to the music" {
  marker = each("type=\"translate\"", "type=\"rotate\"", "attributeName=\"points\"")
  rushed = drawn("3 hey; 4 pass through")
  expect animations(rushed, marker) == animations(drawn("12 hey; 4 pass through"), marker)

  // Each part of the loop, as its beats and its frames.
  var expected: List<F64> = [0.0]
  for (beats, frames) in [(2.0, 8), (3.0, 48), (4.0, 16), (3.0, 48), (4.0, 16), (6.0, 24)] {
    for _ in 0..frames {
      expected.push(expected[expected.size - 1] + beats / F64(frames))
    }
  }

  for line in rushed.lines().filter(line => line.contains(marker)) {
    shown = frame_beats(line, 22)
    expect shown.size == expected.size
    expect every frame, beat in shown { (beat - expected[frame]).abs() < 1e-5 }
  }
}

test "a mistyped amount is played at most 32 times as fast" {
  frames =
    animations(drawn("1 circle left 4000000 places; 4 pass through"), "type=\"translate\"")[0]
  expect frames.size == 4 * (2 + 2 * (32 + 4) + 6) + 1
}

test "in the last frame of a pass through, a couple has gone counterclockwise" {
  lark = animations(drawn("4 pass through"), "type=\"translate\"")[0]
  expect [lark[0], lark[4 * 6], lark[lark.size - 1]] == ["32 103", "103 -32", "-32 -103"]
}

test "nobody spins the long way round between frames" {
  for angles in animations(drawn(samples.millrace), "type=\"rotate\"") {
    turns = angles.map(angle => angle.to_int() else panic("a whole number of degrees"))
    expect every frame in 1..turns.size { (turns[frame] - turns[frame - 1]).abs() < 120 }
  }
}

test "a title can't add markup" {
  expect not drawn("title: <script>&; 64 pass through").contains("<script")
}

test "each call is shown while it's danced" {
  // The loop is 2 + 2 * 16 + 6 = 40 beats, and the pass through starts at beats 14 and 30.
  svg = drawn("beats: 16; 12 circle left; 4 pass through")
  expect svg.lines().any(line => {
    line.contains("keyTimes=\"0;0.35;0.45;0.75;0.85\"") and line.contains(">pass through</text>")
  })
}

test "two figures at once have one row and one caption, which show for the call's beats" {
  svg = drawn("beats: 16; 12 ones swing while twos do-si-do; 4 pass through")
  expect svg.count(">ones swing while twos do-si-do</text>") == 2 and svg.count("do-si-do") == 2
  expect svg.lines().any(line => {
    line.contains("keyTimes=\"0;0.05;0.35;0.45;0.75\"") and line.contains(">ones swing while")
  })
}

test "the verdict is in the picture" {
  expect drawn(samples.millrace).contains("✓") and not drawn(samples.millrace).contains("✗")
  expect drawn(samples.first_draft).count("✗") == 3
  expect drawn("64 larks swing").contains("the next figure can")
}

test "the chart has a cell for each two who met, from when they first did" {
  svg = drawn("4 pass through", 6)
  expect svg.count(" meets ") == 2 * 12
  expect svg.contains("Lark 1 meets Robin 2 in time 1")
    and svg.contains("Robin 4 meets Lark 1 in time 2")
  expect not svg.contains("Lark 1 meets Robin 6")
}

// Where each dancer is in each saved frame.
fn saved_paths(svg: Str) -> List<List<Point>> {
  animations(svg, "type=\"translate\"").map(values => values.map(value => {
    [x, y] = value.words().filter_map(word => word.to_float()) else panic("two coordinates")
    vec2(x, y)
  }))
}

// How close the straight line between two points comes to the origin.
fn closest_approach(from: Point, to: Point) -> F64 {
  stride = to - from
  if stride.length() == 0 { return from.length() }
  from.mix(to, (-from.dot(stride) / stride.dot(stride)).clamp(0, 1)).length()
}

expect closest_approach(vec2(-4.0, 3.0), vec2(4.0, 3.0)) == 3
expect closest_approach(vec2(8.0, 3.0), vec2(4.0, 3.0)) == 5

// How close any two dancers come. A viewer moves each of them in a straight line between frames.
fn least_gap(svg: Str) -> F64 {
  paths = saved_paths(svg)
  var least = F64.infinity()
  for index, a in paths {
    for b in paths[..index] {
      for frame in 0..a.size - 1 {
        least = min(least, closest_approach(a[frame] - b[frame], a[frame + 1] - b[frame + 1]))
      }
    }
  }

  least
}

// Face to face, a lark's chest touches a robin's skirt at this distance.
const touching = 28.0

test "a couple who swing for one beat aren't drawn through each other" {
  expect least_gap(drawn("4 ones swap; 1 partners swing; 4 pass through")) >= touching
}

test "no swing is drawn with its dancers going through each other, however short it is" {
  before = each("balance the ring", "ones swap", "larks swap", "partners swap", "pass through")
  (who, beats) = (each("partners", "neighbors", "ones"), each(1..10))

  // A swing that ends the dance gives up some of its time to walking on.
  after = each("", "4 turn alone")
  svg = drawn("4 {before}; {beats} {who} swing; {after}")
  expect least_gap(svg) >= touching
}

test "a rushed swing that ends the dance is kept clear from every way to stand" {
  (who, beats) = (each("partners", "neighbors", "ones", "twos"), each(1, 2, 3))
  for lead_in in samples.lead_ins() {
    svg = drawn("{lead_in}; {beats} {who} swing")
    expect least_gap(svg) >= touching
  }
}

// The saved frames are in hundredths of a unit.
const saved_body_width = 100 * measures.body_width

// Only a swing brings two dancers closer than a body's width.
fn room_needed(figure: Figure) -> F64 {
  match figure {
    :swing(_) => touching
    :at_once(first, second) => min(room_needed(first), room_needed(second))
    else => saved_body_width
  }
}

// Draws each figure from all 24 ways to stand, with `spare` more beats than the fewest that it
// needs, and at least one. Ways to stand that lead to the same steps and the same new squares are
// drawn only once.
fn for_each_drawing(couples: Couples, spare: Int, after: Str, look: fn(Figure, Str)) {
  var seen = List<(Int, List<Step>, List<Size>?)>()
  for lead_in in samples.lead_ins() {
    position = samples.card(lead_in).calls.size
    for figure in samples.all_figures() + samples.figures_at_once() {
      beats = max(1, figure.least_beats() + spare)
      card = samples.card_with(lead_in, figure, beats, after)
      walk = walks.walk(card, couples, 1)
      scene = walk.scenes.get(position) else continue
      new_squares = if scene.regroups { some(scene.after.squares()) } else { none }
      kind = (beats, scene.performances[0].steps, new_squares)
      if seen.has(kind) { continue }
      seen.push(kind)
      outcome = Outcome.of_sicilian(walk)
      look(figure, room.draw(outcome, Timeline(card, outcome, 120)))
    }
  }

  expect seen.size > 100
}

test "given enough beats, no figure is drawn with its dancers overlapping between frames" {
  set_time_limit(120s)

  // A figure that ends the dance gives up some of its time to walking on.
  for_each_drawing(each(4, 5), each(0, 1, 4), each("", "4 turn alone"), (figure, svg) => {
    expect least_gap(svg) >= room_needed(figure)
  })
}

test "a rushed hey isn't drawn with its dancers going through each other" {
  expect least_gap(drawn(each("2 hey; 4 pass through", "4 hey"))) >= saved_body_width
}

test "the sample dances are drawn without overlapping between frames, in rings of any size" {
  svg = drawn(each(samples.first_night, samples.millrace), each(4, 5, 6, 7, 15))
  expect least_gap(svg) >= touching
}

// The furthest that anyone goes from one frame to the next.
fn longest_stride(svg: Str) -> F64 {
  var longest = 0.0
  for path in saved_paths(svg) {
    for frame in 1..path.size {
      longest = max(longest, (path[frame] - path[frame - 1]).length())
    }
  }

  longest
}

// A whole square in one frame. It's the same pace as the limit in stage.tests.
const leap = 100.0

test "given enough beats, nobody leaps from one frame to the next" {
  set_time_limit(120s)

  // The smallest ring has the longest way to walk on, round its outside.
  for_each_drawing(each(4, 5), each(0, 1), each("", "4 turn alone"), (_, svg) => {
    expect longest_stride(svg) < leap
  })
}

test "no rushed figure is drawn with its dancers overlapping or leaping" {
  set_time_limit(120s)

  // The last of these leaves every figure with one beat.
  for_each_drawing(
    each(4, 5),
    each(-1, -2, -4, -9, -99),
    each("", "4 turn alone"),
    (figure, svg) => {
      expect least_gap(svg) >= room_needed(figure)
      expect longest_stride(svg) < leap
    },
  )
}

test "a short last figure leaves time to walk on" {
  svg = drawn(each("2 pass through", "4 pass through; 1 turn alone"))
  expect longest_stride(svg) < leap
}

// The flags in the picture, each put back together from its lines.
fn flags_drawn(svg: Str) -> List<Text> {
  var flags = List<Text>()
  for line in svg.lines() {
    if not line.contains("font-size=\"13\" fill=\"{lettering.alarm}\"") { continue }
    words = (line.cut('>').1 else panic("a label has words")).trim_suffix("</text>")
    match words.strip_prefix("✗ ") {
      some(first) => flags.push(first)
      none => flags[flags.size - 1].add(" {words}")
    }
  }

  flags
}

test "the picture lists the same flags as the report" {
  (lines, count) = each(
    ("beats: 8; 8 neighbors allemande right 1 1/2", 1),
    ("beats: 14; 4 pass through; 8 robins allemande right; 2 neighbors allemande right", 3),
    ("beats: 8; 8 larks allemande left while robins do-si-do", 1),
    ("6 partners balance and swing; 4 partners balance; 3 partners swing", 4),
  )

  card = samples.card(lines)
  outcome = Outcome(card, 4, u32(each(1, 2, 3)))
  printed = report.report(card, outcome).lines().filter_map(line => line.strip_prefix("FLAGGED: "))
  expect printed.size == count
  expect flags_drawn(draw(card, outcome, 120)) == printed.map(flag => lettering.escaped(flag))
}

test "once through is drawn once, though a second time is danced for the verdict" {
  card = samples.card("beats: 8; 8 neighbors allemande right 1 1/2")
  svg = picture_of(card, times: 1)
  expect animations(svg, "type=\"translate\"")[0].size == 4 * (2 + 8 + 6) + 1
  expect svg.contains("1 time through")
    and svg.contains("time 1 of 1")
    and not svg.contains("time 2")
}

test "a mixer's picture has the calls, the flags and when first partners are back" {
  svg = drawn(samples.lucky_seven, 12)
  expect svg.contains(">First partners are back together after 2 times through.<")
  expect svg.contains(">grand right and left 6 to new partners<") and svg.contains("✓")
  expect not svg.contains("hands four")

  stopped = drawn(samples.lucky_seven, 6)
  expect flags_drawn(stopped) is [flag] and flag.ends_with("Lark 1 still has Robin 1 as a partner.")
  expect not stopped.contains("First partners") and stopped.contains("no progression")
}

test "a mixer's chart marks only the first partner as one" {
  svg = drawn("formation: mixer; 4 partners balance; 8 neighbors swing")
  expect svg.contains("fill=\"#2e2622\"><title>Lark 1 meets Robin 1 in time 1")
  expect svg.contains("fill=\"#c8502a\"><title>Lark 1 meets Robin 4 in time 1")
  expect svg.contains("fill=\"#c8502a\"><title>Lark 1 meets Robin 3 in time 2")
  expect svg.count(" meets ") == 8 * 3
}

test "a mixer is drawn as one circle, and ends with a new robin on each lark's right" {
  paths = saved_paths(drawn(samples.lucky_seven, 7))

  // Twice through takes each lark twelve robins on.
  (frame, passed) = each((0, 0), (paths[0].size - 1, 12))
  for index, path in paths {
    next = index + 1 + 2 * if index % 2 == 0 { passed } else { -passed }
    (here, right) = (path[frame], paths[next.floor_mod(14)][frame])
    expect (here.length() - 225).abs() < 1.5 and ((right - here).length() - 100).abs() < 1.5
    expect here.cross(right) < 0  // That's counterclockwise, since y points down.
  }
}

test "no figure in a mixer is drawn overlapping or leaping, with enough beats or too few" {
  set_time_limit(120s)
  (couples, spare) = (each(4, 5, 40), each(3, 0, -1, -99))
  for figure in samples.mixer_figures() {
    var card = samples.mixer("4 circle left; 4 forward and back")
    card.calls[0].figure = figure
    card.calls[0].beats = u32(max(1, figure.least_beats() + spare))
    svg = picture_of(card, u32(couples))
    expect least_gap(svg) >= room_needed(figure)
    expect longest_stride(svg) < leap / 2
  }
}

test "a mistyped amount in a mixer isn't drawn overlapping or leaping" {
  turn = each("allemande left 9 1/2", "allemande right 500 1/2", "do-si-do 1000001")
  svg = drawn("formation: mixer; 1 partners {turn}; 4 circle left")
  expect least_gap(svg) >= saved_body_width and longest_stride(svg) < leap / 2
}
