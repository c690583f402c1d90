// Draws the caption that follows the dancing: the current call, and under it the time through.
// Lengths are in pixels, and are measured down from the caption's anchor.
import ./cards { Card }
import ./lettering { Style, alarm, faint, label }
import ./outcomes { Outcome }
import ./timeline { Span, Timeline }

const full_size = 26.0
const readable_size = 14.0
const line_spacing = 1.15

// This centers one line of `full_size` on the anchor. Any more lines stack up from it, so that the
// count under them never has to move.
const call_baseline = 8.0
const count_baseline = call_baseline + full_size

// Below the ring, this keeps the count and its descenders off the room's bottom edge.
const depth = count_baseline + 10

// The inside of the ring is narrower above its middle, so stacked lines get this part of the width.
const stacked_width = 0.8

// These three have to agree with each other, and with the numbers above. Stacked up from
// `call_baseline` at `readable_size`, six full lines clear the floor inside a ring with this much
// width, and three clear it below any smaller ring. One more line could touch it.
const least_width_inside = 220.0
const lines_inside = 6
const lines_below = 3

// Where a caption goes: how far down the room its anchor is, the width of a single line, and the
// most lines at `readable_size`.
pub data Space { y: F64, width: F64, lines: Int }

// The caption goes in the middle of the ring if there's space, and otherwise below it.
pub fn Space.in_room(room_size: F64, width_inside: F64) -> Space {
  if width_inside >= least_width_inside {
    Space { y: room_size / 2, width: width_inside, lines: lines_inside }
  } else {
    Space { y: room_size - depth, width: room_size / 2, lines: lines_below }
  }
}

// The size to set the words in, and their lines. It's under `readable_size` only if the lines would
// otherwise stack up higher than `most_lines` do at that size.
fn fitted(words: Str, width: F64, most_lines: Int) -> (F64, List<Text>) {
  var size = readable_size
  loop {
    lines = lettering.wrapped(words, width / size, lettering.width_of)
    if F64(lines.size) * size <= F64(most_lines) * readable_size { return (size, lines) }
    size *= 0.9
  }
}

fn stacked(lines: [Text], style: Style) -> Text {
  var svg = ""
  for index, line in lines {
    rise = F64(lines.size - 1 - index) * line_spacing * style.size
    svg.add(label(0, call_baseline - rise, line, style))
  }

  svg
}

// Words that would be too small on one line take several.
fn caption_lines(words: Str, space: Space, color: Str = lettering.ink) -> Text {
  style = Style { size: full_size, color, anchor: :middle, is_bold: true, max_width: space.width }
  if readable_size * lettering.width_of(words) <= space.width {
    return label(0, call_baseline, words, style)
  }

  max_width = stacked_width * space.width
  (size, lines) = fitted(words, max_width, space.lines)
  stacked(lines, Style { ..style, size, max_width })
}

// The current call and the time through, with the anchor at the origin.
pub fn draw(card: Card, outcome: Outcome, times: Timeline, space: Space) -> Text {
  first_word = if card.formation is :mixer { "make one circle" } else { "hands four" }
  var svg = times.show([timeline.opening], caption_lines(first_word, space), true)
  for index, spans in times.spans_by_call(card, outcome) {
    svg.add(times.show(spans, caption_lines(card.calls[index].words, space)))
  }

  var by_time = List.filled(outcome.times_begun(), List<Span>())
  for index, scene in outcome.scenes { by_time[scene.time].push(times.scenes[index]) }
  for time, spans in by_time {
    count = label(0, count_baseline, "time {time + 1} of {by_time.size}", Style {
      color: faint,
      anchor: :middle,
    })

    svg.add(times.show([Span { start: spans[0].start, end: spans[spans.size - 1].end }], count))
  }

  last_word = match outcome.verdict.halt?.fault {
    none => caption_lines("thank your partner", space)
    :misfit(_) => caption_lines("the next figure can't be danced", space, alarm)
    :muddle(_) | :stuck(..) | :same_partner(..) | :comes_back(..) =>
      caption_lines("no progression", space, alarm)
  }

  svg + times.show([times.ending()], last_word)
}
