// Draws the calls: the card with its verdict, and the caption that follows the dancing.
import ./cards { Card }
import ./lettering { Style, alarm, faint, label }
import ./outcomes { Outcome }
import ./timeline { Span, Timeline }
import ./verdict

pub const width = 420.0
const row_height = 21.0
const first_row = 62.0

// Part of the picture, drawn down from the origin.
pub data Panel { svg: Text, height: F64 }

// When each call is being danced, by its position on the card.
fn spans_by_call(card: Card, outcome: Outcome, times: Timeline) -> List<List<Span>> {
  var spans = List.filled(card.calls.size, List<Span>())
  for index, scene in outcome.scenes { spans[scene.call].push(times.scenes[index]) }
  spans
}

// A bar behind the call that's being danced, which fills up as its beats go by.
fn highlight(top: F64, spans: [Span], times: Timeline) -> Text {
  key_times = times.key_times([0] + spans.flat_map(span => [span.start, span.end]) + [times.length])
  widths = "0{";0;{width}".repeat(spans.size)};0"
  times.show(spans, """
    <rect y="{top}" width="{width}" height="{row_height}" rx="4" fill="#f6e9cf"/>
    <rect y="{top}" width="0" height="{row_height}" rx="4" fill="#efcf8d"><animate attributeName="width" keyTimes="{key_times}" values="{widths}" dur="{times.duration()}" repeatCount="indefinite"/></rect>
    """)
}

pub fn card_panel(card: Card, outcome: Outcome, times: Timeline) -> Panel {
  flags = outcome.verdict.flags(card)
  var svg = label(0, 24, card.title, Style { size: 27, is_bold: true, max_width: width })
  svg.add(label(0, 47, outcome.outline(card), Style { color: faint }))

  var y = first_row
  for index, spans in spans_by_call(card, outcome, times) {
    call = card.calls[index]
    is_flagged = flags.any(flag => flag.call == index)
    color = if is_flagged { alarm } else { lettering.ink }
    svg.add(highlight(y, spans, times))
    svg.add(label(28, y + 15, "{call.beats}", Style { color: faint, anchor: :end }))
    svg.add(label(40, y + 15, call.words, Style {
      color,
      is_bold: is_flagged,
      max_width: width - 46,
    }))

    y += row_height
  }

  if outcome.reunion() is some(line) {
    y += 24
    svg.add(label(0, y, line, Style { size: 13 }))
  }

  var messages = flags.map(flag => "✗ {flag.message}")
  if outcome.verdict.is_sound() { messages.push("✓ {verdict.all_clear}") }
  color = if outcome.verdict.is_sound() { "#2a7a3b" } else { alarm }
  for message in messages {
    y += 7
    for line in lettering.wrapped(message, 68, lettering.columns) {
      y += 17
      svg.add(label(0, y, line, Style { size: 13, color }))
    }
  }

  Panel { svg, height: y }
}

// The room for a caption: the width of a single line, and the most lines at `readable_size`.
pub data Space { width: F64, lines: Int }

const readable_size = 14.0
const line_spacing = 1.15

// Words that would be too small on one line take several, which stack up from the same baseline.
// They're smaller than `readable_size` only if they'd overflow the space even so.
fn caption_lines(words: Str, space: Space, color: Str = lettering.ink) -> Text {
  style = Style { size: 26, color, anchor: :middle, is_bold: true, max_width: space.width }
  if readable_size * lettering.width_of(words) <= space.width { return label(0, 8, words, style) }

  max_width = 0.8 * space.width  // The inside of the ring is narrower above its middle.
  var size = readable_size
  loop {
    lines = lettering.wrapped(words, max_width / size, lettering.width_of)
    if F64(lines.size) * size > F64(space.lines) * readable_size {
      size *= 0.9
      continue
    }

    var svg = ""
    for index, line in lines {
      y = 8 - F64(lines.size - 1 - index) * line_spacing * size
      svg.add(label(0, y, line, Style { ..style, size, max_width }))
    }

    return svg
  }
}

// The current call and the time through, centered on the origin.
pub fn caption(card: Card, outcome: Outcome, times: Timeline, space: Space) -> Text {
  first_word = if card.formation is :mixer { "make one circle" } else { "hands four" }
  var svg = times.show([timeline.opening], caption_lines(first_word, space), true)
  for index, spans in spans_by_call(card, outcome, times) {
    svg.add(times.show(spans, caption_lines(card.calls[index].words, space)))
  }

  var by_time = List.filled(outcome.times_begun(), List<Span>())
  for index, scene in outcome.scenes { by_time[scene.time].push(times.scenes[index]) }
  for time, spans in by_time {
    count =
      label(0, 34, "time {time + 1} of {by_time.size}", Style { color: faint, anchor: :middle })
    svg.add(times.show([Span { start: spans[0].start, end: spans[spans.size - 1].end }], count))
  }

  last_word = match outcome.verdict.halt?.fault {
    none => caption_lines("thank your partner", space)
    :misfit(_) => caption_lines("the next figure can't be danced", space, alarm)
    :muddle(_) | :stuck(..) | :same_partner(..) | :comes_back(..) =>
      caption_lines("no progression", space, alarm)
  }

  svg + times.show([times.ending()], last_word)
}
