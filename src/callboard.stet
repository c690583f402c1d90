// Draws the card beside the room: its title, its calls and its verdict.
import ./cards { Card }
import ./lettering { Style, alarm, faint, label }
import ./outcomes { Outcome }
import ./timeline { Span, Timeline }
import ./verdict

pub const width = 420.0
const row_height = 21.0
const first_row = 62.0

// Part of the picture, drawn down from the origin.
pub data Panel { svg: Text, height: F64 }

// A bar behind the call that's being danced, which fills up as its beats go by.
fn highlight(top: F64, spans: [Span], times: Timeline) -> Text {
  key_times = times.key_times([0] + spans.flat_map(span => [span.start, span.end]) + [times.length])
  widths = "0{";0;{width}".repeat(spans.size)};0"
  times.show(spans, """
    <rect y="{top}" width="{width}" height="{row_height}" rx="4" fill="#f6e9cf"/>
    <rect y="{top}" width="0" height="{row_height}" rx="4" fill="#efcf8d"><animate attributeName="width" keyTimes="{key_times}" values="{widths}" dur="{times.duration()}" repeatCount="indefinite"/></rect>
    """)
}

pub fn card_panel(card: Card, outcome: Outcome, times: Timeline) -> Panel {
  flags = outcome.verdict.flags(card)
  var svg = label(0, 24, card.title, Style { size: 27, is_bold: true, max_width: width })
  svg.add(label(0, 47, outcome.outline(card), Style { color: faint }))

  var y = first_row
  for index, spans in times.spans_by_call(card, outcome) {
    call = card.calls[index]
    is_flagged = flags.any(flag => flag.call == index)
    color = if is_flagged { alarm } else { lettering.ink }
    svg.add(highlight(y, spans, times))
    svg.add(label(28, y + 15, "{call.beats}", Style { color: faint, anchor: :end }))
    svg.add(label(40, y + 15, call.words, Style {
      color,
      is_bold: is_flagged,
      max_width: width - 46,
    }))

    y += row_height
  }

  if outcome.reunion() is some(line) {
    y += 24
    svg.add(label(0, y, line, Style { size: 13 }))
  }

  var messages = flags.map(flag => "✗ {flag.message}")
  if outcome.verdict.is_sound() { messages.push("✓ {verdict.all_clear}") }
  color = if outcome.verdict.is_sound() { "#2a7a3b" } else { alarm }
  for message in messages {
    y += 7
    for line in lettering.wrapped(message, 68, lettering.columns) {
      y += 17
      svg.add(label(0, y, line, Style { size: 13, color }))
    }
  }

  Panel { svg, height: y }
}
