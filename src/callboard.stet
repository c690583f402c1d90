// Draws the card beside the room: its title, its calls and its verdict.
import ./cards { Call, Card }
import ./lettering { Style, alarm, faint, label }
import ./outcomes { Outcome }
import ./timeline { Span, Timeline }
import ./verdict { Flag }

pub const width = 420.0
const row_height = 21.0
const first_row = 62.0  // The title and the outline are above this.

const verdict_size = 13.0

// A flag is wrapped by its bytes, where a caption goes by `lettering.width_of`. That allows for
// wide letters throughout, and would end a line after 57 at most. A flag is a sentence that's
// nearly all in lower case, so it fits more, and callboard.tests checks that the widest stay in the
// picture.
const flag_bytes_per_line = 68

// Part of the picture, drawn down from the origin.
pub data Panel { svg: Text, height: F64 }

// A bar behind the call that's being danced, which fills up as its beats go by.
fn highlight(top: F64, spans: [Span], times: Timeline) -> Text {
  key_times = times.key_times([0] + spans.flat_map(span => [span.start, span.end]) + [times.length])
  widths = "0{";0;{width}".repeat(spans.size)};0"
  times.show(spans, """
    <rect y="{top}" width="{width}" height="{row_height}" rx="4" fill="#f6e9cf"/>
    <rect y="{top}" width="0" height="{row_height}" rx="4" fill="#efcf8d"><animate attributeName="width" keyTimes="{key_times}" values="{widths}" dur="{times.duration()}" repeatCount="indefinite"/></rect>
    """)
}

fn heading(card: Card, outcome: Outcome) -> Text {
  title = label(0, 24, card.title, Style { size: 27, is_bold: true, max_width: width })
  title + label(0, 47, outcome.outline(card), Style { color: faint })
}

// The call's beats, and then its words.
fn call_row(top: F64, call: Call, is_flagged: Bool) -> Text {
  baseline = top + 15
  color = if is_flagged { alarm } else { lettering.ink }
  beats = label(28, baseline, "{call.beats}", Style { color: faint, anchor: :end })
  beats
    + label(40, baseline, call.words, Style { color, is_bold: is_flagged, max_width: width - 46 })
}

fn Panel.add_calls(edit self, card: Card, outcome: Outcome, flags: [Flag], times: Timeline) {
  for index, spans in times.spans_by_call(card, outcome) {
    @svg.add(highlight(@height, spans, times))
    @svg.add(call_row(@height, card.calls[index], flags.any(flag => flag.call == index)))
    @height += row_height
  }
}

// Adds a line whose baseline is `spacing` below the panel's end.
fn Panel.add_line(edit self, spacing: F64, words: Str, color: Str = lettering.ink) {
  @height += spacing
  @svg.add(label(0, @height, words, Style { size: verdict_size, color }))
}

fn Panel.add_message(edit self, message: Str, color: Str) {
  @height += 7  // Messages are further apart than the lines in one.
  for line in lettering.wrapped(message, flag_bytes_per_line, lettering.columns) {
    @add_line(17, line, color)
  }
}

fn Panel.add_verdict(edit self, outcome: Outcome, flags: [Flag]) {
  if outcome.reunion() is some(line) { @add_line(24, line) }
  for flag in flags { @add_message("✗ {flag.message}", alarm) }
  if outcome.verdict.is_sound() { @add_message("✓ {verdict.all_clear}", "#2a7a3b") }
}

pub fn card_panel(card: Card, outcome: Outcome, times: Timeline) -> Panel {
  flags = outcome.verdict.flags(card)
  var panel = Panel { svg: heading(card, outcome), height: first_row }
  panel.add_calls(card, outcome, flags, times)
  panel.add_verdict(outcome, flags)
  panel
}
