// Lays out the animated SVG.
import ./callboard
import ./caption
import ./cards { Card }
import ./chart
import ./lettering
import ./outcomes { Outcome }
import ./room { Band }
import ./timeline { Tempo, Timeline }

// The room is drawn in a square of this size.
const room_size = 840.0
const margin = 20.0

// Pixels to a square. A small ring isn't blown up to fill the space.
fn room_scale(band: Band) -> F64 {
  min(92.0, (room_size / 2 - margin) / (band.radius + band.half_width))
}

// The pixels across the empty middle of the ring, leaving a margin on each side.
fn width_inside(band: Band) -> F64 {
  2 * (band.radius - band.half_width) * room_scale(band) - 2 * margin
}

fn placed(x: F64, y: F64, content: Str) -> Text {
  "<g transform=\"translate({x} {y})\">\n{content}</g>"
}

pub fn draw(card: Card, outcome: Outcome, tempo: Tempo) -> Text {
  times = Timeline(card, outcome, tempo)
  band = room.band(outcome)
  scale = room_scale(band) / 100
  space = caption.Space.in_room(room_size, width_inside(band))
  calls = callboard.card_panel(card, outcome, times)
  record = chart.panel(outcome, times)
  width = room_size + callboard.width + 3 * margin
  height = max(room_size, calls.height + record.height + 3 * margin)
  """
    <svg xmlns="http://www.w3.org/2000/svg" viewBox="0 0 {width} {height}" font-family="Helvetica, Arial, sans-serif" fill="{lettering.ink}">
    <title>{lettering.escaped(card.title)}</title>
    <style>
    .arms \{ fill: none; stroke-width: 7; stroke-linecap: round; stroke-linejoin: round; marker-start: url(#hand); marker-end: url(#hand) }
    .trail \{ fill: none; stroke: #d1342f; stroke-opacity: .45; stroke-width: 3; stroke-linecap: round; stroke-linejoin: round }
    </style>
    <rect width="100%" height="100%" fill="#fdf8ee"/>
    <g transform="translate({room_size / 2} {room_size / 2}) scale({scale.to_fixed(6)})">
    {room.draw(outcome, times)}
    </g>
    {placed(room_size / 2, space.y, caption.draw(card, outcome, times, space))}
    {placed(room_size + margin, margin, calls.svg)}
    {placed(room_size + margin, height - margin - record.height, record.svg)}
    </svg>

    """
}
