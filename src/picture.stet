// Lays out the animated SVG.
import ./cards { Card }
import ./lettering
import ./room
import ./stage
import ./timeline { Tempo, Timeline }
import ./walks { Walk }

// The room is drawn in a square of this size.
const room_size = 840

// Pixels to a square. A small ring isn't blown up to fill the space.
fn room_scale(couples: u32) -> F64 {
  min(100.0, (room_size / 2 - 20) / (stage.radius(couples) + stage.half_band))
}

pub fn draw(card: Card, walk: Walk, tempo: Tempo) -> Text {
  times = Timeline(card, walk, tempo)
  scale = room_scale(walk.start.couples) / 100
  """
    <svg xmlns="http://www.w3.org/2000/svg" viewBox="0 0 {room_size} {room_size}" font-family="Helvetica, Arial, sans-serif" fill="#2e2622">
    <title>{lettering.escaped(card.title)}</title>
    <style>
    .arms \{ fill: none; stroke-width: 7; stroke-linecap: round; stroke-linejoin: round; marker-start: url(#hand); marker-end: url(#hand) }
    .trail \{ fill: none; stroke: #d1342f; stroke-opacity: .45; stroke-width: 3; stroke-linecap: round; stroke-linejoin: round }
    </style>
    <rect width="100%" height="100%" fill="#fdf8ee"/>
    <g transform="translate({room_size / 2} {room_size / 2}) scale({scale.to_fixed(6)})">
    {room.draw(walk, times)}
    </g>
    </svg>

    """
}
