// When things happen in the picture, which plays in a loop. Times are in beats from its start.
import ./cards { Card }
import ./outcomes { Outcome }

// Beats a minute.
pub type Tempo = u32 where it >= 1, "must be at least 1"

// Everyone stands still for a moment at each end, so that the loop's seam is plain.
pub const lead_in = 2
const lead_out = 6

pub data Span { start: Int, end: Int }

pub fn Span.beats(self) -> Int { @end - @start }

// A rushed figure is drawn as it would be with enough beats, and played faster to fit its span.
// This limit keeps a mistyped amount from making a huge file.
const max_speedup = 32

pub data Timeline {
  scenes: List<Span>,
  drawn_beats: List<Int>,  // How long each scene would last if it weren't played faster.
  length: Int,
  tempo: Tempo,
}

pub fn Timeline.new(card: Card, outcome: Outcome, tempo: Tempo) -> Timeline {
  var scenes = List<Span>(), drawn_beats = List<Int>(), start = lead_in
  for scene in outcome.scenes {
    call = card.calls[scene.call]
    end = start + call.beats
    scenes.push(Span { start, end })
    drawn_beats.push(call.figure.least_beats().clamp(call.beats, max_speedup * Int(call.beats)))
    start = end
  }

  Timeline { scenes, drawn_beats, length: start + lead_out, tempo }
}

// When each call is being danced, by its position on the card.
pub fn Timeline.spans_by_call(self, card: Card, outcome: Outcome) -> List<List<Span>> {
  var spans = List.filled(card.calls.size, List<Span>())
  for index, scene in outcome.scenes { spans[scene.call].push(@scenes[index]) }
  spans
}

// The loop's length, as an animation's `dur`.
pub fn Timeline.duration(self) -> Text { "{(F64(@length) * 60 / F64(@tempo)).to_fixed(3)}s" }

pub fn Timeline.key_time(self, beat: F64) -> Text {
  (beat / F64(@length)).round_to(7).without_exponent()
}

// An animation's `keyTimes`.
pub fn Timeline.key_times(self, beats: [Int]) -> Text {
  beats.map(beat => @key_time(F64(beat))).join(";")
}

// From the start of the loop to the first scene.
pub const opening = Span { start: 0, end: lead_in }

// From the end of the last scene to the end of the loop.
pub fn Timeline.ending(self) -> Span { Span { start: @length - lead_out, end: @length } }

// Shows `content` only during the spans, which are in order. A viewer that can't animate shows it
// only if `in_still` is true.
pub fn Timeline.show(self, spans: [Span], content: Str, in_still: Bool = false) -> Text {
  times = @key_times([0] + spans.flat_map(span => [span.start, span.end]))
  values = "none{";inline;none".repeat(spans.size)}"
  """
    <g display="{if in_still { "inline" } else { "none" }}"><animate attributeName="display" calcMode="discrete" keyTimes="{times}" values="{values}" dur="{@duration()}" repeatCount="indefinite"/>{content}</g>

    """
}
