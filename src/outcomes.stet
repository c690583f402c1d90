// A dance that's been walked through, as the report and the picture need it in any formation.
import ./cards { Card }
import ./mixers
import ./ring { Couples }
import ./troubles { Halt, Snag }
import ./walks { Times }

// Which time through a scene is in, from 0, and which call it shows.
pub data Cue { time: u32, call: Size }

pub type Walk = sicilian(walks.Walk) | mixer(mixers.Walk)

pub data Outcome {
  couples: Couples,
  scenes: List<Cue>,  // Those to be shown.
  snags: List<(Size, Snag)>,
  miscount: Int?,
  halt: Halt?,
  walk: Walk,
}

pub fn Outcome.of_sicilian(take walk: walks.Walk) -> Outcome {
  claim result.snags == walk.snags and result.halt == walk.halt and result.miscount == walk.miscount
  claim result.is_sound() == walk.is_sound()

  Outcome {
    couples: walk.start.couples,
    scenes: walk.scenes.map(scene => Cue { time: scene.time, call: scene.call }),
    snags: walk.snags,
    miscount: walk.miscount,
    halt: walk.halt,
    walk: :sicilian(walk),
  }
}

// Unless told otherwise, a mixer goes on until first partners are back together.
fn Outcome.of_mixer(card: Card, take walk: mixers.Walk, times: Times?) -> Outcome {
  // The times through play no part in the verdict.
  claim result.snags == walk.snags and result.halt == walk.halt
  claim (result.miscount is none) == (card.calls.sum(call => Int(call.beats)) == card.tune)

  shown: Times = if walk.reunion() is some(reunion) { times else reunion } else { 1 }
  var scenes = List<Cue>()
  for time in 0..shown {
    for call in 0..walk.scenes.size { scenes.push(Cue { time, call }) }
  }

  Outcome {
    couples: walk.couples,
    scenes,
    snags: walk.snags,
    miscount: card.miscount(),
    halt: walk.halt,
    walk: :mixer(walk),
  }
}

pub fn Outcome.new(card: Card, couples: Couples, times: Times?) -> Outcome {
  match card.formation {
    :sicilian => Outcome.of_sicilian(walks.walk(card, couples, times else couples.ceil_div(2)))
    :mixer => Outcome.of_mixer(card, mixers.walk(card, couples), times)
  }
}

pub fn Outcome.is_sound(self) -> Bool { @miscount is none and @halt is none and @snags.is_empty() }

// This includes a time through that was cut short.
pub fn Outcome.times_begun(self) -> Size {
  if @scenes.last() is some(last) { Int(last.time) + 1 } else { 0 }
}

// Such as "15 couples, 64 beats, 8 times through".
pub fn Outcome.outline(self, card: Card) -> Text {
  progress = if @halt is some(halt) {
    "stopped in time {Int(halt.time) + 1}"
  } else {
    "{@times_begun().with_noun("time", "times")} through"
  }

  "{@couples} couples, {Int(card.tune).with_noun("beat", "beats")}, {progress}"
}
