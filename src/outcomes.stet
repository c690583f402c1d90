// A dance that's been walked through, as the report and the picture need it in any formation.
import ./cards { Card }
import ./floor { Snag }
import ./ring { Couples }
import ./walks { Halt, Times }

// Which time through a scene is in, from 0, and which call it shows.
pub data Cue { time: u32, call: Size }

pub data Outcome {
  couples: Couples,
  scenes: List<Cue>,  // Those to be shown.
  snags: List<(Size, Snag)>,
  miscount: Int?,
  halt: Halt?,
  walk: walks.Walk,
}

pub fn Outcome.of_sicilian(take walk: walks.Walk) -> Outcome {
  claim result.snags == walk.snags and result.halt == walk.halt and result.miscount == walk.miscount
  claim result.is_sound() == walk.is_sound()

  Outcome {
    couples: walk.start.couples,
    scenes: walk.scenes.map(scene => Cue { time: scene.time, call: scene.call }),
    snags: walk.snags,
    miscount: walk.miscount,
    halt: walk.halt,
    walk,
  }
}

pub fn Outcome.new(card: Card, couples: Couples, times: Times?) -> Outcome {
  Outcome.of_sicilian(walks.walk(card, couples, times else couples.ceil_div(2)))
}

pub fn Outcome.is_sound(self) -> Bool { @miscount is none and @halt is none and @snags.is_empty() }

// This includes a time through that was cut short.
pub fn Outcome.times_begun(self) -> Size {
  if @scenes.last() is some(last) { Int(last.time) + 1 } else { 0 }
}

// Such as "15 couples, 64 beats, 8 times through".
pub fn Outcome.outline(self, card: Card) -> Text {
  progress = if @halt is some(halt) {
    "stopped in time {Int(halt.time) + 1}"
  } else {
    "{@times_begun().with_noun("time", "times")} through"
  }

  "{@couples} couples, {Int(card.tune).with_noun("beat", "beats")}, {progress}"
}
