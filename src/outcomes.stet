// A dance that's been walked through, as the report and the picture need it in any formation.
import ./cards { Card, Times }
import ./dancers { Couples }
import ./verdict { Verdict }
import ./mixer/mixers
import ./sicilian/walks

// Which time through a scene is in, from 0, and which call it shows.
pub data Cue { time: u32, call: Size }

pub type Walk = sicilian(walks.Walk) | mixer(mixers.Walk)

pub data Outcome {
  couples: Couples,
  scenes: List<Cue>,  // Those to be shown.
  verdict: Verdict,
  walk: Walk,
}

pub fn Outcome.of_sicilian(take walk: walks.Walk) -> Outcome {
  claim result.verdict == walk.verdict

  Outcome {
    couples: walk.start.couples,
    scenes: walk.scenes.map(scene => Cue { time: scene.time, call: scene.call }),
    verdict: walk.verdict,
    walk: :sicilian(walk),
  }
}

// Unless told otherwise, a mixer goes on until first partners are back together.
fn Outcome.of_mixer(take walk: mixers.Walk, times: Times?) -> Outcome {
  // The times through play no part in the verdict.
  claim result.verdict == walk.verdict

  shown: Times = if walk.reunion() is some(reunion) { times else reunion } else { 1 }
  var scenes = List<Cue>()
  for time in 0..shown {
    for call in 0..walk.scenes.size { scenes.push(Cue { time, call }) }
  }

  Outcome { couples: walk.couples, scenes, verdict: walk.verdict, walk: :mixer(walk) }
}

pub fn Outcome.new(card: Card, couples: Couples, times: Times?) -> Outcome {
  match card.formation {
    :sicilian => Outcome.of_sicilian(walks.walk(card, couples, times else couples.ceil_div(2)))
    :mixer => Outcome.of_mixer(mixers.walk(card, couples), times)
  }
}

// This includes a time through that was cut short.
pub fn Outcome.times_begun(self) -> Size {
  if @scenes.last() is some(last) { Int(last.time) + 1 } else { 0 }
}

// Such as "15 couples, 64 beats, 8 times through".
pub fn Outcome.outline(self, card: Card) -> Text {
  progress = if @verdict.halt is some(halt) {
    "stopped in time {Int(halt.time) + 1}"
  } else {
    "{@times_begun().with_noun("time", "times")} through"
  }

  "{@couples} couples, {Int(card.tune).with_noun("beat", "beats")}, {progress}"
}

// What a mixer's caller is told ahead of the verdict. It isn't a flag.
pub fn Outcome.reunion(self) -> Text? {
  :mixer(walk) = @walk else return none
  times = Int(try walk.reunion())
  "First partners are back together after {times.with_noun("time", "times")} through."
}
