// The verdict on a dance in either formation, and how it's put in a caller's words.
import ./cards { Call, Card }
import ./troubles { Fault, Halt, Snag }

pub data Verdict {
  // Each with its call. One may be from a time through that isn't shown.
  snags: List<(Size, Snag)>,
  miscount: Int?,  // The beats that the calls add up to, if that isn't the tune's length.
  halt: Halt?,
}

pub fn Verdict.is_sound(self) -> Bool { @miscount is none and @halt is none and @snags.is_empty() }

// `call` is the call to blame, if there's one.
pub data Flag { call: Size?, message: Text }

fn describe_snag(call: Call, snag: Snag) -> Text {
  match snag {
    :rushed(least) if call.shares_beats =>
      "is rushed: it needs at least {least} beats, and the balance leaves it {call.beats}"
    :rushed(least) => "is rushed: it needs at least {least} beats"
    :back_turned(dancer) => "doesn't connect: {dancer.name()} is facing away from it"
    :busy_hand(dancer, side, holding, wanted_by) => "doesn't connect: {dancer.name()}'s {side.name} hand is still turning {holding.name()} when {wanted_by.name()} needs it"
  }
}

fn describe_fault(fault: Fault) -> Text {
  match fault {
    :misfit(:diagonal(a, b)) => "can't be danced: {a.name()} and {b.name()} are on a diagonal"
    :misfit(:both_diagonals) =>
      "can't be danced: both pairs are on diagonals, and would meet in the center"
    :misfit(:same_role(a, b)) =>
      "can't be danced: it needs a lark and a robin together, and has {a.name()} and {b.name()}"
    :misfit(:robin_on_left(robin)) => "can't be danced: {robin.name()} isn't on a lark's right"
    :misfit(:apart(a, b)) => "can't be danced: {a.name()} and {b.name()} aren't next to each other"
    :muddle(:apart(a, b)) =>
      "fails to progress: it leaves {a.name()} beside {b.name()}, and not beside their partner"
    :muddle(:wrong_sides(robin)) =>
      "fails to progress: it leaves {robin.name()} on the left of their partner"
    :stuck(dancer, some(neighbor)) =>
      "fails to progress: {dancer.name()} still has {neighbor.name()} as a neighbor"
    :stuck(dancer, none) => "fails to progress: {dancer.name()} still has nobody to dance with"
    :same_partner(a, b) => "fails to progress: {a.name()} still has {b.name()} as a partner"
    :comes_back(a, b) => "fails to progress: {a.name()} comes back to {b.name()}"
  }
}

fn describe_miscount(beats: Int, tune: Int) -> Text {
  gap = if beats < tune { "{tune - beats} too few" } else { "{beats - tune} too many" }
  "The calls take {beats.with_noun("beat", "beats")} and the tune has {tune}, which is {gap}."
}

fn blame(card: Card, index: Size, trouble: Str) -> Flag {
  call = card.calls[index]
  Flag { call: index, message: "Line {call.line}, \"{call.words}\", {trouble}." }
}

pub fn Verdict.flags(self, card: Card) -> List<Flag> {
  claim result.is_empty() == @is_sound()

  // Each snag has its own flag, ahead of any for a stopped walk or a wrong count.
  spec others = (if @halt is none { 0 } else { 1 }) + (if @miscount is none { 0 } else { 1 })
  claim result.size == @snags.size + others
  claim every i, each in @snags { result[i].call == each.0 }

  var found = @snags.map(((call, snag)) => blame(card, call, describe_snag(card.calls[call], snag)))
  if @halt is some(halt) {
    found.push(blame(card, halt.call, describe_fault(halt.fault)))
  }

  if @miscount is some(beats) {
    found.push(Flag { call: none, message: describe_miscount(beats, card.tune) })
  }

  found
}

pub const all_clear = "The figures connect, the beats add up, and everyone progresses."
