import ../dancers { Dancer }
import ../samples { card, lark, robin }
import ../troubles { Fault }

fn fault(lines: Str, couples: Couples = 6) -> Fault? {
  walk(card(lines), couples, 3).verdict.halt?.fault
}

fn Walk.neighbors_of(self, dancer: Dancer) -> List<Dancer?> {
  @lineups.flat_map(
    lineup => lineup.filter(meeting => meeting.dancer == dancer).map(meeting => meeting.neighbor)
  )
}

test "the sample dances are sound in rings of any size" {
  dance = card(each(samples.first_night, samples.millrace))
  expect walk(dance, u32(each(4..18)), 10).verdict.is_sound()
}

test "neighbors come one after another, and an odd couple waits its turn" {
  walked = walk(card(samples.first_night), 5, 4)
  expect walked.neighbors_of(lark(1)) == [robin(2), robin(4), none, robin(2), robin(4)]
  expect walked.neighbors_of(lark(2)) == [robin(1), robin(5), robin(3), robin(1), robin(5)]
}

test "too few beats or too many are flagged" {
  expect walk(card("beats: 8; 7 pass through"), 4, 1).verdict.miscount == 7
  expect not walk(card("beats: 8; 9 pass through"), 4, 1).verdict.is_sound()
  expect walk(card("beats: 8; 8 pass through"), 4, 1).verdict.is_sound()
}

test "a dance can progress without saying so" {
  expect fault("8 neighbors allemande right 1 1/2") is none
  expect fault("8 neighbors swing; 8 right and left through; 8 half hey") is none
}

test "a dance that doesn't progress is flagged" {
  expect fault("8 circle left") == :stuck(lark(1), robin(2))
  expect fault("8 circle left 1/4") is :muddle(:apart(..))
  expect fault("8 circle left 1/2") is :muddle(:wrong_sides(..))
}

test "saying \"to new neighbors\" doesn't make it so" {
  expect fault("8 circle left to new neighbors; 4 pass through") is :stuck(..)
  expect fault("4 pass through to new neighbors; 8 circle left to new neighbors") is :stuck(..)
}

test "a double progression skips a couple, which in a ring of four is no progress" {
  twice = "4 pass through to new neighbors; 4 pass through"
  expect walk(card(twice), 8, 2).neighbors_of(lark(1)) == [robin(2), robin(6), robin(2)]
  expect fault(twice, 4) is :stuck(..)
}

test "the walk stops at a figure that can't be danced" {
  walked = walk(card("4 ones swap; 8 neighbors swing; 4 pass through"), 4, 2)
  expect walked.verdict.halt is some(Halt { time: 0, call: 1, fault: :misfit(:diagonal(..)) })
  expect walked.scenes.size == 1
}

test "the end of the dance has to connect to its start, and a snag is reported once" {
  walked = walk(card("beats: 8; 8 neighbors allemande right 1 1/2"), 6, 3)
  expect walked.verdict.snags is [(0, :busy_hand(..))]
  expect not walked.verdict.is_sound()
}

// This follows the dancers by the spec's words alone: it looks at nothing but the places.
test "any dance is flagged unless the couples end up past each other" (
  first: u8,
  rest: List<u8>,
  is_odd: Bool,
) {
  couples: Couples = if is_odd { 7 } else { 6 }
  walked = walk(samples.generated_card(first, rest.first_items(5)), couples, 1)
  if walked.verdict.halt?.fault is :misfit(..) { return }
  places = walked.scenes[walked.scenes.size - 1].after.places
  has_passed = places[..4] == [robin(2), lark(2), lark(1), robin(1)]
  expect (walked.verdict.halt is none) == has_passed
}

// The claims say that a bad dance is flagged. This is also that a good one isn't stopped.
test "from every way to stand, a figure progresses just when it leaves the couples past each other" {
  set_time_limit(120s)
  couples: Couples = each(6, 7)
  is_midway = each(false, true)
  var progressed = 0
  for lead_in in samples.lead_ins() {
    for figure in samples.all_figures() {
      // Moving on midway has to be progress in itself, though the pass through would make up for
      // it.
      var dance =
        samples.card_with(lead_in, figure, 8, if is_midway { "4 pass through" } else { "" })
      position = card(lead_in).calls.size
      if is_midway { dance.calls[position].moves_on = :neighbors }
      walked = walk(dance, couples, 3)
      scene = walked.scenes.get(position) else continue
      has_passed = scene.after.places[..4] == [robin(2), lark(2), lark(1), robin(1)]
      expect walked.verdict.halt?.call == if has_passed { none } else { some(position) }
      if has_passed { progressed += 1 }
    }
  }

  expect progressed > 100
}

test "a couple who wait out have let go by the time that they come back in" {
  dance = card(
    "8 neighbors allemande right 1 1/2 to new neighbors; 4 pass through to new neighbors; 8 neighbors allemande right 1 1/2"
  )

  // The only busy hand is at the join from the last allemande to the first.
  walked = walk(dance, 7, 1)
  expect walked.verdict.halt is none and walked.verdict.snags is [(0, :busy_hand(..))]
}
