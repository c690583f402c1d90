import ./samples { Passage }

fn messages(lines: Str) -> List<Text> {
  card = samples.card(lines)
  flags(card, walks.walk(card, 6, 2)).map(flag => flag.message)
}

expect messages(samples.millrace).is_empty()

test "every flag is reported at once" {
  expect messages(samples.first_draft) == [
    "Line 6, \"partners allemande right\", doesn't connect: Robin 2's right hand is still turning Lark 1 when Lark 2 needs it.",
    "Line 11, \"circle right 1/4\", fails to progress: it leaves Robin 1 on the left of their partner.",
    "The calls take 62 beats and the tune has 64, which is 2 too few.",
  ]
}

test "each kind of flag names the dancers" {
  expect messages("beats: 4; 5 circle left") == [
    "Line 2, \"circle left\", is rushed: it needs at least 6 beats.",
    "Line 2, \"circle left\", fails to progress: Lark 1 still has Robin 2 as a neighbor.",
    "The calls take 5 beats and the tune has 4, which is 1 too many.",
  ]
  expect messages("64 chain across")
    == ["Line 1, \"chain across\", can't be danced: Robin 2 isn't on a lark's right."]
  expect messages("32 ones swap; 32 neighbors swing")
    == ["Line 2, \"neighbors swing\", can't be danced: Robin 2 and Lark 1 are on a diagonal."]
}

test "a robin on their lark's right can twirl, though they were looking at the center" {
  who = each("larks", "robins")
  twirl = "4 pass through; 8 {who} allemande right; 4 california twirl; 4 partners swap"
  expect messages("beats: 20; {twirl}") == []
}

// By the most times through here, every couple is back where it began.
fn expect_one_verdict(card: Card, couples: u32) {
  twice = walks.walk(card, couples, 2)
  for times in [1, 3, 2 * couples + 1] {
    walk = walks.walk(card, couples, times)
    expect flags(card, walk) == flags(card, twice)
    expect walk.is_sound() == twice.is_sound()
    if walk.halt is none { expect walk.scenes.size == times * card.calls.size }
  }
}

test "the number of times through never changes a generated dance's verdict" (
  first: Passage,
  rest: List<Passage>,
) {
  set_time_limit(120s)
  card = samples.card_of_passages(first, rest)
  for couples in 4..=9 { expect_one_verdict(card, u32(couples)) }
}

test "nor does it for any first figure, whichever hands the last one leaves turning" {
  set_time_limit(120s)
  (couples, side) = (each(4, 5), each("left", "right"))
  ending = samples.card(
    each(
      "8 neighbors allemande {side} 1 1/2",
      "4 pass through; 8 partners allemande {side}",
      "4 pass through; 8 robins allemande {side}",
      "4 pass through; 8 star {side}",
      "4 pass through to new neighbors; 8 neighbors allemande {side}",
    )
  )

  var repeatable = 0
  for figure in samples.all_figures() {
    // One of these puts everyone back in their places, ready for the ending.
    for lead_in in samples.lead_ins() {
      var card = samples.card(lead_in)
      card.calls.insert(0, cards.Call { line: 1, beats: 8, words: "a figure", figure })
      card.calls.append(ending.calls)
      if walks.walk(card, 6, 1).halt is not none { continue }
      expect_one_verdict(card, u32(couples))
      repeatable += 1
      break
    }
  }

  expect repeatable > 100
}
