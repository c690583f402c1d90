import ./dancers { Dancer, Side }
import ./figures
import ./outcomes { Outcome }
import ./samples { Passage }
import ./sicilian/walks { Walk }

fn messages(lines: Str) -> List<Text> {
  card = samples.card(lines)
  Outcome(card, 6, 2).verdict.flags(card).map(flag => flag.message)
}

expect messages(samples.millrace).is_empty()

test "every flag is reported at once" {
  expect messages(samples.first_draft) == [
    "Line 6, \"partners allemande right\", doesn't connect: Robin 2's right hand is still turning Lark 1 when Lark 2 needs it.",
    "Line 11, \"circle right 1/4\", fails to progress: it leaves Robin 1 on the left of their partner.",
    "The calls take 62 beats and the tune has 64, which is 2 too few.",
  ]
}

test "each kind of flag names the dancers" {
  expect messages("beats: 4; 5 circle left") == [
    "Line 2, \"circle left\", is rushed: it needs at least 6 beats.",
    "Line 2, \"circle left\", fails to progress: Lark 1 still has Robin 2 as a neighbor.",
    "The calls take 5 beats and the tune has 4, which is 1 too many.",
  ]
  expect messages("64 chain across")
    == ["Line 1, \"chain across\", can't be danced: Robin 2 isn't on a lark's right."]
  expect messages("32 ones swap; 32 neighbors swing")
    == ["Line 2, \"neighbors swing\", can't be danced: Robin 2 and Lark 1 are on a diagonal."]
}

test "a robin on their lark's right can twirl, though they were looking at the center" {
  who = each("larks", "robins")
  twirl = "4 pass through; 8 {who} allemande right; 4 california twirl; 4 partners swap"
  expect messages("beats: 20; {twirl}") == []
}

// The most times through here are enough to take every couple right round the ring.
fn expect_one_verdict(card: Card, couples: u32) {
  twice = Outcome(card, couples, 2)
  for times in [1, 3, 2 * couples + 1] {
    walk = Outcome(card, couples, times)
    expect walk.verdict.flags(card) == twice.verdict.flags(card)
    expect walk.verdict.is_sound() == twice.verdict.is_sound()
    if walk.verdict.halt is none { expect walk.scenes.size == times * card.calls.size }
  }
}

test "the number of times through never changes a generated dance's verdict" (
  first: Passage,
  rest: List<Passage>,
) {
  set_time_limit(120s)
  card = samples.card_of_passages(first, rest)
  for couples in 4..=9 { expect_one_verdict(card, u32(couples)) }
}

test "the number of times through never changes the verdict on any first figure after a last turn" {
  set_time_limit(120s)
  (couples, side) = (each(4, 5), each("left", "right"))
  ending = samples.card(
    each(
      "8 neighbors allemande {side} 1 1/2",
      "4 pass through; 8 partners allemande {side}",
      "4 pass through; 8 robins allemande {side}",
      "4 pass through; 8 star {side}",
      "4 pass through to new neighbors; 8 neighbors allemande {side}",
    )
  )

  var repeatable = 0
  for figure in samples.all_figures() {
    // One of these puts everyone back in their places, ready for the ending.
    for lead_in in samples.lead_ins() {
      var card = samples.card(lead_in)
      card.calls.insert(0, cards.Call { line: 1, beats: 8, words: "a figure", figure })
      card.calls.append(ending.calls)
      if walks.walk(card, 6, 1).verdict.halt is not none { continue }
      expect_one_verdict(card, u32(couples))
      repeatable += 1
      break
    }
  }

  expect repeatable > 100
}

// A model of the flags for calls that are danced. It ignores the snags that the walk found, and
// looks for each kind of trouble as if there were no others.
fn first_facing_away(card: Card, walk: Walk, call: Size) -> Text? {
  is_for_four = card.calls[call].figure is :circle(..) | :star(..) | :balance_ring | :petronella
  for scene in walk.scenes.filter(scene => scene.call == call) {
    for performance in scene.performances {
      for corner, dancer in performance.four.dancers {
        needed = performance.steps[0].opening[corner] else continue
        eighths = (needed - performance.four.facings[corner]).floor_mod(8)
        if eighths == 4 or (is_for_four and eighths is 3 | 5) {
          return "doesn't connect: {dancer.name()} is facing away from it"
        }
      }
    }
  }

  none
}

// The hand by which the scene leaves this dancer turning somebody, and who that is.
fn left_turning(scene: walks.Scene, dancer: Dancer) -> (Side, Dancer)? {
  performance = try scene.performances.first_where(each => each.four.dancers.has(dancer))
  [step] = performance.steps else return none  // A courtesy turn frees everyone's hands.
  pull = try step.pull(try performance.four.dancers.find(dancer))
  (pull.side, performance.four.dancers[pull.mate])
}

fn first_busy_hand(walk: Walk, call: Size) -> Text? {
  for index, scene in walk.scenes {
    if scene.call != call or index == 0 { continue }
    for performance in scene.performances {
      for corner, dancer in performance.four.dancers {
        (side, holding) = left_turning(walk.scenes[index - 1], dancer) else continue
        pull = performance.steps[0].pull(corner) else continue
        wanted_by = performance.four.dancers[pull.mate]
        if pull.side == side and wanted_by != holding {
          return "doesn't connect: {dancer.name()}'s {side.name} hand is still turning {holding.name()} when {wanted_by.name()} needs it"
        }
      }
    }
  }

  none
}

fn too_few_beats(call: cards.Call) -> Text? {
  needed = call.figure.least_beats()
  if needed > call.beats { "is rushed: it needs at least {needed} beats" } else { none }
}

// Returns the most kinds of trouble that one call had.
fn expect_every_trouble(card: Card, couples: u32) -> Int {
  walk = walks.walk(card, couples, 3)
  var expected = List<Flag>(), most = 0
  for index, call in card.calls.first_items(walk.scenes.size) {
    troubles = [
      first_facing_away(card, walk, index),
      first_busy_hand(walk, index),
      too_few_beats(call),
    ].filter_map(trouble => trouble)
    most = max(most, troubles.size)
    for trouble in troubles {
      expected.push(Flag { call: index, message: "Line {call.line}, \"{call.words}\", {trouble}." })
    }
  }

  if walk.verdict.halt is some(halt) {
    expected.push(blame(card, halt.call, describe_fault(halt.fault)))
  }

  if walk.verdict.miscount is some(beats) {
    expected.push(Flag { call: none, message: describe_miscount(beats, card.tune) })
  }

  expect Outcome.of_sicilian(walk).verdict.flags(card) == expected
  most
}

test "each call of a generated dance is flagged for just the kinds of trouble that it has" (
  first: Passage,
  rest: List<Passage>,
) {
  set_time_limit(120s)
  card = samples.card_of_passages(first, rest)
  for couples in 4..=7 { _ = expect_every_trouble(card, u32(couples)) }
}

test "after a turn that ties up hands, each figure has just its own troubles from every way to stand" {
  set_time_limit(120s)
  turn = each(
    "4 pass through; 8 robins allemande right",
    "4 pass through; 8 larks allemande left",
    "2 turn alone; 8 ones allemande right",
  )

  var most = 0
  for lead_in in samples.lead_ins() {
    for figure in samples.all_figures() {
      for beats in [1, 18] {
        card = samples.card_with("{lead_in}; {turn}", figure, beats)
        most = max(most, expect_every_trouble(card, 5))
      }
    }
  }

  expect most == 3
}

// Only the dancers who are named for a call that can't be danced may depend on the order. Returns
// whether the dance passes.
fn expect_either_order(card: Card, couples: u32) -> Bool {
  var reversed = copy card
  for edit call in reversed.calls {
    if call.figure is :at_once(first, second) { call.figure = :at_once(second, first) }
  }

  (a, b) = (Outcome(card, couples, 2), Outcome(reversed, couples, 2))
  expect a.verdict.is_sound() == b.verdict.is_sound()
    and a.verdict.snags == b.verdict.snags
    and a.scenes == b.scenes
  expect a.verdict.halt == b.verdict.halt
    or (a.verdict.halt?.fault is :misfit(_) and b.verdict.halt?.fault is :misfit(_))
  a.verdict.is_sound()
}

test "two figures at once have just their own troubles, and one verdict in either order" {
  set_time_limit(120s)
  (before, after) = each(
    ("", ""),
    ("2 turn alone; 8 robins allemande right", "8 partners allemande left"),
    ("8 star left", "8 neighbors allemande right"),
  )

  var passed = 0, flagged = 0
  for lead_in in samples.lead_ins() {
    for figure in samples.figures_at_once() {
      card = samples.card_with("{lead_in}; {before}", figure, 6, after)
      fitted = Card { ..card, tune: u32(card.calls.sum(call => call.beats)) }
      if expect_every_trouble(fitted, 5) > 0 { flagged += 1 }
      if expect_either_order(fitted, 5) { passed += 1 }
    }
  }

  expect passed > 10 and flagged > 100
}

test "the order of two figures never changes a generated dance's verdict" (
  first: Passage,
  rest: List<Passage>,
) {
  set_time_limit(120s)
  card = samples.card_of_passages(first, rest)
  for couples in 4..=7 { _ = expect_either_order(card, u32(couples)) }
}

// The numbers in any flags for being rushed.
fn beats_named(before: Str, line: Str) -> List<Int> {
  messages("{before}; {line}").flat_map(message => {
    words = message.cut_text(" is rushed: ").1 else ""
    words.trim_suffix(".").words().filter_map(word => word.to_int())
  })
}

// A flag that names only what the figure needs is read as asking for more than the line has.
test "a rushed line's flag accounts for the beats that the caller wrote" {
  (who, ending) = (each("partners", "neighbors", "ones", "twos"), each("", " to new neighbors"))
  before = each("", "4 {who} balance", "8 partners balance and swing")
  for beats in 1..=12 {
    expect beats_named(before, "{beats} {who} swing{ending}") == if beats < 4 { [4] } else { [] }
    if beats <= 4 { continue }
    for words in ["{who} balance and swing", "Balance and Swing your {who}"] {
      named = beats_named(before, "{beats} {words}{ending}")
      expect named == if beats < 8 { [4, beats - 4] } else { [] }
    }
  }
}

// Why the figure can't be danced after the lead-in, in its flag's words.
fn why_not(lead_in: Str, figure: figures.Figure) -> Text? {
  card = samples.card_with(lead_in, figure, 8)
  Outcome(card, 4, 1).verdict
    .flags(card)
    .filter_map(flag => flag.message.cut_text("can't be danced: ").1.map(why => "{why}"))
    .first()
}

test "a flag blames one side of a \"while\" only for what would stop it alone" {
  set_time_limit(120s)
  is_reversed = each(false, true)
  var meetings = 0
  for lead_in in samples.lead_ins() {
    for figure in samples.figures_at_once() {
      :at_once(a, b) = figure else panic("two figures")
      (first, second) = if is_reversed { (b, a) } else { (a, b) }
      together = why_not(lead_in, :at_once(first, second))
      if (why_not(lead_in, first) else why_not(lead_in, second)) is some(alone) {
        expect together == alone
      } else if together is some(why) {
        expect why == "both pairs are on diagonals, and would meet in the center."
        meetings += 1
      }
    }
  }

  // The ones are on a diagonal in 8 of the 24 ways to stand, and the robins in 8. Of each pair's 8
  // figures, 6 can use one.
  expect meetings == (8 + 8) * 6 * 6
}
