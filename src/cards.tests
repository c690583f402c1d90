test "a card has a title, a tune and calls" {
  card = read_card("""
    # Written on the train.
    Title: Reel #2
    beats: 12  # a short tune

    8   Circle  Left
    4 pass through to new neighbors  # at last
    """)

  expect card.title == "Reel #2" and card.tune == 12
  expect card.calls == [
    Call { line: 5, beats: 8, words: "circle left", figure: :circle(:left, 4) },
    Call {
      line: 6,
      beats: 4,
      words: "pass through to new neighbors",
      figure: :pass_through(none),
      moves_on: :neighbors,
    },
  ]
}

test "the headings are optional, and a file from Windows is fine" {
  card = read_card("\u{feff}8 star left\r\n8 star right\r\n")
  expect card.title == "Untitled dance" and card.tune == 64 and card.calls.size == 2
}

test "a balance and swing is two calls" {
  calls = read_card("16 neighbors balance and swing to new neighbors").calls
  expect calls.map(call => (call.beats, call.figure, call.moves_on))
    == [(4, :balance(:neighbors), none), (12, :swing(:neighbors), :neighbors)]
  for beats in 1..=4 {
    expect read_card("{beats} balance and swing partner") fails Error.bad_line(1, :no_time_to_swing)
  }
}

test "anyone can balance and swing, with the words in either order" {
  who = each(figures.Who.all)
  words = each("{who.name} balance and swing", "Balance and Swing your {who.name}")
  expect read_card("9 {words}").calls.map(call => (call.beats, call.figure, call.moves_on))
    == [(4, :balance(who), none), (5, :swing(who), none)]
}

test "a balance and swing can't name another figure" {
  other = each("circle left", "balance the ring", "partners balance", "turn alone", "hey")
  words = each("{other} balance and swing", "balance and swing {other}", "{other}balance and swing")
  expect read_card("16 {words}") fails Error.bad_line(1, :words(..))
}

test "a mistake names its line" {
  expect read_card("# nothing\n") fails Error.no_calls
  expect read_card("\n8") fails Error.bad_line(2, :words(:unknown_figure(:sicilian)))
  expect read_card("beats: lots") fails Error.bad_line(1, :bad_tune)
  expect read_card("beats: 8\nbeats: 8") fails Error.bad_line(2, :twice("beats"))
  expect read_card("{each("", "0", "-8", "1.5", "99999999999")} circle left") fails Error.bad_line(
    1,
    :no_beats,
  )
}

test "a card with several mistakes is refused for an unknown formation, or else for the first" {
  card = "8 moonwalk\nbeats: lots\nFormation: Becket  # not yet\n"
  expect read_card(card) fails Error.bad_line(3, :bad_formation)
  expect read_card(card.replace("Becket", "Mixer")) fails Error.bad_line(1, :words(..))
  expect read_card("beats: 8\nbeats: lots") fails Error.bad_line(2, :twice("beats"))
  expect read_card("formation: mixer\nformation: becket") fails Error.bad_line(
    2,
    :twice("formation"),
  )
  expect read_card("4 balance and swing sideways") fails Error.bad_line(1, :no_time_to_swing)
}

test "a heading's name comes directly before its colon" {
  line = "{each("title", "beats", "formation")}{each("", " : 8", "#: 8")}"
  expect read_card(line) fails Error.bad_line(1, :no_beats)
}

test "a damaged card is read or refused, and never panics" (position: u8, insert: Text) {
  var text = "title: A\nbeats: 16\n8 larks allemande left 1 1/2\n8 balance and swing partner\n"
  text.insert(Int(position) % text.size, insert)
  card = read_card(text) catch _ { return }
  expect not card.calls.is_empty()
}

test "the formation can be on any line, and decides what the calls mean" {
  var lines: List<Text> = ["title: formation: square", "8 circle left", "# formation: sicilian"]
  expect read_card(lines.join("\n")).formation is :sicilian
  lines.insert(each(0..4), " Formation:  Mixer  # one circle")
  card = read_card(lines.join("\n"))
  expect card.formation is :mixer and card.calls.map(call => call.figure) == [:big_circle(:left)]
}

test "the formation is a known one, and is given once" {
  expect read_card(
    "8 partners promenade\nformation: {each("", "becket", "mixer mixer")}"
  ) fails Error.bad_line(2, :bad_formation)
  expect read_card(
    "formation: mixer\n8 circle left\nformation: {each("mixer", "sicilian")}"
  ) fails Error.bad_line(3, :twice("formation"))
}

test "any figure in a mixer can move on to new partners, and one for pairs to new neighbors" {
  card = read_card("""
    formation: mixer
    8 circle left to new partner
    8 grand right and left 3 to new neighbors
    16 neighbors balance and swing to new partners
    """)

  expect card.calls.map(call => call.moves_on) == [:partners, :neighbors, none, :partners]
  expect card.calls[2].words == "neighbors balance"
  for words in ["circle left", "balance the ring", "forward and back", "larks forward and back"] {
    expect read_card("formation: mixer\n8 {words} to new neighbors") fails Error.bad_line(
      2,
      :cant_move_on(:neighbors),
    )
  }
}

test "partners don't change in a Sicilian circle" {
  expect read_card(
    "8 neighbors {each("swing", "balance and swing")} to new partners"
  ) fails Error.bad_line(1, :cant_move_on(:partners))
}

test "a line with \"while\" is one call, which can move on only at its end" {
  expect read_card("8 Ones swing WHILE twos do-si-do to new neighbors  # for a while").calls == [
    Call {
      line: 1,
      beats: 8,
      words: "ones swing while twos do-si-do to new neighbors",
      figure: :at_once(:swing(:ones), :do_si_do(:twos, 2)),
      moves_on: :neighbors,
    },
  ]

  early = "8 ones swing to new neighbors while twos swing"
  expect read_card(early) fails Error.bad_line(1, :words(:unknown_word("to")))
}

test "a balance and swing can't be on either side of a \"while\", whatever its beats" {
  words = each("ones balance and swing while twos swing", "ones swing while balance and swing twos")
  expect read_card("{each(2, 16)} {words}") fails Error.bad_line(1, :words(:not_for_two))
}

// That's why --out can replace such a file.
test "nothing that's empty or begins with <svg is a card" (rest: Text) {
  expect read_card("") fails Error.no_calls
  expect read_card("<svg{rest}\n64 pass through") fails Error.bad_line(..)
}
