import ./picture
import ./ring { Couples }
import ./samples
import ./typeset

fn drawn(card: Card, couples: Couples = 4) -> Text {
  picture.draw(card, Outcome(card, couples, 1), 120)
}

fn expect_whole_title(title: Str) {
  svg = drawn(Card { ..samples.card("beats: 2; 2 pass through"), title })
  line = typeset.card_lines(svg)[0]
  expect line.words.char_count() == title.char_count() and line.size > 0
  expect line.right <= typeset.picture_width(svg)
}

test "a title in capitals isn't cut off" { expect_whole_title("MONDAY MORNING ON THE MOUNTAIN") }

test "nor is a title of any one ASCII character, however long" {
  set_time_limit(120s)
  length = each(1, 16, 30, 31, 100, 1000, 29_000)
  for code in 0..128 { expect_whole_title("{Char(u8(code))}".repeat(length)) }
}

test "nor is any other title in ASCII" (codes: List<u8>, copies: u8) {
  title = codes.map(code => "{Char(code % 128)}").join("")
  expect_whole_title(title.repeat(1 + copies % 8))
}

// Calls with the widest words that a card can have, in each formation.
const wordy_calls = [
  ("sicilian", "larks allemande left 1 1/2 while robins do-si-do 1 1/2"),
  ("sicilian", "robins california twirl while larks allemande right 1½ to new neighbors"),
  ("sicilian", "neighbors allemande right 2000000001 ½ to new neighbors"),
  ("sicilian", "hey"),
  ("mixer", "neighbors promenade to new neighbors"),
  ("mixer", "neighbors grand right and left 32 to new partners"),
]

// Cards of one call, which is made longer and longer by starting it with words that don't matter.
fn wordy_cards(filler: Str) -> List<Card> {
  wordy_calls.flat_map(((formation, words)) => {
    [0, 1, 2, 3, 4, 6, 8, 11, 25].map(count => {
      samples.card("formation: {formation}; 1 {filler.repeat(count)}{words}")
    })
  })
}

test "no call or flag runs off the picture either" {
  set_time_limit(120s)
  for card in wordy_cards(each("around ", "a ", "hand, ", "around,")) {
    svg = drawn(card)
    expect typeset.card_lines(svg).filter(line => line.right > typeset.picture_width(svg)) == []
  }
}

test "a long call's caption can be read with 9 couples" {
  words = "larks allemande left 1 1/2 while robins do-si-do 1 1/2"
  lines = typeset.captions(drawn(samples.card("4 ones swap; 8 {words}"), 9))[2]
  expect lines.map(line => line.words).join(" ") == words
  expect every line in lines { line.size >= 14 }
}
