import ./picture
import ./ring { Couples }
import ./samples
import ./typeset

fn drawn(card: Card, couples: Couples = 4) -> Text {
  picture.draw(card, Outcome(card, couples, 1), 120)
}

fn expect_whole_title(title: Str) {
  svg = drawn(Card { ..samples.card("beats: 2; 2 pass through"), title })
  line = typeset.card_lines(svg)[0]
  expect line.words.char_count() == title.char_count() and line.size > 0
  expect line.right <= typeset.picture_width(svg)
}

test "a title in capitals isn't cut off" { expect_whole_title("MONDAY MORNING ON THE MOUNTAIN") }
