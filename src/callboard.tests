import ./samples { picture_of, wordy_cards }
import ./typeset

fn expect_whole_title(title: Str) {
  svg = picture_of(Card { ..samples.card("beats: 2; 2 pass through"), title }, times: 1)
  line = typeset.card_lines(svg)[0]
  expect line.words.char_count() == title.char_count() and line.size > 0
  expect line.right <= typeset.picture_width(svg)
}

test "a title in capitals isn't cut off" { expect_whole_title("MONDAY MORNING ON THE MOUNTAIN") }

test "a title of any one ASCII character isn't cut off, however long it is" {
  set_time_limit(120s)
  length = each(1, 16, 30, 31, 100, 1000, 29_000)
  for code in 0..128 { expect_whole_title("{Char(u8(code))}".repeat(length)) }
}

test "a generated title in ASCII isn't cut off" (codes: List<u8>, copies: u8) {
  title = codes.map(code => "{Char(code % 128)}").join("")
  expect_whole_title(title.repeat(1 + copies % 8))
}

test "no call or flag runs off the picture" {
  set_time_limit(120s)
  for card in wordy_cards(each("around ", "a ", "hand, ", "around,")) {
    svg = picture_of(card, times: 1)
    expect typeset.card_lines(svg).filter(line => line.right > typeset.picture_width(svg)) == []
  }
}
