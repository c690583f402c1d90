import vectors { vec2 }
import ./dancers { Couples }
import ./samples { picture_of, wordy_calls, wordy_cards }
import ./typeset { Line }

test "a long call's caption can be read with 9 couples" {
  words = "larks allemande left 1 1/2 while robins do-si-do 1 1/2"
  lines = typeset.captions(picture_of(samples.card("4 ones swap; 8 {words}"), 9, times: 1))[2]
  expect lines.map(line => line.words).join(" ") == words
  expect every line in lines { line.size >= 14 and not line.words.starts_with("1/2") }
}

// The line is in the room, and either inside the ring or below it.
fn is_clear(line: Line, floor_edges: (F64, F64)) -> Bool {
  (inner, outer) = floor_edges
  furthest = vec2(max(420 - line.left, line.right - 420), max(420 - line.top, line.bottom - 420))
  furthest.length() < inner or (line.top > 420 + outer and furthest.x < 420 and furthest.y < 420)
}

// Puts lines back together. One that ends with a comma may or may not have had a space after it.
fn rejoined(lines: [Text]) -> Text { lines.join(" ").replace(", ", ",") }

// Checks the opening words, the one call, the count and the closing words. Returns the last.
fn expect_readable_captions(card: Card, couples: Couples) -> Text {
  svg = picture_of(card, couples, times: 1)
  (shown, edges) = (typeset.captions(svg), typeset.floor_edges(svg))
  (counts, captions) = (shown.filter(is_count), shown.filter(lines => not is_count(lines)))
  [_, call, ending] = captions else panic("three captions")
  expect rejoined(call.map(line => line.words)) == rejoined([card.calls[0].words])
  for index, lines in captions {
    is_long = index == 1 and card.calls[0].words.char_count() > 80
    for at, line in lines {
      expect line.size >= 14 or (is_long and line.size > 0)
      expect is_clear(line, edges)
      expect counts.all(count => line.bottom < count[0].top)
      if at > 0 { expect lines[at - 1].bottom <= line.top }
    }
  }

  ending.map(line => line.words).join(" ")
}

fn is_count(lines: List<Line>) -> Bool { lines[0].words == "time 1 of 1" }

test "every caption is whole and clear, and at least 14 pixels if it has up to 80 characters" {
  set_time_limit(120s)

  // The caption moves inside the ring at 7 couples in a mixer, and otherwise at 9.
  couples: Couples = each(4, 6, 7, 8, 9, 10, 11, 15, 40)
  var endings = Set<Text>()
  for card in wordy_cards(each("around ", "a ", "hand, ", "around,")) {
    endings.add(expect_readable_captions(card, couples))
  }

  expect endings.has("the next figure can't be danced") and endings.has("no progression")
  expect endings.has("thank your partner")
}

type Filler = the | your | by | a | hand | times | around | comma

test "a call that's filled out to 80 characters in any way has a whole, clear, readable caption" (
  call: u8,
  additions: List<(u8, Filler)>,
) {
  set_time_limit(120s)
  (formation, plain) = wordy_calls[Int(call) % wordy_calls.size]
  (figure, ending) = plain.cut_text(" to new ")
  var words = figure.words().map(word => "{word}"), length = plain.char_count()
  for (at, filler) in additions + List.filled(80, (0, Filler.around)) {
    word = if filler is :comma { "," } else { filler.name }
    if length + 1 + word.size > 80 { continue }
    words.insert(Int(at) % words.size, word)
    length += 1 + word.size
  }

  if ending is some(whom) { words.push("to new {whom}") }
  card = samples.card("formation: {formation}; 1 {words.join(" ")}")
  for couples in 7..=9 { _ = expect_readable_captions(card, u32(couples)) }
}
