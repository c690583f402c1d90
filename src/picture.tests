import ./samples
import ./ring

fn drawn(lines: Str, couples: ring.Couples = 4) -> Text {
  card = samples.card(lines)
  draw(card, walks.walk(card, couples, 2), 120)
}

// The values of each animation whose tag contains `marker`.
fn animations(svg: Str, marker: Str) -> List<List<Text>> {
  svg.lines().filter(line => line.contains(marker)).map(line => {
    values = line.cut_text("values=\"").1 else panic("an animation has values")
    values.cut('"').0.split(';').map(value => "{value}")
  })
}

test "everyone has a frame for each quarter beat, and the loop lasts as long as the music" {
  svg = drawn(samples.millrace, 5)
  beats = 2 + 2 * 64 + 6
  for marker in ["type=\"translate\"", "type=\"rotate\"", "attributeName=\"points\""] {
    expect animations(svg, marker).map(values => values.size) == List.filled(10, 4 * beats + 1)
  }

  expect svg.count("dur=\"68.000s\"") == svg.count("dur=")
}

test "in the last frame of a pass through, a couple has gone counterclockwise" {
  lark = animations(drawn("4 pass through"), "type=\"translate\"")[0]
  expect [lark[0], lark[4 * 6], lark[lark.size - 1]] == ["32 103", "103 -32", "-32 -103"]
}

test "nobody spins the long way round between frames" {
  for angles in animations(drawn(samples.millrace), "type=\"rotate\"") {
    turns = angles.map(angle => angle.to_int() else panic("a whole number of degrees"))
    expect every frame in 1..turns.size { (turns[frame] - turns[frame - 1]).abs() < 120 }
  }
}

test "a title can't add markup" {
  expect not drawn("title: <script>&; 64 pass through").contains("<script")
}
