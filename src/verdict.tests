import ./samples

fn messages(lines: Str) -> List<Text> {
  card = samples.card(lines)
  flags(card, walks.walk(card, 6, 2)).map(flag => flag.message)
}

expect messages(samples.millrace).is_empty()

test "every flag is reported at once" {
  expect messages(samples.first_draft) == [
    "Line 6, \"partners allemande right\", doesn't connect: Robin 2's right hand is still turning Lark 1 when Lark 2 needs it.",
    "Line 11, \"circle right 1/4\", fails to progress: it leaves Robin 1 on the left of their partner.",
    "The calls take 62 beats and the tune has 64, which is 2 too few.",
  ]
}

test "each kind of flag names the dancers" {
  expect messages("beats: 4; 5 circle left") == [
    "Line 2, \"circle left\", is rushed: it needs at least 6 beats.",
    "Line 2, \"circle left\", fails to progress: Lark 1 still has Robin 2 as a neighbor.",
    "The calls take 5 beats and the tune has 4, which is 1 too many.",
  ]
  expect messages("64 chain across")
    == ["Line 1, \"chain across\", can't be danced: Robin 2 isn't on a lark's right."]
  expect messages("32 ones swap; 32 neighbors swing")
    == ["Line 2, \"neighbors swing\", can't be danced: Robin 2 and Lark 1 are on a diagonal."]
}

test "a robin on their lark's right can twirl, though they were looking at the center" {
  who = each("larks", "robins")
  twirl = "4 pass through; 8 {who} allemande right; 4 california twirl; 4 partners swap"
  expect messages("beats: 20; {twirl}") == []
}
