import ./samples

test "the whole report for a short dance" {
  card = samples.card("title: Hello; beats: 12; 8 circle left; 4 pass through")
  text = report(card, Outcome(card, 5, 2))
  expect text.starts_with("""
    Hello
    5 couples, 12 beats, 2 times through

    Couple 1's square after each call, the first time through (→ is counterclockwise)
    Beat  Call          Inside   Outside  L1's left  L1's right
       1  circle left   L1↘ R2↙  R1↗ L2↖  R2         R1
       9  pass through  R2← L1→  L2← R1→  -          -

    Encounters
    Lark 1 met 3 dancers
      time 1: Robin 2 (circle, pass through), Robin 1 (circle)
      time 2: Robin 4 (circle, pass through), Robin 1 (circle)

    """)
  expect text.ends_with("""
    Robin 5 met 2 dancers
      time 1: nobody
      time 2: Lark 5 (circle), Lark 2 (circle, pass through)

    The figures connect, the beats add up, and everyone progresses.

    """)
}

test "a dance that stops at its first call still has a report" {
  card = samples.card("64 larks swing")
  text = report(card, Outcome(card, 4, 2))
  expect text.contains("stopped in time 1") and text.contains("Lark 1 met 0 dancers\nRobin 1")
}

test "whichever pair is called first, each dancer's encounters name only their own figure" {
  (call, larks, robins) = each(
    ("larks balance while robins do-si-do", "balance", "do-si-do"),
    ("robins balance while larks do-si-do", "do-si-do", "balance"),
  )

  card = samples.card("4 twos swap; 8 {call}")
  text = report(card, Outcome(card, 4, 1))
  expect text.contains("Lark 1 met 1 dancer\n  time 1: Lark 2 ({larks})\n")
  expect text.contains("Robin 1 met 1 dancer\n  time 1: Robin 2 ({robins})\n")
}
