Untitled dance
4 couples, 16 beats, 2 times through

Couple 1's square after each call, the first time through (→ is counterclockwise)
Beat  Call              Inside   Outside  L1's left  L1's right
   1  ones swap places  R1↓ R2←  L1↑ L2←  -          -
   5  partners swing    L1→ R2←  R1→ L2←  R1         R1
  13  pass through      R2← L1→  L2← R1→  -          -

Encounters
Lark 1 met 3 dancers
  time 1: Robin 1 (swap, swing), Robin 2 (pass through)
  time 2: Robin 1 (swap, swing), Robin 4 (pass through)
Robin 1 met 3 dancers
  time 1: Lark 1 (swap, swing), Lark 2 (pass through)
  time 2: Lark 1 (swap, swing), Lark 4 (pass through)
Lark 2 met 3 dancers
  time 1: Robin 2 (swing), Robin 1 (pass through)
  time 2: Robin 2 (swing), Robin 3 (pass through)
Robin 2 met 3 dancers
  time 1: Lark 2 (swing), Lark 1 (pass through)
  time 2: Lark 2 (swing), Lark 3 (pass through)
Lark 3 met 3 dancers
  time 1: Robin 3 (swap, swing), Robin 4 (pass through)
  time 2: Robin 3 (swap, swing), Robin 2 (pass through)
Robin 3 met 3 dancers
  time 1: Lark 3 (swap, swing), Lark 4 (pass through)
  time 2: Lark 3 (swap, swing), Lark 2 (pass through)
Lark 4 met 3 dancers
  time 1: Robin 4 (swing), Robin 3 (pass through)
  time 2: Robin 4 (swing), Robin 1 (pass through)
Robin 4 met 3 dancers
  time 1: Lark 4 (swing), Lark 3 (pass through)
  time 2: Lark 4 (swing), Lark 1 (pass through)

The figures connect, the beats add up, and everyone progresses.
