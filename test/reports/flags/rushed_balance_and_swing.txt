Untitled dance
4 couples, 17 beats, 2 times through

Couple 1's square after each call, the first time through (→ is counterclockwise)
Beat  Call              Inside   Outside  L1's left  L1's right
   1  partners balance  L1↓ R2↓  R1↑ L2↑  R1         R1
   5  partners swing    L1→ R2←  R1→ L2←  R1         R1
   7  partners balance  L1↓ R2↓  R1↑ L2↑  R1         R1
  11  partners swing    L1→ R2←  R1→ L2←  R1         R1
  14  pass through      R2← L1→  L2← R1→  -          -

Encounters
Lark 1 met 3 dancers
  time 1: Robin 1 (balance, swing), Robin 2 (pass through)
  time 2: Robin 1 (balance, swing), Robin 4 (pass through)
Robin 1 met 3 dancers
  time 1: Lark 1 (balance, swing), Lark 2 (pass through)
  time 2: Lark 1 (balance, swing), Lark 4 (pass through)
Lark 2 met 3 dancers
  time 1: Robin 2 (balance, swing), Robin 1 (pass through)
  time 2: Robin 2 (balance, swing), Robin 3 (pass through)
Robin 2 met 3 dancers
  time 1: Lark 2 (balance, swing), Lark 1 (pass through)
  time 2: Lark 2 (balance, swing), Lark 3 (pass through)
Lark 3 met 3 dancers
  time 1: Robin 3 (balance, swing), Robin 4 (pass through)
  time 2: Robin 3 (balance, swing), Robin 2 (pass through)
Robin 3 met 3 dancers
  time 1: Lark 3 (balance, swing), Lark 4 (pass through)
  time 2: Lark 3 (balance, swing), Lark 2 (pass through)
Lark 4 met 3 dancers
  time 1: Robin 4 (balance, swing), Robin 3 (pass through)
  time 2: Robin 4 (balance, swing), Robin 1 (pass through)
Robin 4 met 3 dancers
  time 1: Lark 4 (balance, swing), Lark 3 (pass through)
  time 2: Lark 4 (balance, swing), Lark 1 (pass through)

FLAGGED: Line 2, "partners swing", is rushed: it needs at least 4 beats, and the balance leaves it 2.
FLAGGED: Line 4, "partners swing", is rushed: it needs at least 4 beats.
