Untitled dance
4 couples, 14 beats, 2 times through

Couple 1's square after each call, the first time through (→ is counterclockwise)
Beat  Call                       Inside   Outside  L1's left  L1's right
   1  pass through               R2← L1→  L2← R1→  -          -
   5  robins allemande right     R2↘ L1→  L2← R1↖  -          -
  13  neighbors allemande right  R2→ L1←  L2→ R1←  -          R2

Encounters
Lark 1 met 2 dancers
  time 1: Robin 2 (pass through, allemande)
  time 2: Robin 4 (pass through, allemande)
Robin 1 met 4 dancers
  time 1: Lark 2 (pass through, allemande), Robin 2 (allemande)
  time 2: Lark 4 (pass through, allemande), Robin 4 (allemande)
Lark 2 met 2 dancers
  time 1: Robin 1 (pass through, allemande)
  time 2: Robin 3 (pass through, allemande)
Robin 2 met 4 dancers
  time 1: Lark 1 (pass through, allemande), Robin 1 (allemande)
  time 2: Lark 3 (pass through, allemande), Robin 3 (allemande)
Lark 3 met 2 dancers
  time 1: Robin 4 (pass through, allemande)
  time 2: Robin 2 (pass through, allemande)
Robin 3 met 4 dancers
  time 1: Lark 4 (pass through, allemande), Robin 4 (allemande)
  time 2: Lark 2 (pass through, allemande), Robin 2 (allemande)
Lark 4 met 2 dancers
  time 1: Robin 3 (pass through, allemande)
  time 2: Robin 1 (pass through, allemande)
Robin 4 met 4 dancers
  time 1: Lark 3 (pass through, allemande), Robin 3 (allemande)
  time 2: Lark 1 (pass through, allemande), Robin 1 (allemande)

FLAGGED: Line 4, "neighbors allemande right", doesn't connect: Lark 1 is facing away from it.
FLAGGED: Line 4, "neighbors allemande right", doesn't connect: Robin 2's right hand is still turning Robin 1 when Lark 1 needs it.
FLAGGED: Line 4, "neighbors allemande right", is rushed: it needs at least 4 beats.
