Untitled dance
4 couples, 8 beats, 1 time through

Couple 1's square after each call, the first time through (→ is counterclockwise)
Beat  Call                             Inside   Outside  L1's left  L1's right
   1  neighbors allemande right 1 1/2  R2→ L1←  L2→ R1←  -          R2

Encounters
Lark 1 met 1 dancer
  time 1: Robin 2 (allemande)
Robin 1 met 1 dancer
  time 1: Lark 2 (allemande)
Lark 2 met 1 dancer
  time 1: Robin 1 (allemande)
Robin 2 met 1 dancer
  time 1: Lark 1 (allemande)
Lark 3 met 1 dancer
  time 1: Robin 4 (allemande)
Robin 3 met 1 dancer
  time 1: Lark 4 (allemande)
Lark 4 met 1 dancer
  time 1: Robin 3 (allemande)
Robin 4 met 1 dancer
  time 1: Lark 3 (allemande)

FLAGGED: Line 2, "neighbors allemande right 1 1/2", doesn't connect: Robin 4's right hand is still turning Lark 3 when Lark 1 needs it.
