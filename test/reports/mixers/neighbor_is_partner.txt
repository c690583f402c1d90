Untitled dance
4 couples, 24 beats, stopped in time 1

Lark 1's part of the circle after each call, the first time through (→ is counterclockwise, ↑ is the center)
Beat  Call                                             Circle       L1's left  L1's right
   1  partners allemande right 1 1/2 to new neighbors  R1↑ L1↑ R2↑  -          R1
   9  neighbors allemande left to new neighbors        R1↑ L1↑ R2↑  R2         -

Encounters
Lark 1 met 2 dancers
  time 1: Robin 1 (allemande), Robin 2 (allemande)
Robin 1 met 2 dancers
  time 1: Lark 1 (allemande), Lark 4 (allemande)
Lark 2 met 2 dancers
  time 1: Robin 2 (allemande), Robin 3 (allemande)
Robin 2 met 2 dancers
  time 1: Lark 2 (allemande), Lark 1 (allemande)
Lark 3 met 2 dancers
  time 1: Robin 3 (allemande), Robin 4 (allemande)
Robin 3 met 2 dancers
  time 1: Lark 3 (allemande), Lark 2 (allemande)
Lark 4 met 2 dancers
  time 1: Robin 4 (allemande), Robin 1 (allemande)
Robin 4 met 2 dancers
  time 1: Lark 4 (allemande), Lark 3 (allemande)

FLAGGED: Line 4, "neighbors allemande left to new neighbors", fails to progress: Lark 1 comes back to Robin 1.
