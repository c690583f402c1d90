Untitled dance
4 couples, 24 beats, stopped in time 1

Couple 1's square after each call, the first time through (→ is counterclockwise)
Beat  Call                       Inside   Outside  L1's left  L1's right
   1  neighbors allemande right  L1→ R2←  R1→ L2←  -          R2
   9  star left                  L1↘ R2↙  R1↗ L2↖  L2         -
  17  partners allemande right   L1↓ R2↓  R1↑ L2↑  -          R1

Encounters
Lark 1 met 3 dancers
  time 1: Robin 2 (allemande), Lark 2 (star), Robin 1 (allemande)
Robin 1 met 3 dancers
  time 1: Lark 2 (allemande), Robin 2 (star), Lark 1 (allemande)
Lark 2 met 3 dancers
  time 1: Robin 1 (allemande), Lark 1 (star), Robin 2 (allemande)
Robin 2 met 3 dancers
  time 1: Lark 1 (allemande), Robin 1 (star), Lark 2 (allemande)
Lark 3 met 3 dancers
  time 1: Robin 4 (allemande), Lark 4 (star), Robin 3 (allemande)
Robin 3 met 3 dancers
  time 1: Lark 4 (allemande), Robin 4 (star), Lark 3 (allemande)
Lark 4 met 3 dancers
  time 1: Robin 3 (allemande), Lark 3 (star), Robin 4 (allemande)
Robin 4 met 3 dancers
  time 1: Lark 3 (allemande), Robin 3 (star), Lark 4 (allemande)

FLAGGED: Line 4, "partners allemande right", fails to progress: Lark 1 still has Robin 2 as a neighbor.
