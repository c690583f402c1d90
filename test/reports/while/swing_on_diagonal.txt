Untitled dance
4 couples, 16 beats, stopped in time 1

Couple 1's square after each call, the first time through (→ is counterclockwise)
Beat  Call               Inside   Outside  L1's left  L1's right
   1  ones swap places   R1↓ R2←  L1↑ L2←  -          -
   5  larks swap places  R1↓ R2←  L2→ L1←  -          -

Encounters
Lark 1 met 2 dancers
  time 1: Robin 1 (swap), Lark 2 (swap)
Robin 1 met 1 dancer
  time 1: Lark 1 (swap)
Lark 2 met 1 dancer
  time 1: Lark 1 (swap)
Robin 2 met 0 dancers
  time 1: nobody
Lark 3 met 2 dancers
  time 1: Robin 3 (swap), Lark 4 (swap)
Robin 3 met 1 dancer
  time 1: Lark 3 (swap)
Lark 4 met 1 dancer
  time 1: Lark 3 (swap)
Robin 4 met 0 dancers
  time 1: nobody

FLAGGED: Line 4, "twos do-si-do while ones swing", can't be danced: Robin 1 and Lark 1 are on a diagonal.
