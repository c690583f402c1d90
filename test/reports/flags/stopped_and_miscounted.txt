Untitled dance
4 couples, 16 beats, stopped in time 1

Couple 1's square after each call, the first time through (→ is counterclockwise)
Beat  Call              Inside   Outside  L1's left  L1's right
   1  forward and back  L1→ R2←  R1→ L2←  -          R1

Encounters
Lark 1 met 1 dancer
  time 1: Robin 1 (forward and back)
Robin 1 met 1 dancer
  time 1: Lark 1 (forward and back)
Lark 2 met 1 dancer
  time 1: Robin 2 (forward and back)
Robin 2 met 1 dancer
  time 1: Lark 2 (forward and back)
Lark 3 met 1 dancer
  time 1: Robin 3 (forward and back)
Robin 3 met 1 dancer
  time 1: Lark 3 (forward and back)
Lark 4 met 1 dancer
  time 1: Robin 4 (forward and back)
Robin 4 met 1 dancer
  time 1: Lark 4 (forward and back)

FLAGGED: Line 3, "robins chain across", can't be danced: Robin 2 isn't on a lark's right.
FLAGGED: The calls take 12 beats and the tune has 16, which is 4 too few.
