Untitled dance
4 couples, 16 beats, stopped in time 1

Lark 1's part of the circle after each call, the first time through (→ is counterclockwise, ↑ is the center)
Beat  Call             Circle       L1's left  L1's right
   1  neighbors swing  R3↑ L1↑ R4↑  R4         R4

Encounters
Lark 1 met 1 dancer
  time 1: Robin 4 (swing)
Robin 1 met 1 dancer
  time 1: Lark 2 (swing)
Lark 2 met 1 dancer
  time 1: Robin 1 (swing)
Robin 2 met 1 dancer
  time 1: Lark 3 (swing)
Lark 3 met 1 dancer
  time 1: Robin 2 (swing)
Robin 3 met 1 dancer
  time 1: Lark 4 (swing)
Lark 4 met 1 dancer
  time 1: Robin 3 (swing)
Robin 4 met 1 dancer
  time 1: Lark 1 (swing)

FLAGGED: Line 4, "partners promenade", can't be danced: Lark 1 and Robin 1 aren't next to each other.
