MONDAY MORNING ON THE MOUNTAIN
4 couples, 4 beats, 1 time through

Couple 1's square after each call, the first time through (→ is counterclockwise)
Beat  Call          Inside   Outside  L1's left  L1's right
   1  pass through  R2← L1→  L2← R1→  -          -

Encounters
Lark 1 met 1 dancer
  time 1: Robin 2 (pass through)
Robin 1 met 1 dancer
  time 1: Lark 2 (pass through)
Lark 2 met 1 dancer
  time 1: Robin 1 (pass through)
Robin 2 met 1 dancer
  time 1: Lark 1 (pass through)
Lark 3 met 1 dancer
  time 1: Robin 4 (pass through)
Robin 3 met 1 dancer
  time 1: Lark 4 (pass through)
Lark 4 met 1 dancer
  time 1: Robin 3 (pass through)
Robin 4 met 1 dancer
  time 1: Lark 3 (pass through)

The figures connect, the beats add up, and everyone progresses.
