Untitled dance
5 couples, 20 beats, stopped in time 1

Couple 1's square after each call, the first time through (→ is counterclockwise)
Beat  Call                           Inside   Outside  L1's left  L1's right
   1  pass through to new neighbors  R2← L1→  L2← R1→  -          -
   5  pass through to new neighbors  R4← L1→  L4← R1→  -          -
   9  star left                      waiting
  17  pass through                   waiting

Encounters
Lark 1 met 2 dancers
  time 1: Robin 2 (pass through), Robin 4 (pass through)
Robin 1 met 2 dancers
  time 1: Lark 2 (pass through), Lark 4 (pass through)
Lark 2 met 4 dancers
  time 1: Robin 1 (pass through), Robin 5 (pass through), Lark 3 (star), Robin 3 (pass through)
Robin 2 met 4 dancers
  time 1: Lark 1 (pass through), Lark 5 (pass through), Robin 3 (star), Lark 3 (pass through)
Lark 3 met 3 dancers
  time 1: Robin 4 (pass through), Lark 2 (star), Robin 2 (pass through)
Robin 3 met 3 dancers
  time 1: Lark 4 (pass through), Robin 2 (star), Lark 2 (pass through)
Lark 4 met 4 dancers
  time 1: Robin 3 (pass through), Robin 1 (pass through), Lark 5 (star), Robin 5 (pass through)
Robin 4 met 4 dancers
  time 1: Lark 3 (pass through), Lark 1 (pass through), Robin 5 (star), Lark 5 (pass through)
Lark 5 met 3 dancers
  time 1: Robin 2 (pass through), Lark 4 (star), Robin 4 (pass through)
Robin 5 met 3 dancers
  time 1: Lark 2 (pass through), Robin 4 (star), Lark 4 (pass through)

FLAGGED: Line 5, "pass through", fails to progress: Robin 4 still has Lark 3 as a neighbor.
