Lucky Seven
6 couples, 64 beats, stopped in time 1

Lark 1's part of the circle after each call, the first time through (→ is counterclockwise, ↑ is the center)
Beat  Call                                    Circle       L1's left  L1's right
   1  circle left                             R6↑ L1↑ R1↑  R6         R1
   9  circle right                            R6↑ L1↑ R1↑  R6         R1
  17  forward and back                        R6↑ L1↑ R1↑  R6         R1
  25  partners do-si-do                       R6↑ L1↑ R1↑  -          -
  33  grand right and left 6 to new partners  R6← L1→ R1←  R6         -

Encounters
Lark 1 met 6 dancers
  time 1: Robin 6 (circle, forward and back, grand right and left), Robin 1 (circle, forward and back, do-si-do, grand right and left), Robin 2 (grand right and left), Robin 3 (grand right and left), Robin 4 (grand right and left), Robin 5 (grand right and left)
Robin 1 met 6 dancers
  time 1: Lark 1 (circle, forward and back, do-si-do, grand right and left), Lark 2 (circle, forward and back, grand right and left), Lark 6 (grand right and left), Lark 5 (grand right and left), Lark 4 (grand right and left), Lark 3 (grand right and left)
Lark 2 met 6 dancers
  time 1: Robin 1 (circle, forward and back, grand right and left), Robin 2 (circle, forward and back, do-si-do, grand right and left), Robin 3 (grand right and left), Robin 4 (grand right and left), Robin 5 (grand right and left), Robin 6 (grand right and left)
Robin 2 met 6 dancers
  time 1: Lark 2 (circle, forward and back, do-si-do, grand right and left), Lark 3 (circle, forward and back, grand right and left), Lark 1 (grand right and left), Lark 6 (grand right and left), Lark 5 (grand right and left), Lark 4 (grand right and left)
Lark 3 met 6 dancers
  time 1: Robin 2 (circle, forward and back, grand right and left), Robin 3 (circle, forward and back, do-si-do, grand right and left), Robin 4 (grand right and left), Robin 5 (grand right and left), Robin 6 (grand right and left), Robin 1 (grand right and left)
Robin 3 met 6 dancers
  time 1: Lark 3 (circle, forward and back, do-si-do, grand right and left), Lark 4 (circle, forward and back, grand right and left), Lark 2 (grand right and left), Lark 1 (grand right and left), Lark 6 (grand right and left), Lark 5 (grand right and left)
Lark 4 met 6 dancers
  time 1: Robin 3 (circle, forward and back, grand right and left), Robin 4 (circle, forward and back, do-si-do, grand right and left), Robin 5 (grand right and left), Robin 6 (grand right and left), Robin 1 (grand right and left), Robin 2 (grand right and left)
Robin 4 met 6 dancers
  time 1: Lark 4 (circle, forward and back, do-si-do, grand right and left), Lark 5 (circle, forward and back, grand right and left), Lark 3 (grand right and left), Lark 2 (grand right and left), Lark 1 (grand right and left), Lark 6 (grand right and left)
Lark 5 met 6 dancers
  time 1: Robin 4 (circle, forward and back, grand right and left), Robin 5 (circle, forward and back, do-si-do, grand right and left), Robin 6 (grand right and left), Robin 1 (grand right and left), Robin 2 (grand right and left), Robin 3 (grand right and left)
Robin 5 met 6 dancers
  time 1: Lark 5 (circle, forward and back, do-si-do, grand right and left), Lark 6 (circle, forward and back, grand right and left), Lark 4 (grand right and left), Lark 3 (grand right and left), Lark 2 (grand right and left), Lark 1 (grand right and left)
Lark 6 met 6 dancers
  time 1: Robin 5 (circle, forward and back, grand right and left), Robin 6 (circle, forward and back, do-si-do, grand right and left), Robin 1 (grand right and left), Robin 2 (grand right and left), Robin 3 (grand right and left), Robin 4 (grand right and left)
Robin 6 met 6 dancers
  time 1: Lark 6 (circle, forward and back, do-si-do, grand right and left), Lark 1 (circle, forward and back, grand right and left), Lark 5 (grand right and left), Lark 4 (grand right and left), Lark 3 (grand right and left), Lark 2 (grand right and left)

FLAGGED: Line 8, "grand right and left 6 to new partners", fails to progress: Lark 1 still has Robin 1 as a partner.
