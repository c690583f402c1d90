Lucky Seven
8 couples, 64 beats, 1 time through

Lark 1's part of the circle after each call, the first time through (→ is counterclockwise, ↑ is the center)
Beat  Call                                    Circle       L1's left  L1's right
   1  circle left                             R8↑ L1↑ R1↑  R8         R1
   9  circle right                            R8↑ L1↑ R1↑  R8         R1
  17  forward and back                        R8↑ L1↑ R1↑  R8         R1
  25  partners do-si-do                       R8↑ L1↑ R1↑  -          -
  33  grand right and left 6 to new partners  R6← L1→ R7←  R6         -
  49  partners balance                        R6← L1→ R7←  R7         R7
  53  partners swing                          R6↑ L1↑ R7↑  R7         R7

Encounters
Lark 1 met 8 dancers
  time 1: Robin 8 (circle, forward and back), Robin 1 (circle, forward and back, do-si-do, grand right and left), Robin 2 (grand right and left), Robin 3 (grand right and left), Robin 4 (grand right and left), Robin 5 (grand right and left), Robin 6 (grand right and left), Robin 7 (balance, swing)
Robin 1 met 8 dancers
  time 1: Lark 1 (circle, forward and back, do-si-do, grand right and left), Lark 2 (circle, forward and back), Lark 8 (grand right and left), Lark 7 (grand right and left), Lark 6 (grand right and left), Lark 5 (grand right and left), Lark 4 (grand right and left), Lark 3 (balance, swing)
Lark 2 met 8 dancers
  time 1: Robin 1 (circle, forward and back), Robin 2 (circle, forward and back, do-si-do, grand right and left), Robin 3 (grand right and left), Robin 4 (grand right and left), Robin 5 (grand right and left), Robin 6 (grand right and left), Robin 7 (grand right and left), Robin 8 (balance, swing)
Robin 2 met 8 dancers
  time 1: Lark 2 (circle, forward and back, do-si-do, grand right and left), Lark 3 (circle, forward and back), Lark 1 (grand right and left), Lark 8 (grand right and left), Lark 7 (grand right and left), Lark 6 (grand right and left), Lark 5 (grand right and left), Lark 4 (balance, swing)
Lark 3 met 8 dancers
  time 1: Robin 2 (circle, forward and back), Robin 3 (circle, forward and back, do-si-do, grand right and left), Robin 4 (grand right and left), Robin 5 (grand right and left), Robin 6 (grand right and left), Robin 7 (grand right and left), Robin 8 (grand right and left), Robin 1 (balance, swing)
Robin 3 met 8 dancers
  time 1: Lark 3 (circle, forward and back, do-si-do, grand right and left), Lark 4 (circle, forward and back), Lark 2 (grand right and left), Lark 1 (grand right and left), Lark 8 (grand right and left), Lark 7 (grand right and left), Lark 6 (grand right and left), Lark 5 (balance, swing)
Lark 4 met 8 dancers
  time 1: Robin 3 (circle, forward and back), Robin 4 (circle, forward and back, do-si-do, grand right and left), Robin 5 (grand right and left), Robin 6 (grand right and left), Robin 7 (grand right and left), Robin 8 (grand right and left), Robin 1 (grand right and left), Robin 2 (balance, swing)
Robin 4 met 8 dancers
  time 1: Lark 4 (circle, forward and back, do-si-do, grand right and left), Lark 5 (circle, forward and back), Lark 3 (grand right and left), Lark 2 (grand right and left), Lark 1 (grand right and left), Lark 8 (grand right and left), Lark 7 (grand right and left), Lark 6 (balance, swing)
Lark 5 met 8 dancers
  time 1: Robin 4 (circle, forward and back), Robin 5 (circle, forward and back, do-si-do, grand right and left), Robin 6 (grand right and left), Robin 7 (grand right and left), Robin 8 (grand right and left), Robin 1 (grand right and left), Robin 2 (grand right and left), Robin 3 (balance, swing)
Robin 5 met 8 dancers
  time 1: Lark 5 (circle, forward and back, do-si-do, grand right and left), Lark 6 (circle, forward and back), Lark 4 (grand right and left), Lark 3 (grand right and left), Lark 2 (grand right and left), Lark 1 (grand right and left), Lark 8 (grand right and left), Lark 7 (balance, swing)
Lark 6 met 8 dancers
  time 1: Robin 5 (circle, forward and back), Robin 6 (circle, forward and back, do-si-do, grand right and left), Robin 7 (grand right and left), Robin 8 (grand right and left), Robin 1 (grand right and left), Robin 2 (grand right and left), Robin 3 (grand right and left), Robin 4 (balance, swing)
Robin 6 met 8 dancers
  time 1: Lark 6 (circle, forward and back, do-si-do, grand right and left), Lark 7 (circle, forward and back), Lark 5 (grand right and left), Lark 4 (grand right and left), Lark 3 (grand right and left), Lark 2 (grand right and left), Lark 1 (grand right and left), Lark 8 (balance, swing)
Lark 7 met 8 dancers
  time 1: Robin 6 (circle, forward and back), Robin 7 (circle, forward and back, do-si-do, grand right and left), Robin 8 (grand right and left), Robin 1 (grand right and left), Robin 2 (grand right and left), Robin 3 (grand right and left), Robin 4 (grand right and left), Robin 5 (balance, swing)
Robin 7 met 8 dancers
  time 1: Lark 7 (circle, forward and back, do-si-do, grand right and left), Lark 8 (circle, forward and back), Lark 6 (grand right and left), Lark 5 (grand right and left), Lark 4 (grand right and left), Lark 3 (grand right and left), Lark 2 (grand right and left), Lark 1 (balance, swing)
Lark 8 met 8 dancers
  time 1: Robin 7 (circle, forward and back), Robin 8 (circle, forward and back, do-si-do, grand right and left), Robin 1 (grand right and left), Robin 2 (grand right and left), Robin 3 (grand right and left), Robin 4 (grand right and left), Robin 5 (grand right and left), Robin 6 (balance, swing)
Robin 8 met 8 dancers
  time 1: Lark 8 (circle, forward and back, do-si-do, grand right and left), Lark 1 (circle, forward and back), Lark 7 (grand right and left), Lark 6 (grand right and left), Lark 5 (grand right and left), Lark 4 (grand right and left), Lark 3 (grand right and left), Lark 2 (balance, swing)

First partners are back together after 4 times through.
The figures connect, the beats add up, and everyone progresses.
