Twirl and Swing
4 couples, 12 beats, 1 time through

Couple 1's square after each call, the first time through (→ is counterclockwise)
Beat  Call                                    Inside   Outside  L1's left  L1's right
   1  pass through along                      R2← L1→  L2← R1→  -          -
   5  ones california twirl while twos swing  L2→ R1←  R2→ L1←  -          R1
   9  partners swap places                    R2↓ L1↓  L2↑ R1↑  -          -

Encounters
Lark 1 met 2 dancers
  time 1: Robin 2 (pass through), Robin 1 (twirl, swap)
Robin 1 met 2 dancers
  time 1: Lark 2 (pass through), Lark 1 (twirl, swap)
Lark 2 met 2 dancers
  time 1: Robin 1 (pass through), Robin 2 (swing, swap)
Robin 2 met 2 dancers
  time 1: Lark 1 (pass through), Lark 2 (swing, swap)
Lark 3 met 2 dancers
  time 1: Robin 4 (pass through), Robin 3 (twirl, swap)
Robin 3 met 2 dancers
  time 1: Lark 4 (pass through), Lark 3 (twirl, swap)
Lark 4 met 2 dancers
  time 1: Robin 3 (pass through), Robin 4 (swing, swap)
Robin 4 met 2 dancers
  time 1: Lark 3 (pass through), Lark 4 (swing, swap)

The figures connect, the beats add up, and everyone progresses.
