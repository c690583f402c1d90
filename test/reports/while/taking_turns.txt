Taking Turns
5 couples, 64 beats, 2 times through

Couple 1's square after each call, the first time through (→ is counterclockwise)
Beat  Call                                  Inside   Outside  L1's left  L1's right
   1  circle left                           L1↘ R2↙  R1↗ L2↖  R2         R1
   9  circle right                          L1↘ R2↙  R1↗ L2↖  R2         R1
  17  ones swing while twos do-si-do        L1→ R2↓  R1→ L2↑  R1         R1
  25  twos swing while ones allemande left  L1↓ R2←  R1↑ L2←  R1         -
  33  neighbors do-si-do                    L1→ R2←  R1→ L2←  -          -
  41  star right                            L1↘ R2↙  R1↗ L2↖  -          L2
  49  forward and back along                L1→ R2←  R1→ L2←  -          R1
  57  pass through along                    R2← L1→  L2← R1→  -          -

Encounters
Lark 1 met 5 dancers
  time 1: Robin 2 (circle, do-si-do, pass through), Robin 1 (circle, swing, allemande, forward and back), Lark 2 (star)
  time 2: Robin 4 (circle, do-si-do, pass through), Robin 1 (circle, swing, allemande, forward and back), Lark 4 (star)
Robin 1 met 5 dancers
  time 1: Lark 1 (circle, swing, allemande, forward and back), Lark 2 (circle, do-si-do, pass through), Robin 2 (star)
  time 2: Lark 1 (circle, swing, allemande, forward and back), Lark 4 (circle, do-si-do, pass through), Robin 4 (star)
Lark 2 met 5 dancers
  time 1: Robin 2 (circle, do-si-do, swing, forward and back), Robin 1 (circle, do-si-do, pass through), Lark 1 (star)
  time 2: Robin 2 (circle, do-si-do, swing, forward and back), Robin 5 (circle, do-si-do, pass through), Lark 5 (star)
Robin 2 met 5 dancers
  time 1: Lark 1 (circle, do-si-do, pass through), Lark 2 (circle, do-si-do, swing, forward and back), Robin 1 (star)
  time 2: Lark 5 (circle, do-si-do, pass through), Lark 2 (circle, do-si-do, swing, forward and back), Robin 5 (star)
Lark 3 met 3 dancers
  time 1: Robin 4 (circle, do-si-do, pass through), Robin 3 (circle, swing, allemande, forward and back), Lark 4 (star)
  time 2: nobody
Robin 3 met 3 dancers
  time 1: Lark 3 (circle, swing, allemande, forward and back), Lark 4 (circle, do-si-do, pass through), Robin 4 (star)
  time 2: nobody
Lark 4 met 5 dancers
  time 1: Robin 4 (circle, do-si-do, swing, forward and back), Robin 3 (circle, do-si-do, pass through), Lark 3 (star)
  time 2: Robin 4 (circle, do-si-do, swing, forward and back), Robin 1 (circle, do-si-do, pass through), Lark 1 (star)
Robin 4 met 5 dancers
  time 1: Lark 3 (circle, do-si-do, pass through), Lark 4 (circle, do-si-do, swing, forward and back), Robin 3 (star)
  time 2: Lark 1 (circle, do-si-do, pass through), Lark 4 (circle, do-si-do, swing, forward and back), Robin 1 (star)
Lark 5 met 3 dancers
  time 1: nobody
  time 2: Robin 2 (circle, do-si-do, pass through), Robin 5 (circle, swing, allemande, forward and back), Lark 2 (star)
Robin 5 met 3 dancers
  time 1: nobody
  time 2: Lark 5 (circle, swing, allemande, forward and back), Lark 2 (circle, do-si-do, pass through), Robin 2 (star)

The figures connect, the beats add up, and everyone progresses.
