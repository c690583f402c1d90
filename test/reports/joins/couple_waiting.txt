Untitled dance
5 couples, 64 beats, 1 time through

Couple 1's square after each call, the first time through (→ is counterclockwise)
Beat  Call                             Inside   Outside  L1's left  L1's right
   1  star right                       L1↘ R2↙  R1↗ L2↖  -          L2
   9  star left                        L1↘ R2↙  R1↗ L2↖  L2         -
  17  partners balance                 L1↓ R2↓  R1↑ L2↑  R1         R1
  21  partners swing                   L1→ R2←  R1→ L2←  R1         R1
  33  circle left                      L1↘ R2↙  R1↗ L2↖  R2         R1
  41  circle right                     L1↘ R2↙  R1↗ L2↖  R2         R1
  49  neighbors do-si-do               L1→ R2←  R1→ L2←  -          -
  57  neighbors allemande right 1 1/2  R2→ L1←  L2→ R1←  -          R2

Encounters
Lark 1 met 3 dancers
  time 1: Lark 2 (star), Robin 1 (balance, swing, circle), Robin 2 (circle, do-si-do, allemande)
Robin 1 met 3 dancers
  time 1: Robin 2 (star), Lark 1 (balance, swing, circle), Lark 2 (circle, do-si-do, allemande)
Lark 2 met 3 dancers
  time 1: Lark 1 (star), Robin 2 (balance, swing, circle), Robin 1 (circle, do-si-do, allemande)
Robin 2 met 3 dancers
  time 1: Robin 1 (star), Lark 2 (balance, swing, circle), Lark 1 (circle, do-si-do, allemande)
Lark 3 met 3 dancers
  time 1: Lark 4 (star), Robin 3 (balance, swing, circle), Robin 4 (circle, do-si-do, allemande)
Robin 3 met 3 dancers
  time 1: Robin 4 (star), Lark 3 (balance, swing, circle), Lark 4 (circle, do-si-do, allemande)
Lark 4 met 3 dancers
  time 1: Lark 3 (star), Robin 4 (balance, swing, circle), Robin 3 (circle, do-si-do, allemande)
Robin 4 met 3 dancers
  time 1: Robin 3 (star), Lark 4 (balance, swing, circle), Lark 3 (circle, do-si-do, allemande)
Lark 5 met 0 dancers
  time 1: nobody
Robin 5 met 0 dancers
  time 1: nobody

FLAGGED: Line 2, "star right", doesn't connect: Robin 4's right hand is still turning Lark 3 when Robin 1 needs it.
