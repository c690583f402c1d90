Untitled dance
4 couples, 40 beats, 1 time through

Couple 1's square after each call, the first time through (→ is counterclockwise)
Beat  Call                 Inside   Outside  L1's left  L1's right
   1  circle left 2 times  L1↘ R2↙  R1↗ L2↖  R2         R1
  13  star right 2 places  L2↘ R1↙  R2↗ L1↖  -          L2
  17  star left 2 places   L1↘ R2↙  R1↗ L2↖  L2         -
  21  circle right 1       L1↘ R2↙  R1↗ L2↖  R2         R1
  29  star left 4 places   L1↘ R2↙  R1↗ L2↖  L2         -
  37  pass through along   R2← L1→  L2← R1→  -          -

Encounters
Lark 1 met 3 dancers
  time 1: Robin 2 (circle, pass through), Robin 1 (circle), Lark 2 (star)
Robin 1 met 3 dancers
  time 1: Lark 1 (circle), Lark 2 (circle, pass through), Robin 2 (star)
Lark 2 met 3 dancers
  time 1: Robin 2 (circle), Robin 1 (circle, pass through), Lark 1 (star)
Robin 2 met 3 dancers
  time 1: Lark 1 (circle, pass through), Lark 2 (circle), Robin 1 (star)
Lark 3 met 3 dancers
  time 1: Robin 4 (circle, pass through), Robin 3 (circle), Lark 4 (star)
Robin 3 met 3 dancers
  time 1: Lark 3 (circle), Lark 4 (circle, pass through), Robin 4 (star)
Lark 4 met 3 dancers
  time 1: Robin 4 (circle), Robin 3 (circle, pass through), Lark 3 (star)
Robin 4 met 3 dancers
  time 1: Lark 3 (circle, pass through), Lark 4 (circle), Robin 3 (star)

The figures connect, the beats add up, and everyone progresses.
