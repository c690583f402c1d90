First Try
4 couples, 16 beats, 1 time through

Couple 1's square after each call, the first time through (→ is counterclockwise)
Beat  Call               Inside   Outside  L1's left  L1's right
   1  circle left        L1↘ R2↙  R1↗ L2↖  R2         R1
   9  neighbors balance  L1→ R2←  R1→ L2←  R2         R2
  13  pass through       R2← L1→  L2← R1→  -          -

Encounters
Lark 1 met 2 dancers
  time 1: Robin 2 (circle, balance, pass through), Robin 1 (circle)
Robin 1 met 2 dancers
  time 1: Lark 1 (circle), Lark 2 (circle, balance, pass through)
Lark 2 met 2 dancers
  time 1: Robin 2 (circle), Robin 1 (circle, balance, pass through)
Robin 2 met 2 dancers
  time 1: Lark 1 (circle, balance, pass through), Lark 2 (circle)
Lark 3 met 2 dancers
  time 1: Robin 4 (circle, balance, pass through), Robin 3 (circle)
Robin 3 met 2 dancers
  time 1: Lark 3 (circle), Lark 4 (circle, balance, pass through)
Lark 4 met 2 dancers
  time 1: Robin 4 (circle), Robin 3 (circle, balance, pass through)
Robin 4 met 2 dancers
  time 1: Lark 3 (circle, balance, pass through), Lark 4 (circle)

The figures connect, the beats add up, and everyone progresses.
