Untitled dance
4 couples, 28 beats, 1 time through

Couple 1's square after each call, the first time through (→ is counterclockwise)
Beat  Call                          Inside   Outside  L1's left  L1's right
   1  neighbors swing               R2↓ L1↓  L2↑ R1↑  R2         R2
   9  robins allemande right 1 1/2  R1↘ L1↓  L2↑ R2↖  -          -
  17  ones swap places              L1→ R1←  L2↑ R2↖  -          -
  21  partners swing                R1↓ L1↓  L2↑ R2↑  R1         R1
  25  robins swap places            R2↘ L1↓  L2↑ R1↖  -          -

Encounters
Lark 1 met 2 dancers
  time 1: Robin 2 (swing), Robin 1 (swap, swing)
Robin 1 met 3 dancers
  time 1: Lark 2 (swing), Robin 2 (allemande, swap), Lark 1 (swap, swing)
Lark 2 met 2 dancers
  time 1: Robin 1 (swing), Robin 2 (swing)
Robin 2 met 3 dancers
  time 1: Lark 1 (swing), Robin 1 (allemande, swap), Lark 2 (swing)
Lark 3 met 2 dancers
  time 1: Robin 4 (swing), Robin 3 (swap, swing)
Robin 3 met 3 dancers
  time 1: Lark 4 (swing), Robin 4 (allemande, swap), Lark 3 (swap, swing)
Lark 4 met 2 dancers
  time 1: Robin 3 (swing), Robin 4 (swing)
Robin 4 met 3 dancers
  time 1: Lark 3 (swing), Robin 3 (allemande, swap), Lark 4 (swing)

The figures connect, the beats add up, and everyone progresses.
