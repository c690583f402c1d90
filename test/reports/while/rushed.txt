Too Quick
4 couples, 12 beats, 1 time through

Couple 1's square after each call, the first time through (→ is counterclockwise)
Beat  Call                                              Inside   Outside  L1's left  L1's right
   1  ones swap places while twos allemande left 1 1/2  R1↓ L2↓  L1↑ R2↑  -          -
   5  partners swap places                              L1↓ R2↓  R1↑ L2↑  -          -
   9  pass through along                                R2← L1→  L2← R1→  -          -

Encounters
Lark 1 met 2 dancers
  time 1: Robin 1 (swap), Robin 2 (pass through)
Robin 1 met 2 dancers
  time 1: Lark 1 (swap), Lark 2 (pass through)
Lark 2 met 2 dancers
  time 1: Robin 2 (allemande, swap), Robin 1 (pass through)
Robin 2 met 2 dancers
  time 1: Lark 2 (allemande, swap), Lark 1 (pass through)
Lark 3 met 2 dancers
  time 1: Robin 3 (swap), Robin 4 (pass through)
Robin 3 met 2 dancers
  time 1: Lark 3 (swap), Lark 4 (pass through)
Lark 4 met 2 dancers
  time 1: Robin 4 (allemande, swap), Robin 3 (pass through)
Robin 4 met 2 dancers
  time 1: Lark 4 (allemande, swap), Lark 3 (pass through)

FLAGGED: Line 3, "ones swap places while twos allemande left 1 1/2", is rushed: it needs at least 6 beats.
