Untitled dance
4 couples, 8 beats, stopped in time 1

Couple 1's square after each call, the first time through (→ is counterclockwise)
Beat  Call  Inside  Outside  L1's left  L1's right

Encounters
Lark 1 met 0 dancers
Robin 1 met 0 dancers
Lark 2 met 0 dancers
Robin 2 met 0 dancers
Lark 3 met 0 dancers
Robin 3 met 0 dancers
Lark 4 met 0 dancers
Robin 4 met 0 dancers

FLAGGED: Line 2, "larks allemande left while robins do-si-do", can't be danced: both pairs are on diagonals, and would meet in the center.
