Side by Side
4 couples, 24 beats, 1 time through

Couple 1's square after each call, the first time through (→ is counterclockwise)
Beat  Call                                                    Inside   Outside  L1's left  L1's right
   1  ones swap places                                        R1↓ R2←  L1↑ L2←  -          -
   5  larks allemande left 1 1/2 while robins do-si-do 1 1/2  R2← R1→  L2→ L1←  L2         -
  13  twos balance while ones swap places to new neighbors    R2↓ L1↓  L2↑ R1↑  -          -
  17  neighbors do-si-do                                      L1→ R4←  R1→ L4←  -          -

Encounters
Lark 1 met 3 dancers
  time 1: Robin 1 (swap), Lark 2 (allemande), Robin 4 (do-si-do)
Robin 1 met 3 dancers
  time 1: Lark 1 (swap), Robin 2 (do-si-do), Lark 4 (do-si-do)
Lark 2 met 3 dancers
  time 1: Lark 1 (allemande), Robin 2 (balance), Robin 3 (do-si-do)
Robin 2 met 3 dancers
  time 1: Robin 1 (do-si-do), Lark 2 (balance), Lark 3 (do-si-do)
Lark 3 met 3 dancers
  time 1: Robin 3 (swap), Lark 4 (allemande), Robin 2 (do-si-do)
Robin 3 met 3 dancers
  time 1: Lark 3 (swap), Robin 4 (do-si-do), Lark 2 (do-si-do)
Lark 4 met 3 dancers
  time 1: Lark 3 (allemande), Robin 4 (balance), Robin 1 (do-si-do)
Robin 4 met 3 dancers
  time 1: Robin 3 (do-si-do), Lark 4 (balance), Lark 1 (do-si-do)

The figures connect, the beats add up, and everyone progresses.
