Untitled dance
5 couples, 40 beats, 1 time through

Lark 1's part of the circle after each call, the first time through (→ is counterclockwise, ↑ is the center)
Beat  Call                                     Circle       L1's left  L1's right
   1  neighbors allemande right                R5↑ L1↑ R1↑  -          R5
   9  grand right and left 3 to new neighbors  R3← L1→ R4←  -          R3
  14  neighbors allemande right                R3↑ L1↑ R4↑  -          R4
  22  neighbors do-si-do 1 1/2                 R4← L1→ R5←  -          -
  30  larks forward and back                   R4← L1↑ R5←  -          -
  34  neighbors swing                          R3↑ L1↑ R4↑  R4         R4

Encounters
Lark 1 met 5 dancers
  time 1: Robin 5 (allemande), Robin 1 (grand right and left), Robin 2 (grand right and left), Robin 3 (grand right and left), Robin 4 (allemande, do-si-do, swing)
Robin 1 met 5 dancers
  time 1: Lark 2 (allemande), Lark 1 (grand right and left), Lark 5 (grand right and left), Lark 4 (grand right and left), Lark 3 (allemande, do-si-do, swing)
Lark 2 met 5 dancers
  time 1: Robin 1 (allemande), Robin 2 (grand right and left), Robin 3 (grand right and left), Robin 4 (grand right and left), Robin 5 (allemande, do-si-do, swing)
Robin 2 met 5 dancers
  time 1: Lark 3 (allemande), Lark 2 (grand right and left), Lark 1 (grand right and left), Lark 5 (grand right and left), Lark 4 (allemande, do-si-do, swing)
Lark 3 met 5 dancers
  time 1: Robin 2 (allemande), Robin 3 (grand right and left), Robin 4 (grand right and left), Robin 5 (grand right and left), Robin 1 (allemande, do-si-do, swing)
Robin 3 met 5 dancers
  time 1: Lark 4 (allemande), Lark 3 (grand right and left), Lark 2 (grand right and left), Lark 1 (grand right and left), Lark 5 (allemande, do-si-do, swing)
Lark 4 met 5 dancers
  time 1: Robin 3 (allemande), Robin 4 (grand right and left), Robin 5 (grand right and left), Robin 1 (grand right and left), Robin 2 (allemande, do-si-do, swing)
Robin 4 met 5 dancers
  time 1: Lark 5 (allemande), Lark 4 (grand right and left), Lark 3 (grand right and left), Lark 2 (grand right and left), Lark 1 (allemande, do-si-do, swing)
Lark 5 met 5 dancers
  time 1: Robin 4 (allemande), Robin 5 (grand right and left), Robin 1 (grand right and left), Robin 2 (grand right and left), Robin 3 (allemande, do-si-do, swing)
Robin 5 met 5 dancers
  time 1: Lark 1 (allemande), Lark 5 (grand right and left), Lark 4 (grand right and left), Lark 3 (grand right and left), Lark 2 (allemande, do-si-do, swing)

First partners are back together after 5 times through.
FLAGGED: Line 4, "grand right and left 3 to new neighbors", doesn't connect: Lark 1's right hand is still turning Robin 5 when Robin 1 needs it.
FLAGGED: Line 4, "grand right and left 3 to new neighbors", is rushed: it needs at least 6 beats.
FLAGGED: Line 5, "neighbors allemande right", doesn't connect: Lark 1's right hand is still turning Robin 3 when Robin 4 needs it.
FLAGGED: Line 8, "neighbors swing", doesn't connect: Robin 1 is facing away from it.
FLAGGED: The calls take 41 beats and the tune has 40, which is 1 too many.
