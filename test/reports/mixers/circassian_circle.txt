Circassian Circle
4 couples, 64 beats, 4 times through

Lark 1's part of the circle after each call, the first time through (→ is counterclockwise, ↑ is the center)
Beat  Call                     Circle       L1's left  L1's right
   1  forward and back         R4↑ L1↑ R1↑  R4         R1
   9  forward and back         R4↑ L1↑ R1↑  R4         R1
  17  robins forward and back  R4↑ L1↑ R1↑  -          -
  25  larks forward and back   R4↑ L1↑ R1↑  -          -
  33  neighbors swing          R3↑ L1↑ R4↑  R4         R4
  49  neighbors promenade      R3↑ L1↑ R4↑  -          R4

Encounters
Lark 1 met 4 dancers
  time 1: Robin 4 (forward and back, swing, promenade), Robin 1 (forward and back)
  time 2: Robin 3 (forward and back, swing, promenade), Robin 4 (forward and back)
  time 3: Robin 2 (forward and back, swing, promenade), Robin 3 (forward and back)
  time 4: Robin 1 (forward and back, swing, promenade), Robin 2 (forward and back)
Robin 1 met 4 dancers
  time 1: Lark 1 (forward and back), Lark 2 (forward and back, swing, promenade)
  time 2: Lark 2 (forward and back), Lark 3 (forward and back, swing, promenade)
  time 3: Lark 3 (forward and back), Lark 4 (forward and back, swing, promenade)
  time 4: Lark 4 (forward and back), Lark 1 (forward and back, swing, promenade)
Lark 2 met 4 dancers
  time 1: Robin 1 (forward and back, swing, promenade), Robin 2 (forward and back)
  time 2: Robin 4 (forward and back, swing, promenade), Robin 1 (forward and back)
  time 3: Robin 3 (forward and back, swing, promenade), Robin 4 (forward and back)
  time 4: Robin 2 (forward and back, swing, promenade), Robin 3 (forward and back)
Robin 2 met 4 dancers
  time 1: Lark 2 (forward and back), Lark 3 (forward and back, swing, promenade)
  time 2: Lark 3 (forward and back), Lark 4 (forward and back, swing, promenade)
  time 3: Lark 4 (forward and back), Lark 1 (forward and back, swing, promenade)
  time 4: Lark 1 (forward and back), Lark 2 (forward and back, swing, promenade)
Lark 3 met 4 dancers
  time 1: Robin 2 (forward and back, swing, promenade), Robin 3 (forward and back)
  time 2: Robin 1 (forward and back, swing, promenade), Robin 2 (forward and back)
  time 3: Robin 4 (forward and back, swing, promenade), Robin 1 (forward and back)
  time 4: Robin 3 (forward and back, swing, promenade), Robin 4 (forward and back)
Robin 3 met 4 dancers
  time 1: Lark 3 (forward and back), Lark 4 (forward and back, swing, promenade)
  time 2: Lark 4 (forward and back), Lark 1 (forward and back, swing, promenade)
  time 3: Lark 1 (forward and back), Lark 2 (forward and back, swing, promenade)
  time 4: Lark 2 (forward and back), Lark 3 (forward and back, swing, promenade)
Lark 4 met 4 dancers
  time 1: Robin 3 (forward and back, swing, promenade), Robin 4 (forward and back)
  time 2: Robin 2 (forward and back, swing, promenade), Robin 3 (forward and back)
  time 3: Robin 1 (forward and back, swing, promenade), Robin 2 (forward and back)
  time 4: Robin 4 (forward and back, swing, promenade), Robin 1 (forward and back)
Robin 4 met 4 dancers
  time 1: Lark 4 (forward and back), Lark 1 (forward and back, swing, promenade)
  time 2: Lark 1 (forward and back), Lark 2 (forward and back, swing, promenade)
  time 3: Lark 2 (forward and back), Lark 3 (forward and back, swing, promenade)
  time 4: Lark 3 (forward and back), Lark 4 (forward and back, swing, promenade)

First partners are back together after 4 times through.
The figures connect, the beats add up, and everyone progresses.
