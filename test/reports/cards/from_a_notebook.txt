Reel #2
15 couples, 64 beats, 8 times through

Couple 1's square after each call, the first time through (→ is counterclockwise)
Beat  Call          Inside   Outside  L1's left  L1's right
   1  circle left   L1↘ R2↙  R1↗ L2↖  R2         R1
  61  pass through  R2← L1→  L2← R1→  -          -

Encounters
Lark 1 met 8 dancers
  time 1: Robin 2 (circle, pass through), Robin 1 (circle)
  time 2: Robin 4 (circle, pass through), Robin 1 (circle)
  time 3: Robin 6 (circle, pass through), Robin 1 (circle)
  time 4: Robin 8 (circle, pass through), Robin 1 (circle)
  time 5: Robin 10 (circle, pass through), Robin 1 (circle)
  time 6: Robin 12 (circle, pass through), Robin 1 (circle)
  time 7: Robin 14 (circle, pass through), Robin 1 (circle)
  time 8: nobody
Robin 1 met 8 dancers
  time 1: Lark 1 (circle), Lark 2 (circle, pass through)
  time 2: Lark 1 (circle), Lark 4 (circle, pass through)
  time 3: Lark 1 (circle), Lark 6 (circle, pass through)
  time 4: Lark 1 (circle), Lark 8 (circle, pass through)
  time 5: Lark 1 (circle), Lark 10 (circle, pass through)
  time 6: Lark 1 (circle), Lark 12 (circle, pass through)
  time 7: Lark 1 (circle), Lark 14 (circle, pass through)
  time 8: nobody
Lark 2 met 9 dancers
  time 1: Robin 2 (circle), Robin 1 (circle, pass through)
  time 2: Robin 2 (circle), Robin 15 (circle, pass through)
  time 3: Robin 2 (circle), Robin 13 (circle, pass through)
  time 4: Robin 2 (circle), Robin 11 (circle, pass through)
  time 5: Robin 2 (circle), Robin 9 (circle, pass through)
  time 6: Robin 2 (circle), Robin 7 (circle, pass through)
  time 7: Robin 2 (circle), Robin 5 (circle, pass through)
  time 8: Robin 2 (circle), Robin 3 (circle, pass through)
Robin 2 met 9 dancers
  time 1: Lark 1 (circle, pass through), Lark 2 (circle)
  time 2: Lark 15 (circle, pass through), Lark 2 (circle)
  time 3: Lark 13 (circle, pass through), Lark 2 (circle)
  time 4: Lark 11 (circle, pass through), Lark 2 (circle)
  time 5: Lark 9 (circle, pass through), Lark 2 (circle)
  time 6: Lark 7 (circle, pass through), Lark 2 (circle)
  time 7: Lark 5 (circle, pass through), Lark 2 (circle)
  time 8: Lark 3 (circle, pass through), Lark 2 (circle)
Lark 3 met 8 dancers
  time 1: Robin 4 (circle, pass through), Robin 3 (circle)
  time 2: Robin 6 (circle, pass through), Robin 3 (circle)
  time 3: Robin 8 (circle, pass through), Robin 3 (circle)
  time 4: Robin 10 (circle, pass through), Robin 3 (circle)
  time 5: Robin 12 (circle, pass through), Robin 3 (circle)
  time 6: Robin 14 (circle, pass through), Robin 3 (circle)
  time 7: nobody
  time 8: Robin 2 (circle, pass through), Robin 3 (circle)
Robin 3 met 8 dancers
  time 1: Lark 3 (circle), Lark 4 (circle, pass through)
  time 2: Lark 3 (circle), Lark 6 (circle, pass through)
  time 3: Lark 3 (circle), Lark 8 (circle, pass through)
  time 4: Lark 3 (circle), Lark 10 (circle, pass through)
  time 5: Lark 3 (circle), Lark 12 (circle, pass through)
  time 6: Lark 3 (circle), Lark 14 (circle, pass through)
  time 7: nobody
  time 8: Lark 3 (circle), Lark 2 (circle, pass through)
Lark 4 met 9 dancers
  time 1: Robin 4 (circle), Robin 3 (circle, pass through)
  time 2: Robin 4 (circle), Robin 1 (circle, pass through)
  time 3: Robin 4 (circle), Robin 15 (circle, pass through)
  time 4: Robin 4 (circle), Robin 13 (circle, pass through)
  time 5: Robin 4 (circle), Robin 11 (circle, pass through)
  time 6: Robin 4 (circle), Robin 9 (circle, pass through)
  time 7: Robin 4 (circle), Robin 7 (circle, pass through)
  time 8: Robin 4 (circle), Robin 5 (circle, pass through)
Robin 4 met 9 dancers
  time 1: Lark 3 (circle, pass through), Lark 4 (circle)
  time 2: Lark 1 (circle, pass through), Lark 4 (circle)
  time 3: Lark 15 (circle, pass through), Lark 4 (circle)
  time 4: Lark 13 (circle, pass through), Lark 4 (circle)
  time 5: Lark 11 (circle, pass through), Lark 4 (circle)
  time 6: Lark 9 (circle, pass through), Lark 4 (circle)
  time 7: Lark 7 (circle, pass through), Lark 4 (circle)
  time 8: Lark 5 (circle, pass through), Lark 4 (circle)
Lark 5 met 8 dancers
  time 1: Robin 6 (circle, pass through), Robin 5 (circle)
  time 2: Robin 8 (circle, pass through), Robin 5 (circle)
  time 3: Robin 10 (circle, pass through), Robin 5 (circle)
  time 4: Robin 12 (circle, pass through), Robin 5 (circle)
  time 5: Robin 14 (circle, pass through), Robin 5 (circle)
  time 6: nobody
  time 7: Robin 2 (circle, pass through), Robin 5 (circle)
  time 8: Robin 4 (circle, pass through), Robin 5 (circle)
Robin 5 met 8 dancers
  time 1: Lark 5 (circle), Lark 6 (circle, pass through)
  time 2: Lark 5 (circle), Lark 8 (circle, pass through)
  time 3: Lark 5 (circle), Lark 10 (circle, pass through)
  time 4: Lark 5 (circle), Lark 12 (circle, pass through)
  time 5: Lark 5 (circle), Lark 14 (circle, pass through)
  time 6: nobody
  time 7: Lark 5 (circle), Lark 2 (circle, pass through)
  time 8: Lark 5 (circle), Lark 4 (circle, pass through)
Lark 6 met 9 dancers
  time 1: Robin 6 (circle), Robin 5 (circle, pass through)
  time 2: Robin 6 (circle), Robin 3 (circle, pass through)
  time 3: Robin 6 (circle), Robin 1 (circle, pass through)
  time 4: Robin 6 (circle), Robin 15 (circle, pass through)
  time 5: Robin 6 (circle), Robin 13 (circle, pass through)
  time 6: Robin 6 (circle), Robin 11 (circle, pass through)
  time 7: Robin 6 (circle), Robin 9 (circle, pass through)
  time 8: Robin 6 (circle), Robin 7 (circle, pass through)
Robin 6 met 9 dancers
  time 1: Lark 5 (circle, pass through), Lark 6 (circle)
  time 2: Lark 3 (circle, pass through), Lark 6 (circle)
  time 3: Lark 1 (circle, pass through), Lark 6 (circle)
  time 4: Lark 15 (circle, pass through), Lark 6 (circle)
  time 5: Lark 13 (circle, pass through), Lark 6 (circle)
  time 6: Lark 11 (circle, pass through), Lark 6 (circle)
  time 7: Lark 9 (circle, pass through), Lark 6 (circle)
  time 8: Lark 7 (circle, pass through), Lark 6 (circle)
Lark 7 met 8 dancers
  time 1: Robin 8 (circle, pass through), Robin 7 (circle)
  time 2: Robin 10 (circle, pass through), Robin 7 (circle)
  time 3: Robin 12 (circle, pass through), Robin 7 (circle)
  time 4: Robin 14 (circle, pass through), Robin 7 (circle)
  time 5: nobody
  time 6: Robin 2 (circle, pass through), Robin 7 (circle)
  time 7: Robin 4 (circle, pass through), Robin 7 (circle)
  time 8: Robin 6 (circle, pass through), Robin 7 (circle)
Robin 7 met 8 dancers
  time 1: Lark 7 (circle), Lark 8 (circle, pass through)
  time 2: Lark 7 (circle), Lark 10 (circle, pass through)
  time 3: Lark 7 (circle), Lark 12 (circle, pass through)
  time 4: Lark 7 (circle), Lark 14 (circle, pass through)
  time 5: nobody
  time 6: Lark 7 (circle), Lark 2 (circle, pass through)
  time 7: Lark 7 (circle), Lark 4 (circle, pass through)
  time 8: Lark 7 (circle), Lark 6 (circle, pass through)
Lark 8 met 9 dancers
  time 1: Robin 8 (circle), Robin 7 (circle, pass through)
  time 2: Robin 8 (circle), Robin 5 (circle, pass through)
  time 3: Robin 8 (circle), Robin 3 (circle, pass through)
  time 4: Robin 8 (circle), Robin 1 (circle, pass through)
  time 5: Robin 8 (circle), Robin 15 (circle, pass through)
  time 6: Robin 8 (circle), Robin 13 (circle, pass through)
  time 7: Robin 8 (circle), Robin 11 (circle, pass through)
  time 8: Robin 8 (circle), Robin 9 (circle, pass through)
Robin 8 met 9 dancers
  time 1: Lark 7 (circle, pass through), Lark 8 (circle)
  time 2: Lark 5 (circle, pass through), Lark 8 (circle)
  time 3: Lark 3 (circle, pass through), Lark 8 (circle)
  time 4: Lark 1 (circle, pass through), Lark 8 (circle)
  time 5: Lark 15 (circle, pass through), Lark 8 (circle)
  time 6: Lark 13 (circle, pass through), Lark 8 (circle)
  time 7: Lark 11 (circle, pass through), Lark 8 (circle)
  time 8: Lark 9 (circle, pass through), Lark 8 (circle)
Lark 9 met 8 dancers
  time 1: Robin 10 (circle, pass through), Robin 9 (circle)
  time 2: Robin 12 (circle, pass through), Robin 9 (circle)
  time 3: Robin 14 (circle, pass through), Robin 9 (circle)
  time 4: nobody
  time 5: Robin 2 (circle, pass through), Robin 9 (circle)
  time 6: Robin 4 (circle, pass through), Robin 9 (circle)
  time 7: Robin 6 (circle, pass through), Robin 9 (circle)
  time 8: Robin 8 (circle, pass through), Robin 9 (circle)
Robin 9 met 8 dancers
  time 1: Lark 9 (circle), Lark 10 (circle, pass through)
  time 2: Lark 9 (circle), Lark 12 (circle, pass through)
  time 3: Lark 9 (circle), Lark 14 (circle, pass through)
  time 4: nobody
  time 5: Lark 9 (circle), Lark 2 (circle, pass through)
  time 6: Lark 9 (circle), Lark 4 (circle, pass through)
  time 7: Lark 9 (circle), Lark 6 (circle, pass through)
  time 8: Lark 9 (circle), Lark 8 (circle, pass through)
Lark 10 met 9 dancers
  time 1: Robin 10 (circle), Robin 9 (circle, pass through)
  time 2: Robin 10 (circle), Robin 7 (circle, pass through)
  time 3: Robin 10 (circle), Robin 5 (circle, pass through)
  time 4: Robin 10 (circle), Robin 3 (circle, pass through)
  time 5: Robin 10 (circle), Robin 1 (circle, pass through)
  time 6: Robin 10 (circle), Robin 15 (circle, pass through)
  time 7: Robin 10 (circle), Robin 13 (circle, pass through)
  time 8: Robin 10 (circle), Robin 11 (circle, pass through)
Robin 10 met 9 dancers
  time 1: Lark 9 (circle, pass through), Lark 10 (circle)
  time 2: Lark 7 (circle, pass through), Lark 10 (circle)
  time 3: Lark 5 (circle, pass through), Lark 10 (circle)
  time 4: Lark 3 (circle, pass through), Lark 10 (circle)
  time 5: Lark 1 (circle, pass through), Lark 10 (circle)
  time 6: Lark 15 (circle, pass through), Lark 10 (circle)
  time 7: Lark 13 (circle, pass through), Lark 10 (circle)
  time 8: Lark 11 (circle, pass through), Lark 10 (circle)
Lark 11 met 8 dancers
  time 1: Robin 12 (circle, pass through), Robin 11 (circle)
  time 2: Robin 14 (circle, pass through), Robin 11 (circle)
  time 3: nobody
  time 4: Robin 2 (circle, pass through), Robin 11 (circle)
  time 5: Robin 4 (circle, pass through), Robin 11 (circle)
  time 6: Robin 6 (circle, pass through), Robin 11 (circle)
  time 7: Robin 8 (circle, pass through), Robin 11 (circle)
  time 8: Robin 10 (circle, pass through), Robin 11 (circle)
Robin 11 met 8 dancers
  time 1: Lark 11 (circle), Lark 12 (circle, pass through)
  time 2: Lark 11 (circle), Lark 14 (circle, pass through)
  time 3: nobody
  time 4: Lark 11 (circle), Lark 2 (circle, pass through)
  time 5: Lark 11 (circle), Lark 4 (circle, pass through)
  time 6: Lark 11 (circle), Lark 6 (circle, pass through)
  time 7: Lark 11 (circle), Lark 8 (circle, pass through)
  time 8: Lark 11 (circle), Lark 10 (circle, pass through)
Lark 12 met 9 dancers
  time 1: Robin 12 (circle), Robin 11 (circle, pass through)
  time 2: Robin 12 (circle), Robin 9 (circle, pass through)
  time 3: Robin 12 (circle), Robin 7 (circle, pass through)
  time 4: Robin 12 (circle), Robin 5 (circle, pass through)
  time 5: Robin 12 (circle), Robin 3 (circle, pass through)
  time 6: Robin 12 (circle), Robin 1 (circle, pass through)
  time 7: Robin 12 (circle), Robin 15 (circle, pass through)
  time 8: Robin 12 (circle), Robin 13 (circle, pass through)
Robin 12 met 9 dancers
  time 1: Lark 11 (circle, pass through), Lark 12 (circle)
  time 2: Lark 9 (circle, pass through), Lark 12 (circle)
  time 3: Lark 7 (circle, pass through), Lark 12 (circle)
  time 4: Lark 5 (circle, pass through), Lark 12 (circle)
  time 5: Lark 3 (circle, pass through), Lark 12 (circle)
  time 6: Lark 1 (circle, pass through), Lark 12 (circle)
  time 7: Lark 15 (circle, pass through), Lark 12 (circle)
  time 8: Lark 13 (circle, pass through), Lark 12 (circle)
Lark 13 met 8 dancers
  time 1: Robin 14 (circle, pass through), Robin 13 (circle)
  time 2: nobody
  time 3: Robin 2 (circle, pass through), Robin 13 (circle)
  time 4: Robin 4 (circle, pass through), Robin 13 (circle)
  time 5: Robin 6 (circle, pass through), Robin 13 (circle)
  time 6: Robin 8 (circle, pass through), Robin 13 (circle)
  time 7: Robin 10 (circle, pass through), Robin 13 (circle)
  time 8: Robin 12 (circle, pass through), Robin 13 (circle)
Robin 13 met 8 dancers
  time 1: Lark 13 (circle), Lark 14 (circle, pass through)
  time 2: nobody
  time 3: Lark 13 (circle), Lark 2 (circle, pass through)
  time 4: Lark 13 (circle), Lark 4 (circle, pass through)
  time 5: Lark 13 (circle), Lark 6 (circle, pass through)
  time 6: Lark 13 (circle), Lark 8 (circle, pass through)
  time 7: Lark 13 (circle), Lark 10 (circle, pass through)
  time 8: Lark 13 (circle), Lark 12 (circle, pass through)
Lark 14 met 9 dancers
  time 1: Robin 14 (circle), Robin 13 (circle, pass through)
  time 2: Robin 14 (circle), Robin 11 (circle, pass through)
  time 3: Robin 14 (circle), Robin 9 (circle, pass through)
  time 4: Robin 14 (circle), Robin 7 (circle, pass through)
  time 5: Robin 14 (circle), Robin 5 (circle, pass through)
  time 6: Robin 14 (circle), Robin 3 (circle, pass through)
  time 7: Robin 14 (circle), Robin 1 (circle, pass through)
  time 8: Robin 14 (circle), Robin 15 (circle, pass through)
Robin 14 met 9 dancers
  time 1: Lark 13 (circle, pass through), Lark 14 (circle)
  time 2: Lark 11 (circle, pass through), Lark 14 (circle)
  time 3: Lark 9 (circle, pass through), Lark 14 (circle)
  time 4: Lark 7 (circle, pass through), Lark 14 (circle)
  time 5: Lark 5 (circle, pass through), Lark 14 (circle)
  time 6: Lark 3 (circle, pass through), Lark 14 (circle)
  time 7: Lark 1 (circle, pass through), Lark 14 (circle)
  time 8: Lark 15 (circle, pass through), Lark 14 (circle)
Lark 15 met 8 dancers
  time 1: nobody
  time 2: Robin 2 (circle, pass through), Robin 15 (circle)
  time 3: Robin 4 (circle, pass through), Robin 15 (circle)
  time 4: Robin 6 (circle, pass through), Robin 15 (circle)
  time 5: Robin 8 (circle, pass through), Robin 15 (circle)
  time 6: Robin 10 (circle, pass through), Robin 15 (circle)
  time 7: Robin 12 (circle, pass through), Robin 15 (circle)
  time 8: Robin 14 (circle, pass through), Robin 15 (circle)
Robin 15 met 8 dancers
  time 1: nobody
  time 2: Lark 15 (circle), Lark 2 (circle, pass through)
  time 3: Lark 15 (circle), Lark 4 (circle, pass through)
  time 4: Lark 15 (circle), Lark 6 (circle, pass through)
  time 5: Lark 15 (circle), Lark 8 (circle, pass through)
  time 6: Lark 15 (circle), Lark 10 (circle, pass through)
  time 7: Lark 15 (circle), Lark 12 (circle, pass through)
  time 8: Lark 15 (circle), Lark 14 (circle, pass through)

The figures connect, the beats add up, and everyone progresses.
