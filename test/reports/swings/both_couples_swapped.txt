Untitled dance
5 couples, 16 beats, 3 times through

Couple 1's square after each call, the first time through (→ is counterclockwise)
Beat  Call                  Inside   Outside  L1's left  L1's right
   1  partners swap places  R1↓ L2↓  L1↑ R2↑  -          -
   5  partners swing        L1→ R2←  R1→ L2←  R1         R1
  13  pass through          R2← L1→  L2← R1→  -          -

Encounters
Lark 1 met 3 dancers
  time 1: Robin 1 (swap, swing), Robin 2 (pass through)
  time 2: Robin 1 (swap, swing), Robin 4 (pass through)
  time 3: nobody
Robin 1 met 3 dancers
  time 1: Lark 1 (swap, swing), Lark 2 (pass through)
  time 2: Lark 1 (swap, swing), Lark 4 (pass through)
  time 3: nobody
Lark 2 met 4 dancers
  time 1: Robin 2 (swap, swing), Robin 1 (pass through)
  time 2: Robin 2 (swap, swing), Robin 5 (pass through)
  time 3: Robin 2 (swap, swing), Robin 3 (pass through)
Robin 2 met 4 dancers
  time 1: Lark 2 (swap, swing), Lark 1 (pass through)
  time 2: Lark 2 (swap, swing), Lark 5 (pass through)
  time 3: Lark 2 (swap, swing), Lark 3 (pass through)
Lark 3 met 3 dancers
  time 1: Robin 3 (swap, swing), Robin 4 (pass through)
  time 2: nobody
  time 3: Robin 3 (swap, swing), Robin 2 (pass through)
Robin 3 met 3 dancers
  time 1: Lark 3 (swap, swing), Lark 4 (pass through)
  time 2: nobody
  time 3: Lark 3 (swap, swing), Lark 2 (pass through)
Lark 4 met 4 dancers
  time 1: Robin 4 (swap, swing), Robin 3 (pass through)
  time 2: Robin 4 (swap, swing), Robin 1 (pass through)
  time 3: Robin 4 (swap, swing), Robin 5 (pass through)
Robin 4 met 4 dancers
  time 1: Lark 4 (swap, swing), Lark 3 (pass through)
  time 2: Lark 4 (swap, swing), Lark 1 (pass through)
  time 3: Lark 4 (swap, swing), Lark 5 (pass through)
Lark 5 met 3 dancers
  time 1: nobody
  time 2: Robin 5 (swap, swing), Robin 2 (pass through)
  time 3: Robin 5 (swap, swing), Robin 4 (pass through)
Robin 5 met 3 dancers
  time 1: nobody
  time 2: Lark 5 (swap, swing), Lark 2 (pass through)
  time 3: Lark 5 (swap, swing), Lark 4 (pass through)

The figures connect, the beats add up, and everyone progresses.
