Untitled dance
5 couples, 28 beats, 2 times through

Couple 1's square after each call, the first time through (→ is counterclockwise)
Beat  Call                        Inside   Outside  L1's left  L1's right
   1  twos allemande right 1 1/2  L1→ L2↓  R1→ R2↑  -          -
   9  partners balance            L1↓ L2↓  R1↑ R2↑  R1         R1
  13  partners swing              L1→ R2←  R1→ L2←  R1         R1
  25  pass through                R2← L1→  L2← R1→  -          -

Encounters
Lark 1 met 3 dancers
  time 1: Robin 1 (balance, swing), Robin 2 (pass through)
  time 2: Robin 1 (balance, swing), Robin 4 (pass through)
Robin 1 met 3 dancers
  time 1: Lark 1 (balance, swing), Lark 2 (pass through)
  time 2: Lark 1 (balance, swing), Lark 4 (pass through)
Lark 2 met 3 dancers
  time 1: Robin 2 (allemande, balance, swing), Robin 1 (pass through)
  time 2: Robin 2 (allemande, balance, swing), Robin 5 (pass through)
Robin 2 met 3 dancers
  time 1: Lark 2 (allemande, balance, swing), Lark 1 (pass through)
  time 2: Lark 2 (allemande, balance, swing), Lark 5 (pass through)
Lark 3 met 2 dancers
  time 1: Robin 3 (balance, swing), Robin 4 (pass through)
  time 2: nobody
Robin 3 met 2 dancers
  time 1: Lark 3 (balance, swing), Lark 4 (pass through)
  time 2: nobody
Lark 4 met 3 dancers
  time 1: Robin 4 (allemande, balance, swing), Robin 3 (pass through)
  time 2: Robin 4 (allemande, balance, swing), Robin 1 (pass through)
Robin 4 met 3 dancers
  time 1: Lark 4 (allemande, balance, swing), Lark 3 (pass through)
  time 2: Lark 4 (allemande, balance, swing), Lark 1 (pass through)
Lark 5 met 2 dancers
  time 1: nobody
  time 2: Robin 5 (balance, swing), Robin 2 (pass through)
Robin 5 met 2 dancers
  time 1: nobody
  time 2: Lark 5 (balance, swing), Lark 2 (pass through)

The figures connect, the beats add up, and everyone progresses.
