The Millrace
5 couples, 64 beats, 3 times through

Couple 1's square after each call, the first time through (→ is counterclockwise)
Beat  Call                               Inside   Outside  L1's left  L1's right
   1  neighbors balance                  L1→ R2←  R1→ L2←  R2         R2
   5  neighbors swing                    R2↓ L1↓  L2↑ R1↑  R2         R2
  17  robins chain across                R1↓ L1↓  L2↑ R2↑  -          R1
  25  half a hey                         R2↓ L2↓  L1↑ R1↑  -          -
  33  larks swap places                  R2↓ L1↙  L2↗ R1↑  -          -
  37  partners swing                     L2→ R1←  R2→ L1←  R1         R1
  49  circle left                        L2↘ R1↙  R2↗ L1↖  R2         R1
  57  balance the ring                   L2↘ R1↙  R2↗ L1↖  R2         R1
  61  california twirl to new neighbors  R2← L1→  L2← R1→  -          R1

Encounters
Lark 1 met 5 dancers
  time 1: Robin 2 (balance, swing, hey, circle), Robin 1 (chain, hey, swing, circle, balance, twirl), Lark 2 (hey, swap)
  time 2: Robin 4 (balance, swing, hey, circle), Robin 1 (chain, hey, swing, circle, balance, twirl), Lark 4 (hey, swap)
  time 3: nobody
Robin 1 met 5 dancers
  time 1: Lark 2 (balance, swing, hey, circle), Robin 2 (chain, hey), Lark 1 (chain, hey, swing, circle, balance, twirl)
  time 2: Lark 4 (balance, swing, hey, circle), Robin 4 (chain, hey), Lark 1 (chain, hey, swing, circle, balance, twirl)
  time 3: nobody
Lark 2 met 7 dancers
  time 1: Robin 1 (balance, swing, hey, circle), Robin 2 (chain, hey, swing, circle, balance, twirl), Lark 1 (hey, swap)
  time 2: Robin 5 (balance, swing, hey, circle), Robin 2 (chain, hey, swing, circle, balance, twirl), Lark 5 (hey, swap)
  time 3: Robin 3 (balance, swing, hey, circle), Robin 2 (chain, hey, swing, circle, balance, twirl), Lark 3 (hey, swap)
Robin 2 met 7 dancers
  time 1: Lark 1 (balance, swing, hey, circle), Robin 1 (chain, hey), Lark 2 (chain, hey, swing, circle, balance, twirl)
  time 2: Lark 5 (balance, swing, hey, circle), Robin 5 (chain, hey), Lark 2 (chain, hey, swing, circle, balance, twirl)
  time 3: Lark 3 (balance, swing, hey, circle), Robin 3 (chain, hey), Lark 2 (chain, hey, swing, circle, balance, twirl)
Lark 3 met 5 dancers
  time 1: Robin 4 (balance, swing, hey, circle), Robin 3 (chain, hey, swing, circle, balance, twirl), Lark 4 (hey, swap)
  time 2: nobody
  time 3: Robin 2 (balance, swing, hey, circle), Robin 3 (chain, hey, swing, circle, balance, twirl), Lark 2 (hey, swap)
Robin 3 met 5 dancers
  time 1: Lark 4 (balance, swing, hey, circle), Robin 4 (chain, hey), Lark 3 (chain, hey, swing, circle, balance, twirl)
  time 2: nobody
  time 3: Lark 2 (balance, swing, hey, circle), Robin 2 (chain, hey), Lark 3 (chain, hey, swing, circle, balance, twirl)
Lark 4 met 7 dancers
  time 1: Robin 3 (balance, swing, hey, circle), Robin 4 (chain, hey, swing, circle, balance, twirl), Lark 3 (hey, swap)
  time 2: Robin 1 (balance, swing, hey, circle), Robin 4 (chain, hey, swing, circle, balance, twirl), Lark 1 (hey, swap)
  time 3: Robin 5 (balance, swing, hey, circle), Robin 4 (chain, hey, swing, circle, balance, twirl), Lark 5 (hey, swap)
Robin 4 met 7 dancers
  time 1: Lark 3 (balance, swing, hey, circle), Robin 3 (chain, hey), Lark 4 (chain, hey, swing, circle, balance, twirl)
  time 2: Lark 1 (balance, swing, hey, circle), Robin 1 (chain, hey), Lark 4 (chain, hey, swing, circle, balance, twirl)
  time 3: Lark 5 (balance, swing, hey, circle), Robin 5 (chain, hey), Lark 4 (chain, hey, swing, circle, balance, twirl)
Lark 5 met 5 dancers
  time 1: nobody
  time 2: Robin 2 (balance, swing, hey, circle), Robin 5 (chain, hey, swing, circle, balance, twirl), Lark 2 (hey, swap)
  time 3: Robin 4 (balance, swing, hey, circle), Robin 5 (chain, hey, swing, circle, balance, twirl), Lark 4 (hey, swap)
Robin 5 met 5 dancers
  time 1: nobody
  time 2: Lark 2 (balance, swing, hey, circle), Robin 2 (chain, hey), Lark 5 (chain, hey, swing, circle, balance, twirl)
  time 3: Lark 4 (balance, swing, hey, circle), Robin 4 (chain, hey), Lark 5 (chain, hey, swing, circle, balance, twirl)

The figures connect, the beats add up, and everyone progresses.
