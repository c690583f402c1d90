Untitled dance
4 couples, 52 beats, 1 time through

Couple 1's square after each call, the first time through (→ is counterclockwise)
Beat  Call                                           Inside   Outside  L1's left  L1's right
   1  petronella                                     R2↘ L2↙  L1↗ R1↖  -          -
   5  circle left 1 place                            L1↘ R2↙  R1↗ L2↖  R2         R1
   9  right and left through                         L2→ R1←  R2→ L1←  -          R1
  17  full hey                                       L2→ R1←  R2→ L1←  -          -
  29  right and left through along                   L1→ R2←  R1→ L2←  -          R1
  37  turn alone                                     L1← R2→  R1← L2→  -          -
  41  turn alone                                     L1→ R2←  R1→ L2←  -          -
  45  allemande your neighbor by the right hand, 1½  R2→ L1←  L2→ R1←  -          R2

Encounters
Lark 1 met 3 dancers
  time 1: Robin 2 (circle, right and left, hey, allemande), Robin 1 (circle, right and left, hey), Lark 2 (hey)
Robin 1 met 3 dancers
  time 1: Lark 2 (circle, right and left, hey, allemande), Lark 1 (circle, right and left, hey), Robin 2 (hey)
Lark 2 met 3 dancers
  time 1: Robin 2 (circle, right and left, hey), Robin 1 (circle, right and left, hey, allemande), Lark 1 (hey)
Robin 2 met 3 dancers
  time 1: Lark 2 (circle, right and left, hey), Lark 1 (circle, right and left, hey, allemande), Robin 1 (hey)
Lark 3 met 3 dancers
  time 1: Robin 4 (circle, right and left, hey, allemande), Robin 3 (circle, right and left, hey), Lark 4 (hey)
Robin 3 met 3 dancers
  time 1: Lark 4 (circle, right and left, hey, allemande), Lark 3 (circle, right and left, hey), Robin 4 (hey)
Lark 4 met 3 dancers
  time 1: Robin 4 (circle, right and left, hey), Robin 3 (circle, right and left, hey, allemande), Lark 3 (hey)
Robin 4 met 3 dancers
  time 1: Lark 4 (circle, right and left, hey), Lark 3 (circle, right and left, hey, allemande), Robin 3 (hey)

The figures connect, the beats add up, and everyone progresses.
