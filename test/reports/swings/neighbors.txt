Untitled dance
4 couples, 24 beats, 1 time through

Couple 1's square after each call, the first time through (→ is counterclockwise)
Beat  Call               Inside   Outside  L1's left  L1's right
   1  ones swap places   R1↓ R2←  L1↑ L2←  -          -
   5  larks swap places  R1↓ R2←  L2→ L1←  -          -
   9  neighbors swing    L2→ R2←  R1→ L1←  R2         R2
  17  larks swap places  L1↘ R2←  R1→ L2↖  -          -
  21  pass through       R2← L1→  L2← R1→  -          -

Encounters
Lark 1 met 3 dancers
  time 1: Robin 1 (swap), Lark 2 (swap), Robin 2 (swing, pass through)
Robin 1 met 2 dancers
  time 1: Lark 1 (swap), Lark 2 (swing, pass through)
Lark 2 met 2 dancers
  time 1: Lark 1 (swap), Robin 1 (swing, pass through)
Robin 2 met 1 dancer
  time 1: Lark 1 (swing, pass through)
Lark 3 met 3 dancers
  time 1: Robin 3 (swap), Lark 4 (swap), Robin 4 (swing, pass through)
Robin 3 met 2 dancers
  time 1: Lark 3 (swap), Lark 4 (swing, pass through)
Lark 4 met 2 dancers
  time 1: Lark 3 (swap), Robin 3 (swing, pass through)
Robin 4 met 1 dancer
  time 1: Lark 3 (swing, pass through)

The figures connect, the beats add up, and everyone progresses.
