# Notes

## Open questions about the spec
None.

## Rules that must always hold
1. Each figure ends with exactly one dancer in every place.
2. No hand holds two others.
3. My neighbor is whoever really stands facing me, and I'm theirs. In a mixer, partners and neighbors
   are taken from those who really stand beside me.
4. A sequence that misses its beat count is flagged.
5. A Sicilian circle that leaves anybody with the same neighbor is flagged. In a mixer that passes,
   every time through leaves each lark with a different robin on their right than it began with.
6. A figure that can't be danced from where the last one ended is flagged.
7. In the picture, nobody jumps or walks through anybody, and all end where the check says they do.
8. However the four stood before it, a swing leaves each pair that swung facing the other two, with
   its robin on its lark's right. In a mixer, they face the center with the robin on the right.
9. A figure joins only hands that its dancers can reach.
10. Saving an animation never changes a card, however the dance was given.
11. The number of times through never changes whether a dance passes, or what it's flagged for.
12. A call that's danced is flagged for every kind of trouble that it has, once each, and for none
    that it hasn't.
13. When a call with `while` is danced, each pair ends in the places, and with the facings, that its
    own figure alone would give it.
14. The order of the two figures round a `while` never changes whether a dance passes.

## Other rules
The owner has settled these:
- Unless the card says `formation: mixer`, the ring is a Sicilian circle: couple faces couple all
  round the room, partners stay together, and each couple travels one way.
- A mixer is one circle of larks and robins in turn, in which partners change and nobody waits.
- In a Sicilian circle, an odd couple waits out, and comes back in at the next progression. One wait
  isn't a failure to progress, but two in a row would be.
- Figures connect if the dancers stand where the figure needs them, nobody it needs is directly
  behind them, the hand it needs isn't still turning somebody else, and there are enough beats.
- The encounters are in both places: the SVG has a chart of who has met whom, and the printed report
  says when and in which figures.
- `neighbors` means the old ones until a call says `to new neighbors`. So `4 pass through` and then
  `8 neighbors swing` is flagged as a turned back.
- Two who stand back to back may start a figure side by side, since that's a quarter turn, as in
  `neighbors california twirl` after a pass through.
- As an exception to rule 7, a figure with under a 32nd of the beats that it needs may overlap in the
  picture of a Sicilian circle. Otherwise a mistyped amount could make an SVG of any size.
- Sides of a `while` that share a dancer are refused, and two pairs on the diagonals stop the walk.
- Turning to face the way of travel after the last figure takes no beats, and isn't flagged.
- A `#` on the title's line is part of the title.

The rest:
- To progress, partners have to end side by side, past the other couple, with the lark on the left.
- A call is flagged for a turned back, a busy hand and too few beats, in that order, and the walk goes
  on. Each flag names the first dancers found with that trouble, in any square and any time through.
  These flags are in the order of the card, ahead of any for a stopped walk or a wrong count.
- A figure that can't be danced, or a failure to progress, stops it. What was danced is still drawn.
- `balance and swing` is two calls, and the balance always takes 4 beats. So with 5 to 7 beats it's
  the swing that's flagged, with what the balance leaves it, and with fewer the card is refused.
- A back is turned if the figure starts with a half turn, or for a figure that takes all four round
  or into a ring, with more than a quarter turn.
- Only an allemande, a star or the start of a chain ties up a hand. The next figure may use that hand
  for the same dancer, or for a light hold such as a circle's.
- The last figure has to connect to the first, unless the walk stops before it gets there. So with
  `--times 1`, a flag may name dancers who meet only in the second time through, which isn't shown.
- With no WAY, a pass through or a forward and back goes the way that most dancers face, and along
  the ring on a tie. A chain, a hey or a right and left through goes the way in which each robin is
  on a lark's right.
- A swing can't be danced on a diagonal, or by two larks or two robins. Two pairs can't both use the
  diagonals at once.
- A california twirl can't be danced if both of a pair face so that the robin is on the left. If only
  one of them does, that's at worst a turned back.
- In the picture, a swing goes round once for each four whole beats, so a rushed one may not go round
  at all. A pair that starts with its robin on the left goes half a turn less, but at least a half.
- Everyone passes by the right shoulder, and the robins lead a hey.
- WHO may be singular, as in `swing your partner`, except for `ones` and `twos`. The words `one` and
  `two` are refused.
- What a circle's or a star's number counts has to be the very next word, so `2 around` and `2 a half`
  are refused. A comma is only a space, here as elsewhere, and `half` is a fraction.
- Two dancers have met if they join hands, or pass or go round each other.
- In the picture, a rushed figure is drawn as if it had the fewest beats that it needs, and played
  faster to keep to the music. So is any walking on at its end.
- In the picture, walking on to new neighbors takes the last beat to beat and a half of the figure.
  If that has only one or two beats, the dancers set off while they're still finishing it.
- A caption stays on one line if it can at 14 pixels. To stay whole and clear, one of over 80
  characters may be smaller, and so may a number that's padded with zeros until it's wider than a line.
- A caption or a flag breaks at a space or after a comma, but not before a fraction, as in `1 1/2`.
- `--out` is also refused for a file that isn't empty and can't be read, and for a pipe or a device
  that's named as the dance.

Where two figures are joined by `while`:
- They're one call, so a kind of trouble that both have gets one flag, which names the same dancers in
  either order.
- A figure that can't be danced even alone is flagged ahead of two pairs on the diagonals.
- A `california twirl` has to say WHO, since without one it's for all four.
- `to new neighbors` can only end the line.
- In the picture, a rushed call is drawn as if both figures had the beats that the longer one needs.

Where a mixer differs:
- A back is turned only if either of a pair starts facing away from the other.
- The first and last hands of a grand right and left tie up a hand as an allemande does. Moving on
  doesn't free a hand, but standing out a figure does.
- A flag names the first dancer with the trouble, in the order L1, R1, L2.
- A dance that ends with the partners that it began with is flagged on its last call, in the same
  words as a `to new partners` that fails. If that call also moves on, that's judged first.
- The report's table shows where each figure ends, before anyone turns to move on. For a grand right
  and left, it shows the last hand. In the picture, that turn is part of the figure's last beat.
- In a figure for the whole circle, a dancer meets the one on their left, and then on their right.
- A grand right and left's hands are given in digits, so `twice` or `full` is refused.
- A formation that isn't known is refused ahead of any other mistake, since the figures depend on it.
- In the picture, a turn with under a 32nd of its beats leaves out whole turns, and doesn't overlap.
