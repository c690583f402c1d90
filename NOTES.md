# Notes

## Rules that must always hold
1. Each figure ends with exactly one dancer in every place.
2. No hand holds two others, and a figure joins only hands that its dancers can reach.
3. My neighbor is whoever really stands facing me, and I'm theirs. In a mixer, partners and neighbors
   are taken from those who really stand beside me.
4. A sequence that misses its beat count is flagged.
5. A Sicilian circle that leaves anybody with the same neighbor is flagged. In a mixer that passes,
   every time through leaves each lark with a different robin on their right than it began with.
6. A figure that can't be danced from where the last one ended is flagged. A call that's danced is
   flagged for every kind of trouble that it has, once each, and for none that it hasn't.
7. The number of times through never changes whether a dance passes, or what it's flagged for.
8. However the four stood before it, a swing leaves each pair that swung facing the other two, with
   its robin on its lark's right. In a mixer, they face the center with the robin on the right.
9. When a call with `while` is danced, each pair ends in the places, and with the facings, that its
   own figure alone would give it. The order of the two figures never changes whether a dance passes.
10. In the picture, nobody jumps or walks through anybody, and all end where the check says they do.
    The one exception is that a Sicilian circle's figure with under a 32nd of the beats that it needs
    may overlap, since otherwise a mistyped amount could make an SVG of any size.
11. Saving an animation never changes a card, however the dance was given.

## Other rules

### Reading a card
- A formation that isn't known is refused ahead of any other mistake, since the figures depend on it.
- A comma is only a space, and `half` is a fraction. So `circle left 2 half` is read, but
  `circle left 2 a half` and `circle left 2 around` are refused.
- WHO may be singular, as in `swing your partner`, but the words `one` and `two` are refused.
- A grand right and left's hands are given in digits, so `twice` or `full` is refused.
- `balance and swing` is two calls, and the balance always takes 4 beats. So with 5 to 7 beats it's
  the swing that's flagged, with what the balance leaves it, and with fewer the card is refused.

### Flags
- The walk goes on after a turned back, a busy hand or too few beats. A figure that can't be danced,
  or a failure to progress, stops it, and what was danced is still drawn. The flag for a stopped walk
  comes after those others, and one for a wrong count comes last.
- A flag names the first dancers found with its trouble, in any square and any time through, and in
  either order of a `while`. In a mixer, the order is L1, R1, L2.
- The last figure has to connect to the first, unless the walk stops before it gets there. So with
  `--times 1`, a flag may name dancers who meet only in the second time through, which isn't shown.
- Only an allemande, a star, the start of a chain, or the first or last hand of a grand right and left
  ties up a hand. The next figure may use that hand for the same dancer, or for a light hold such as a
  circle's. Moving on doesn't free a hand, but in a mixer standing out a figure does.

### In a Sicilian circle
- To progress, partners have to end side by side, past the other couple, with the lark on the left.
  Turning to face the way of travel then takes no beats.
- An odd couple waits out, and comes back in at the next progression. One wait isn't a failure to
  progress, but two in a row would be.
- A back is turned if the figure starts with a half turn, or for a figure that takes all four round or
  into a ring, with more than a quarter turn. So after a pass through, `neighbors swing` is flagged,
  and `neighbors california twirl`, which starts with a quarter turn, isn't.
- With no WAY, a pass through or a forward and back goes the way that most dancers face, and along the
  ring on a tie. A chain, a hey or a right and left through goes the way in which each robin is on a
  lark's right.
- A swing can't be danced on a diagonal, or by two larks or two robins. In any figure for pairs, two
  pairs can't both use the diagonals at once.
- A california twirl can't be danced if both of a pair face so that the robin is on the left. If only
  one of them does, that's at worst a turned back.

### In a mixer
- A back is turned only if either of a pair starts facing away from the other.
- A dance that ends with the partners that it began with is flagged on its last call, in the same
  words as a `to new partners` that fails. If that call also moves on, that's judged first.
- The report's table shows where each figure ends, before anyone turns to move on. For a grand right
  and left, it shows the last hand.

### Encounters
- Two dancers have met if they join hands, or pass or go round each other. The picture has a chart of
  who has met whom.
- In a figure for a mixer's whole circle, a dancer meets the one on their left, and then on their
  right.

### The picture
- Everyone passes by the right shoulder, and the robins lead a hey.
- A swing goes round once for each four whole beats, so a rushed one may not go round at all. A pair
  that starts with its robin on the left goes half a turn less, but at least a half.
- A rushed call is drawn as if it had the fewest beats that it needs, and played faster to keep to the
  music. That goes for both figures of a `while`, and for any walking on at the call's end. In a mixer,
  a turn with under a 32nd of its beats leaves out whole turns.
- Walking on to new neighbors takes the last beat to beat and a half of the figure. If that has only
  one or two beats, the dancers set off while they're still finishing it. In a mixer, the turn to move
  on is part of the figure's last beat.
- A caption stays on one line if it can at 14 pixels. A number that's padded with zeros until it's
  wider than a line is set smaller than that, to stay whole.
- A caption or a flag breaks at a space or after a comma, but not before a fraction, as in `1 1/2`.
- `--out` is refused for a file that isn't empty and can't be read, and for a pipe or a device that's
  named as the dance.
