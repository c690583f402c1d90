# Notes

## Open questions about the spec
- **Which ring?** The spec doesn't name a formation. This is a Sicilian circle: couple faces couple
  all round the room, partners stay together, and each couple travels one way. Mixers, in which
  partners change, aren't covered.
- **Thirty people are fifteen couples,** which don't divide into foursomes. The couple that has
  nobody facing it waits, and comes back in at the next progression. One wait isn't a failure to
  progress, but two in a row would be.
- **What does "connect" mean?** It's taken to mean that the dancers stand where the figure needs
  them, that nobody it needs is directly behind them, that the hand it needs isn't still turning
  somebody else, and that there are enough beats to get there.
- **Is the record of encounters in the SVG, or beside it?** Both: the SVG has a chart of who has met
  whom, and the printed report says when and in which figures.

## Rules that must always hold
1. Each figure ends with exactly one dancer in every place.
2. No hand holds two others.
3. My neighbor is whoever really stands facing me, and I'm theirs.
4. A sequence that misses its beat count is flagged.
5. A sequence that leaves anybody with the same neighbor is flagged.
6. A figure that can't be danced from where the last one ended is flagged.
7. In the picture, nobody jumps or walks through anybody, and all end where the check says they do.

## Other rules
- To progress, partners have to end side by side, past the other couple, with the lark on the left.
- A rushed figure, a turned back or a busy hand is flagged once for its call, and the walk goes on.
  A figure that can't be danced, or a failure to progress, stops it. What was danced is still drawn.
- A back is turned if the figure starts with a half turn, or for a figure that takes all four round
  or into a ring, with more than a quarter turn.
- Only an allemande, a star or the start of a chain ties up a hand. The next figure may use that hand
  for the same dancer, or for a light hold such as a circle's.
- The last figure has to connect to the first, which is seen only with two or more times through.
- With no WAY, a pass through or a forward and back goes the way that most dancers face, and along
  the ring on a tie. A chain, a hey or a right and left through goes the way in which each robin is
  on a lark's right.
- A swing ends facing the other two, with the robin on the right. It can't be danced on a diagonal,
  or by two larks or two robins. Two pairs can't both use the diagonals at once.
- Everyone passes by the right shoulder, and the robins lead a hey.
- Two dancers have met if they join hands, or pass or go round each other.
- In the picture, walking on to new neighbors takes up to the last beat and a half of the figure.
- `--out` may not name the dance's own file.
