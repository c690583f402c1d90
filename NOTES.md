# Notes

## Open questions about the spec
- **Which ring?** The spec doesn't name a formation. This is a Sicilian circle: couple faces couple
  all round the room, partners stay together, and each couple travels one way. Mixers, in which
  partners change, aren't covered.
- **Thirty people are fifteen couples,** which don't divide into foursomes. The couple that has
  nobody facing it waits, and comes back in at the next progression. One wait isn't a failure to
  progress, but two in a row would be.
- **What does "connect" mean?** It's taken to mean that the dancers stand where the figure needs
  them, that nobody it needs is directly behind them, that the hand it needs isn't still turning
  somebody else, and that there are enough beats to get there.
- **Is the record of encounters in the SVG, or beside it?** Both: the SVG has a chart of who has met
  whom, and the printed report says when and in which figures.

## Rules that must always hold
1. Each figure ends with exactly one dancer in every place.
2. No hand holds two others.
3. My neighbor is whoever really stands facing me, and I'm theirs.
4. A sequence that misses its beat count is flagged.
5. A sequence that leaves anybody with the same neighbor is flagged.
6. A figure that can't be danced from where the last one ended is flagged.
7. In the picture, nobody jumps or walks through anybody, and all end where the check says they do.
