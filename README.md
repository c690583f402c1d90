# Walking Through the Dance

Walks a ring of couples through a called dance before real people try it. It flags figures that
don't connect, a wrong beat count and a failure to progress. It prints a record of everyone's
encounters, and saves an animated SVG that any browser can play.

    stet build -o tmp/walkthrough
    tmp/walkthrough dances/millrace.txt --out tmp/millrace.svg
    tmp/walkthrough dances/first-draft.txt --couples 6

| Option | Meaning | Default |
|-|-|-|
| `-c`, `--couples N` | Couples in the ring, 4 or more | 15 |
| `-t`, `--times N` | Times through to show, which never changes the verdict | Enough to meet everyone coming the other way |
| `-o`, `--out FILE` | Where to save the animation | It isn't saved |
| `--tempo N` | The animation's beats a minute | 116 |

`-` in place of the dance reads standard input. The exit code is 0 for a sound dance, 1 for a flagged
one, 2 if the dance or an option can't be read, and 3 if output was lost. The SVG takes about 20 KB
for each couple each time through, or more if a figure is rushed, so use `--times` with a very large
ring.

## Writing a dance
Couple faces couple all round the room, each with its lark on the left and its robin on the right.
The odd-numbered couples (the ones) travel counterclockwise, and the others (the twos) clockwise.

    title: Four Corners
    beats: 32    # the tune's length, which is 64 if you leave it out

    16 neighbors balance and swing
     8 robins chain across
     8 robins allemande right 1 1/2

Each line has its beats and then a figure, with the words in any order. WHO is `partners`,
`neighbors`, `larks`, `robins`, `ones` or `twos`. An AMOUNT is `3/4`, `1 1/2`, `half`, `twice` or the
like, and is once round if it's left out. WAY is `along` the ring or `across` it.

| Figure | Fewest beats |
|-|-|
| `circle` or `star`, `left` or `right` [AMOUNT, or `3 places`] | 1½ a place |
| WHO `allemande`, `left` or `right` [AMOUNT] | 2 a half |
| WHO `do-si-do` [AMOUNT] | 2 a half |
| WHO `swap places`, WHO `balance`, `balance the ring`, [WHO] `california twirl` | 2 |
| WHO `swing`, `forward and back` [WAY] | 4 |
| WHO `balance and swing` | 8 |
| `pass through` [WAY] | 2 |
| `robins chain` [WAY], `right and left through` [WAY] | 6 |
| `hey` [AMOUNT] [WAY] | 6 a half |
| `petronella` | 3 |
| `turn alone` | 1 |

After the last figure, everyone faces the way that they travel, and starts again with whoever is
there. To move on earlier, end a call with `to new neighbors`. Until then, two couples stay together
as a square, and `neighbors` pairs each lark with the other couple's robin, wherever they stand in it.

## What's proved
The proofs start from a card that has been read, and end at the walk that the report and the picture
are made from. They cover any card, ring and number of times through, in a run that doesn't panic.
The terms that they use are in src/figure_rules.stet, src/floor_rules.stet and src/walk_rules.stet.

**Places**
- Every dancer is always in exactly one place, and every place has one dancer. A move in one square
  leaves everyone else where they were, and no couple is in two squares.
- When squares are formed, your neighbor is whoever stands in the next place in your direction of
  travel, if they're coming the other way, and you're theirs.
- There's always a square, and each has a couple of ones and a couple of twos. Every couple that
  faces another when squares are formed dances with it.

**Figures,** however the two couples stand and face
- A figure is refused if, and only if, its dancers aren't where it needs them. Facing counts only in
  a california twirl, which is refused if both of a pair have the robin on the left.
- Otherwise it leaves each of the four in the right place, facing the right way. Anyone who wasn't
  called on hasn't moved or turned.
- A swing leaves each pair that swung facing the other two, with its robin on its lark's right. So
  does a balance and swing, whose two calls are for the same dancers and share the line's beats.
- The floor follows the figures: the calls are danced in order, and each starts where the last ended.

**Hands**
- No hand holds two others, and a hand that's held holds back.
- Each figure joins the hands that it should, and no others.
- Joined hands are in reach as they're taken: nobody holds someone who's behind them, only a
  handshake goes across the body, and only a star crosses two pairs' arms in the center.

**The verdict**
- The beat count is found wrong if, and only if, the calls don't add up to the tune.
- A dance that passes has been danced every time through, with no figure that has fewer beats than
  the table gives, finds a back turned, or needs a hand that's still turning somebody else. Its first
  figure can follow its last, even with `--times 1`.
- `--times 1` has the very verdict that `--times 2` has.
- In a dance that passes, each time through leaves everyone beside their partner with the lark on the
  left. Going by where they stand, nobody has the neighbor that they began it with, or waits twice.
- A call that's danced gets one flag for each kind of trouble that it has, in any square and any time
  through, and none for a kind that it hasn't. These go by the card, and then in this order: facing
  away, a busy hand, rushed.
- A dance that doesn't pass gets at least one flag.

## What's only tested
- Reading the card. Every form of every figure is read back from its words, up to twice round.
- That a good dance isn't stopped, and that a stopped one blames the right call.
- A flag's words, including the dancers and the beats that it names, and that the picture has the
  same flags as the report.
- That three or more times through have the verdict that two have.
- That `to new neighbors` in the middle of a dance is flagged if it leaves anybody the same neighbor.
- The record of encounters, the report and the exit codes.
- That `--out` is recognized as the dance's own file. It's proved only that every save asks first.
- The picture. Every figure is sampled from all 24 ways to stand, to see that nobody jumps or
  collides, that joined hands come to touch, and that each path ends where the check says. Each is
  also checked between the saved frames, with enough beats and with too few, in rings of 4 and 5, both
  in the middle of a dance and at its end. With under a 32nd of its beats, a figure can overlap there.
