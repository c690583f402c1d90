# Walking Through the Dance

Walks a ring of couples through a called dance before real people try it. It flags figures that
don't connect, a wrong beat count and a failure to progress. It prints a record of everyone's
encounters, and saves an animated SVG that any browser can play.

    stet build -o tmp/walkthrough
    tmp/walkthrough dances/millrace.txt --out tmp/millrace.svg
    tmp/walkthrough dances/first-draft.txt --couples 6

| Option | Meaning | Default |
|-|-|-|
| `-c`, `--couples N` | Couples in the ring, 4 or more | 15 |
| `-t`, `--times N` | Times through the dance | Enough to meet everyone coming the other way |
| `-o`, `--out FILE` | Where to save the animation | It isn't saved |
| `--tempo N` | The animation's beats a minute | 116 |

`-` in place of the dance reads standard input. The exit code is 0 for a sound dance, 1 for a flagged
one, 2 if the dance or an option can't be read, and 3 if output was lost. The SVG takes about 20 KB
for each couple each time through, so use `--times` with a very large ring.

## Writing a dance
Couple faces couple all round the room, each with its lark on the left and its robin on the right.
The odd-numbered couples (the ones) travel counterclockwise, and the others (the twos) clockwise.

    title: Four Corners
    beats: 32    # the tune's length, which is 64 if you leave it out

    16 neighbors balance and swing
     8 robins chain across
     8 robins allemande right 1 1/2

Each line has its beats and then a figure, with the words in any order. WHO is `partners`,
`neighbors`, `larks`, `robins`, `ones` or `twos`. An AMOUNT is `3/4`, `1 1/2`, `half`, `twice` or the
like, and is once round if it's left out. WAY is `along` the ring or `across` it.

| Figure | Fewest beats |
|-|-|
| `circle` or `star`, `left` or `right` [AMOUNT, or `3 places`] | 1½ a place |
| WHO `allemande`, `left` or `right` [AMOUNT] | 2 a half |
| WHO `do-si-do` [AMOUNT] | 2 a half |
| WHO `swap places`, WHO `balance`, `balance the ring`, [WHO] `california twirl` | 2 |
| WHO `swing`, `forward and back` [WAY] | 4 |
| WHO `balance and swing` | 8 |
| `pass through` [WAY] | 2 |
| `robins chain` [WAY], `right and left through` [WAY] | 6 |
| `hey` [AMOUNT] [WAY] | 6 a half |
| `petronella` | 3 |
| `turn alone` | 1 |

After the last figure, everyone faces the way that they travel, and starts again with whoever is
there. To move on earlier, end a call with `to new neighbors`.

## What's proved
- Every dancer is always in exactly one place, and every place has one dancer. A move in one square
  leaves everyone else where they were, and no couple is in two squares.
- No hand holds two others, and a hand that's held holds back.
- Your neighbor is whoever stands in the next place in your direction of travel, if they're coming
  the other way, and you're theirs.
- However two couples stand in a square, a swing that isn't refused leaves each pair that swung
  facing the other two, with its robin on its lark's right. Who's called on to swing, and that the
  floor, the report and the picture follow the swing, are only tested.
- The beat count is found wrong if, and only if, the calls don't add up to the tune.
- A dance passes only if a lineup was recorded after every time through, and nobody has the same
  neighbor in two lineups in a row. A dance that doesn't pass gets at least one flag.

## What's only tested
- That each figure picks out the right dancers in its square and joins the right hands, that those
  other than the swing move them to the right places, and which figures connect or are refused.
- That the lineups are taken from the floor at the right moments, and that a good dance passes.
- Reading the card, the record of encounters, the report and the exit codes.
- The picture. Every figure is sampled from all 24 ways to stand, to see that nobody jumps or
  collides, and that each path ends where the check says. Swings are also checked between the saved
  frames, even when they're rushed. Other figures that are rushed can overlap there.
