# Walking Through the Dance

Walks a ring of couples through a called dance before real people try it. It flags figures that
don't connect, a wrong beat count and a failure to progress. It prints a record of everyone's
encounters, and saves an animated SVG that any browser can play.

    stet build -o tmp/walkthrough
    tmp/walkthrough dances/millrace.txt --out tmp/millrace.svg
    tmp/walkthrough dances/first-draft.txt --couples 6
    tmp/walkthrough dances/lucky-seven.txt --couples 12

| Option | Meaning | Default |
|-|-|-|
| `-c`, `--couples N` | Couples in the ring, 4 or more | 15 |
| `-t`, `--times N` | Times through to show, which never changes the verdict | Enough to meet everyone coming the other way, or in a mixer to bring first partners back together |
| `-o`, `--out FILE` | Where to save the animation | It isn't saved |
| `--tempo N` | The animation's beats a minute | 116 |

`-` in place of the dance reads standard input. The exit code is 0 for a sound dance, 1 for a flagged
one, 2 if the dance or an option can't be read or is refused, and 3 if output was lost. The SVG takes
about 20 KB for each couple each time through, or more if a figure is rushed, so use `--times` with a
very large ring.

`--out` replaces an existing ordinary file only if it's empty or begins with `<svg`, whatever its
name, and also through a link. So it never replaces a card. For any other file, it prints no report,
leaves the file untouched, says that `--out` would overwrite it, and exits with 2. New files, pipes
and devices are simply written.

A long title is set smaller, so that any title in ASCII is whole in Arial or Helvetica. Other fonts
and alphabets may not fit. A call's caption is at least 14 pixels high if it has up to 80 characters,
and takes several lines if it has to.

## Writing a dance
A dance is a Sicilian circle unless its card says that it's a [mixer](#writing-a-mixer).
Couple faces couple all round the room, each with its lark on the left and its robin on the right.
The odd-numbered couples (the ones) travel counterclockwise, and the others (the twos) clockwise.

    title: Four Corners
    beats: 32    # the tune's length, which is 64 if you leave it out

    16 neighbors balance and swing
     8 robins chain across
     8 robins allemande right 1 1/2

Each line has its beats and then a figure, with the words in any order. WHO is `partners`,
`neighbors`, `larks`, `robins`, `ones` or `twos`. An AMOUNT is `3/4`, `1 1/2`, `half`, `twice` or the
like, and is once round if it's left out. WAY is `along` the ring or `across` it.

| Figure | Fewest beats |
|-|-|
| `circle` or `star`, `left` or `right` [AMOUNT, or `3 places`] | 1½ a place |
| WHO `allemande`, `left` or `right` [AMOUNT] | 2 a half |
| WHO `do-si-do` [AMOUNT] | 2 a half |
| WHO `swap places`, WHO `balance`, `balance the ring`, [WHO] `california twirl` | 2 |
| WHO `swing`, `forward and back` [WAY] | 4 |
| WHO `balance and swing` | 8 |
| `pass through` [WAY] | 2 |
| `robins chain` [WAY], `right and left through` [WAY] | 6 |
| `hey` [AMOUNT] [WAY] | 6 a half |
| `petronella` | 3 |
| `turn alone` | 1 |

In a `circle` or a `star`, a whole number of 2 or more, in digits, must be followed directly by
`place`, `places`, `times` or a fraction, as in `3 places`, `2 times` or `2 1/2`. Otherwise the card
is refused, since `circle 4 left` could mean four dancers, four places or four times round.

After the last figure, everyone faces the way that they travel, and starts again with whoever is
there. To move on earlier, end a call with `to new neighbors`. Until then, two couples stay together
as a square, and `neighbors` pairs each lark with the other couple's robin, wherever they stand in it.

### Two figures at once
Join two figures with `while`, and each pair dances its own:

    8 ones swing while twos do-si-do
    4 ones swap places
    8 larks allemande left 1 1/2 while robins do-si-do 1 1/2
    4 twos balance while ones swap places to new neighbors

Each side is an allemande, a do-si-do, a swap, a balance, a swing or a california twirl. One is for
the `ones` and the other for the `twos`, or one for the `larks` and the other for the `robins`, in
either order. Anything else is refused, including `balance and swing`, and so is `while` in a mixer.

The line is one call. Both figures take its beats, which count once, and it needs as many as the
longer figure does. If either figure can't be danced, neither is, and the flag is for the first that
can't. Nor can the two pairs both use the diagonals, as the larks and the robins would at the start.
If each could dance alone there, the flag says that they would meet in the center.

## Writing a mixer
Put `formation: mixer` on any line. The default is `formation: sicilian`. Everyone starts in one
circle facing the center, counterclockwise L1 R1 L2 R2 and so on, and nobody waits. A lark's partner
is the robin on their right, and their neighbor is the one on their left. WHO is `partners` or
`neighbors`, and the walk stops if they aren't next to each other.

| Figure | Fewest beats | Ends facing the center, unless it says otherwise here |
|-|-|-|
| `circle`, `left` or `right` | 4 | Goes one place for each two whole beats |
| [`larks` or `robins`] `forward and back` | 4 | A role that isn't called doesn't move or turn |
| `balance the ring` | 2 | |
| WHO `allemande`, `left` or `right` [AMOUNT] | 2 a half | An odd number of halves trades places |
| WHO `do-si-do` [AMOUNT] | 2 a half | An odd number of halves trades places, and ends back to back |
| WHO `swap places` | 2 | Trades places |
| WHO `balance` | 2 | Ends face to face |
| WHO `swing` | 4 | Ends with the robin on the lark's right |
| WHO `balance and swing` | 8 | Ends as a swing does |
| WHO `promenade` | 4 | Goes counterclockwise as far as a circle would, and ends as a swing does |
| [WHO] `grand right and left` N | 2 a hand | Passes N dancers, from 1 to 32, starting with your partner if there's no WHO. Ends facing onward |

`partners` and `neighbors` mean the same people, wherever they go, until one of these:
- `to new neighbors`, on a figure for pairs, turns everyone away from the last dancer that they met,
  to face their new neighbor. It fails to progress if that's their present partner or neighbor.
- `to new partners` turns everyone to the center, to take partners and neighbors as at the start. It
  fails to progress if anyone keeps their partner.
- The dance's end does likewise, and fails if anyone has the partner that they began that time with.

Unless the walk stops, the report and the picture say how many times through bring first partners
back together. That depends on `--couples`: Lucky Seven takes 17 times with 17 couples, and two with
12. In the picture's chart, "partner" is the first one.

## What's proved
The proofs are about where the dancers go and what's flagged, for any card, ring and number of times
through, in a run that doesn't crash. Reading the card, wording the report and drawing the picture
are [only tested](#whats-only-tested). The right places, facings and hands for each figure are set
out in src/*_rules.stet.

### In either formation
- The beat count is found wrong if, and only if, the calls don't add up to the tune.
- A dance that doesn't pass gets at least one flag.

### In a Sicilian circle
**Places**
- Every dancer is always in exactly one place, and every place has one dancer. A move in one square
  leaves everyone else where they were, and no couple is in two squares.
- When squares are formed, your neighbor is whoever stands in the next place in your direction of
  travel, if they're coming the other way, and you're theirs.
- There's always a square, and each has a couple of ones and a couple of twos. Every couple that
  faces another when squares are formed dances with it.

**Figures,** however the two couples stand and face
- A figure can be danced if, and only if, its dancers stand where it needs them. Facing stops only a
  california twirl, when both of a pair face so that the robin is on the left.
- A figure that's danced leaves each of the four in the right place, facing the right way. Anyone who
  wasn't called on hasn't moved or turned.
- A swing leaves each pair that swung facing the other two, with its robin on its lark's right. So
  does a balance and swing, whose two calls are for the same dancers and share the line's beats.
- The floor follows the figures: the calls are danced in order, and each starts where the last ended.

**Hands**
- No hand holds two others, and a hand that's held holds back.
- Each figure joins the hands that it should, and no others.
- Joined hands are in reach as they're taken: nobody holds someone who's behind them, only a
  handshake goes across the body, and only a star crosses two pairs' arms in the center.

**Two figures at once,** to which the other rules here apply too
- They can be danced if, and only if, each could be alone and they aren't both on diagonals. They're
  rushed if either would be alone.
- Each pair ends in the places, and with the facings, that its own figure alone would give it.
- In either order, the call can be danced from the same places, needs the same beats, and has the
  same moves, facings and hands.

**The verdict**
- A dance that passes has been danced every time through, with no figure that has fewer beats than
  the table gives, finds a back turned, or needs a hand that's still turning somebody else.
- Its last figure leaves free the hands that its first needs, even with `--times 1`. Backs aren't
  checked there, or after `to new neighbors`: everyone just turns to face the way that they travel.
- `--times 1` has the same verdict as `--times 2`.
- In a dance that passes, each time through leaves everyone beside their partner with the lark on the
  left. Nobody ends it facing the neighbor that they began it with, and no couple both begins and
  ends it waiting out.
- A call that's danced gets one flag for each kind of trouble that it has, in any square and any time
  through, and none for a kind that it hasn't. Flags are in the card's order, and a call's own are in
  this order: facing away, a busy hand, rushed.

### In a mixer
- There are as many places as dancers, and each dancer has one of their own. Partners and neighbors
  are taken from those who really stand in the next places.
- The calls are danced in order, and each starts where the last ended. Each leaves everyone in the
  right place, facing the right way. A swing or a promenade leaves its robin on its lark's right.
- Each figure uses the hands that it should, and no others. A hand that's held holds back, so none
  holds two others. Those who join hands are next to each other as they do so.
- The walk stops if, and only if, a pair isn't next to each other or moving on fails to progress, and
  it stops at the first such call.
- Unless it stops, every time through leaves each lark with a different robin on their right than it
  began with.
- A call that's danced gets one flag for each kind of trouble that it has, and none for a kind that
  it hasn't, in the same order as above. That includes the first call coming after the last.
- `--times` never changes the verdict, and later times through have no trouble that it missed.
- The count in "First partners are back together" is the fewest times through that put Robin 1 on
  Lark 1's right again.

## What's only tested
- Reading the card. Every form of every figure is read back from its words, up to twice round.
- A flag's words, including the dancers and the beats that it names, and that the picture has the
  same flags as the report.
- In a Sicilian circle: that a good dance isn't stopped, that a stopped one blames the right call,
  that three or more times through have the verdict that two have, and that `to new neighbors` in the
  middle of a dance is flagged if it leaves anybody the same neighbor.
- With `while`: that a whole dance has the same verdict in either order, and whether one figure or
  the two diagonals are blamed if it can't be danced. In the picture, that each pair is drawn as it
  would be alone. Every two kinds of figure also get the picture's checks below, with two amounts for
  each turn.
- In a mixer: which of the two dancers beside you a hand holds, that a grand right and left gives a
  hand to each dancer passed, and how many times through are shown. Places, flags and encounters are
  also compared with a model that moves each dancer separately.
- The record of encounters, the report and the exit codes.
- Which files `--out` replaces, with generated contents, links and each way to give the dance. It's
  proved only that nothing is saved unless this check has passed. The check comes before the picture
  is drawn, so it doesn't see a file that another program puts there in the meantime.
- A Sicilian circle's picture. Every figure is sampled from all 24 ways to stand, to see that nobody
  jumps or collides, that joined hands come to touch, and that each path ends where the check says.
  Each is also checked between the saved frames, with enough beats and with too few, in rings of 4
  and 5, both in the middle of a dance and at its end. With under a 32nd of its beats, a figure can
  overlap there.
- A mixer's picture. Every figure is checked in the same ways with 4, 5 and 40 couples, and for its
  hands with 4 and 40. So are a grand right and left's weave, and a promenade's robin being outside.
- That titles, calls and flags are inside the picture, by the widths of Arial's letters.
- That captions are whole, large enough, and clear of the floor and the count of times, in both
  formations and in rings of 4 to 40.
