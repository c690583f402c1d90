# Walking Through the Dance

This command lets a dance caller test a new dance before real people try it. You write the calls on a
*card*, which is a short text file, and the command walks a whole ring of couples through them. It
tells you if the figures don't connect, if the beats don't add up to the tune, or if the dancers don't
*progress* to somebody new. It also prints who meets whom, and can save an animated SVG that any
browser can play.

## Try it
Run these commands in this folder. They build the program, write a card, and walk four couples
through it once. Each call starts with its number of beats.

```sh
stet build -o tmp/walkthrough
cat > tmp/first-try.txt <<'END'
title: First Try
beats: 16
8 circle left
4 neighbors balance
4 pass through
END
tmp/walkthrough tmp/first-try.txt --couples 4 --times 1 --out tmp/first-try.svg
```

The last command saves the animation, which you can open in a browser, and prints this report:

```text
First Try
4 couples, 16 beats, 1 time through

Couple 1's square after each call, the first time through (→ is counterclockwise)
Beat  Call               Inside   Outside  L1's left  L1's right
   1  circle left        L1↘ R2↙  R1↗ L2↖  R2         R1
   9  neighbors balance  L1→ R2←  R1→ L2←  R2         R2
  13  pass through       R2← L1→  L2← R1→  -          -

Encounters
Lark 1 met 2 dancers
  time 1: Robin 2 (circle, balance, pass through), Robin 1 (circle)
Robin 1 met 2 dancers
  time 1: Lark 1 (circle), Lark 2 (circle, balance, pass through)
Lark 2 met 2 dancers
  time 1: Robin 2 (circle), Robin 1 (circle, balance, pass through)
Robin 2 met 2 dancers
  time 1: Lark 1 (circle, balance, pass through), Lark 2 (circle)
Lark 3 met 2 dancers
  time 1: Robin 4 (circle, balance, pass through), Robin 3 (circle)
Robin 3 met 2 dancers
  time 1: Lark 3 (circle), Lark 4 (circle, balance, pass through)
Lark 4 met 2 dancers
  time 1: Robin 4 (circle), Robin 3 (circle, balance, pass through)
Robin 4 met 2 dancers
  time 1: Lark 3 (circle, balance, pass through), Lark 4 (circle)

The figures connect, the beats add up, and everyone progresses.
```

### How to read the report
Each couple is a *lark*, who starts on the left, and a *robin*, who starts on the right. L1 is the
lark of couple 1, and R2 is the robin of couple 2. Two couples dance together in a *square*, and the
table follows the square that couple 1 is in.

- **Beat** is the beat on which the call starts.
- **Inside** and **Outside** show where the call leaves the four, as seen from above. Inside has the
  two who are nearer the middle of the room, and Outside has the two who are nearer the wall. Each
  arrow is the way that its dancer faces: → is counterclockwise round the ring, and ↑ is toward the
  middle of the room.
- **L1's left** and **L1's right** say whom Lark 1 held by each hand in the last part of the figure.
  A dash means that the hand was free.

To picture the square, put Inside above Outside. After the balance, Lark 1 faces Robin 2 and holds
both hands. After the pass through, the two couples are back to back, ready for new neighbors.

```text
after the balance    after the pass through
    L1→ R2←                 R2← L1→
    R1→ L2←                 L2← R1→
```

**Encounters** lists whom each dancer met in each time through, and in which figures. The report ends
with the verdict. If you give the pass through 1 beat in place of 4, it ends with two *flags*:

```text
FLAGGED: Line 5, "pass through", is rushed: it needs at least 2 beats.
FLAGGED: The calls take 13 beats and the tune has 16, which is 3 too few.
```

There are longer cards to try in dances/, including a mixer and a draft with three mistakes.

## Running it
Give the command a card's file, or `-` to read the card from standard input, and any of these options.

| Option | Meaning | Default |
|-|-|-|
| `-c`, `--couples N` | Couples in the ring, 4 or more | 15 |
| `-t`, `--times N` | Times through to show, which never changes the verdict | Enough to meet everyone coming the other way, or in a mixer to bring first partners back together |
| `-o`, `--out FILE` | Where to save the animation | It isn't saved |
| `--tempo N` | The animation's beats a minute | 116 |

The exit code is 0 for a dance that passes, 1 for a flagged one, 2 if the card or an option can't be
read or is refused, and 3 if output was lost.

`--out` replaces an existing ordinary file only if it's empty or begins with `<svg`, whatever its
name, and also through a link. So it never replaces a card. For any other file, it prints no report,
leaves the file untouched, says that `--out` would overwrite it, and exits with 2. New files, pipes
and devices are simply written.

### Limits
- A `#` starts a comment, except on the title's line, where it's part of the title.
- `--out /dev/stdout` puts the report after the SVG, which then isn't well-formed.
- Nothing limits couples or beats, so a mistyped `88888 circle left` saves an SVG of hundreds of
  megabytes. The SVG usually takes about 20 KB for each couple each time through, or more if a figure
  is rushed, so use `--times` with a very large ring.
- A long title is set smaller, so that any title in ASCII is whole in Arial or Helvetica. Other fonts
  and alphabets may not fit.
- A call's caption is at least 14 pixels high if it has up to 80 characters, and takes several lines
  if it has to. A longer one may be smaller.

## Writing a dance
A dance is a Sicilian circle unless its card says that it's a [mixer](#writing-a-mixer).
Couple faces couple all round the room, each with its lark on the left and its robin on the right.
The odd-numbered couples (the ones) travel counterclockwise, and the others (the twos) clockwise.

    title: Four Corners
    beats: 32    # the tune's length, which is 64 if you leave it out

    16 neighbors balance and swing
     8 robins chain across
     8 robins allemande right 1 1/2

Each line has its beats and then a figure, with the words in any order. WHO is `partners`,
`neighbors`, `larks`, `robins`, `ones` or `twos`. An AMOUNT is `3/4`, `1 1/2`, `half`, `twice` or the
like, and is once round if it's left out. WAY is `along` the ring or `across` it.

| Figure | Fewest beats |
|-|-|
| `circle` or `star`, `left` or `right` [AMOUNT, or `3 places`] | 1½ a place |
| WHO `allemande`, `left` or `right` [AMOUNT] | 2 a half |
| WHO `do-si-do` [AMOUNT] | 2 a half |
| WHO `swap places`, WHO `balance`, `balance the ring`, [WHO] `california twirl` | 2 |
| WHO `swing`, `forward and back` [WAY] | 4 |
| WHO `balance and swing` | 8 |
| `pass through` [WAY] | 2 |
| `robins chain` [WAY], `right and left through` [WAY] | 6 |
| `hey` [AMOUNT] [WAY] | 6 a half |
| `petronella` | 3 |
| `turn alone` | 1 |

In a `circle` or a `star`, a whole number of 2 or more, in digits, must be followed directly by
`place`, `places`, `times` or a fraction, as in `3 places`, `2 times` or `2 1/2`. Otherwise the card
is refused, since `circle 4 left` could mean four dancers, four places or four times round.

After the last figure, everyone faces the way that they travel, and starts again with whoever is
there. To move on earlier, end a call with `to new neighbors`. Until then, two couples stay together
as a square, and `neighbors` pairs each lark with the other couple's robin, wherever they stand in it.

### Two figures at once
Join two figures with `while`, and each pair dances its own:

    8 ones swing while twos do-si-do
    4 ones swap places
    8 larks allemande left 1 1/2 while robins do-si-do 1 1/2
    4 twos balance while ones swap places to new neighbors

Each side is an allemande, a do-si-do, a swap, a balance, a swing or a california twirl. One is for
the `ones` and the other for the `twos`, or one for the `larks` and the other for the `robins`, in
either order. Anything else is refused, including `balance and swing`, and so is `while` in a mixer.

The line is one call. Both figures take its beats, which count once, and it needs as many as the
longer figure does. If either figure can't be danced, neither is, and the flag is for the first that
can't. Nor can the two pairs both use the diagonals, as the larks and the robins would at the start.
If each could dance alone there, the flag says that they would meet in the center.

## Writing a mixer
Put `formation: mixer` on any line. The default is `formation: sicilian`. Everyone starts in one
circle facing the center, counterclockwise L1 R1 L2 R2 and so on, and nobody waits. A lark's partner
is the robin on their right, and their neighbor is the one on their left. WHO is `partners` or
`neighbors`, and the walk stops if they aren't next to each other.

| Figure | Fewest beats | Ends facing the center, unless it says otherwise here |
|-|-|-|
| `circle`, `left` or `right` | 4 | Goes one place for each two whole beats |
| [`larks` or `robins`] `forward and back` | 4 | A role that isn't called doesn't move or turn |
| `balance the ring` | 2 | |
| WHO `allemande`, `left` or `right` [AMOUNT] | 2 a half | An odd number of halves trades places |
| WHO `do-si-do` [AMOUNT] | 2 a half | An odd number of halves trades places, and ends back to back |
| WHO `swap places` | 2 | Trades places |
| WHO `balance` | 2 | Ends face to face |
| WHO `swing` | 4 | Ends with the robin on the lark's right |
| WHO `balance and swing` | 8 | Ends as a swing does |
| WHO `promenade` | 4 | Goes counterclockwise as far as a circle would, and ends as a swing does |
| [WHO] `grand right and left` N | 2 a hand | Passes N dancers, from 1 to 32, starting with your partner if there's no WHO. Ends facing onward |

`partners` and `neighbors` mean the same people, wherever they go, until one of these:
- `to new neighbors`, on a figure for pairs, turns everyone away from the last dancer that they met,
  to face their new neighbor. It fails to progress if that's their present partner or neighbor.
- `to new partners` turns everyone to the center, to take partners and neighbors as at the start. It
  fails to progress if anyone keeps their partner.
- The dance's end does likewise, and fails if anyone has the partner that they began that time with.

Unless the walk stops, the report and the picture say how many times through bring first partners
back together. That depends on `--couples`: Lucky Seven takes 17 times with 17 couples, and two with
12. In the picture's chart, "partner" is the first one.

## What's proved
Where the dancers go and what gets flagged are proved, for any card, ring and number of times through,
in a run that doesn't crash. Reading the card, wording the report and drawing the picture are
[only tested](#whats-only-tested). The files named `*_rules.stet` set out the right places, facings
and hands for each figure.

### In both formations
- **Places.** Every dancer is always in exactly one place, and every place has one dancer.
- **Figures.** The calls are danced in order, and each starts where the last one ended. Each leaves
  everyone in the right place, facing the right way.
- **Hands.** Each figure uses the hands that it should, and no others. A hand that's held holds back,
  so no hand holds two others.
- **Beats.** The count is flagged if, and only if, the calls don't add up to the tune.
- **Flags.** A call that's danced gets one flag for each kind of trouble that it has, and none for a
  kind that it hasn't. The kinds are a turned back, a hand that's still turning somebody else, and too
  few beats. They're flagged in that order, call by call.
- **The verdict.** A dance that passes has been danced to its end with none of those troubles, and one
  that doesn't pass gets at least one flag.

### In a Sicilian circle
- **Neighbors.** When squares are formed, your neighbor is whoever really stands facing you, and
  you're theirs. Every couple that faces another dances with it.
- **Squares.** There's always a square, and each has a couple of ones and a couple of twos. No couple
  is in two squares, and a move in one square leaves everyone else where they were.
- **What can be danced.** A figure can be danced if, and only if, its dancers stand where it needs
  them. Facing stops only a california twirl. Anyone who isn't called on doesn't move or turn.
- **Swings.** A swing, or a balance and swing, leaves each pair that swung facing the other two, with
  its robin on its lark's right.
- **Reach.** As hands are taken, nobody holds someone who's behind them, only a handshake goes across
  the body, and only a star crosses two pairs' arms.
- **Two figures at once.** They can be danced if, and only if, each could be alone and they aren't
  both on diagonals. Each pair ends as its own figure alone would leave it. In either order, the call
  needs the longer figure's beats, and has the same moves, facings and hands.
- **Progress.** In a dance that passes, each time through leaves everyone beside their partner, with
  the lark on the left, facing a new neighbor or waiting out. No couple both begins and ends it
  waiting out.
- **Starting again.** In a dance that passes, the last figure leaves free the hands that the first
  needs. Backs aren't checked there, or after `to new neighbors`, since everyone just turns to face
  the way that they travel. Any dance has the same verdict with `--times 1` as with `--times 2`.

### In a mixer
- **Partners and neighbors.** They're taken from those who really stand in the next places, and those
  who join hands are next to each other as they do so.
- **Swings.** A swing or a promenade leaves its robin on its lark's right.
- **Stopping.** The walk stops at the first call where a pair isn't next to each other or moving on
  fails to progress, and nowhere else.
- **Progress.** Unless the walk stops, every time through leaves each lark with a different robin on
  their right than it began with.
- **Starting again.** The first call is also judged as coming after the last. `--times` never changes
  the verdict, and later times through have no trouble that it missed.
- **First partners.** The count in "First partners are back together" is the fewest times through
  that put Robin 1 on Lark 1's right again.

## What's only tested
- **Reading the card.** Every form of every figure is read back from its words, up to twice round.
- **The report.** Tests check the table, the encounters, the exit codes, and each flag's words,
  including the dancers and the beats that it names.
- **More of a Sicilian circle's verdict.** A good dance isn't stopped, and a stopped one blames the
  right call. Three or more times through have the verdict that two have. A `to new neighbors` in the
  middle of a dance is flagged if it leaves anybody the same neighbor.
- **More of `while`.** A whole dance has the same verdict in either order. If the call can't be
  danced, the flag rightly blames one figure or the two diagonals. Each pair is drawn as it would be
  alone.
- **More of a mixer.** Each hand holds the right dancer, a grand right and left gives a hand to each
  dancer passed, and the right number of times through is shown. Places, flags and encounters are
  also compared with a model that moves each dancer separately.
- **Which files `--out` replaces.** It's proved only that nothing is saved unless this check has
  passed. The check comes before the picture is drawn, so it doesn't see a file that another program
  puts there in the meantime.
- **The dancers in the picture.** Nobody jumps or collides, joined hands touch, and each path ends
  where the check says. Every figure is tried with enough beats and with too few: in a Sicilian circle
  from all 24 ways to stand, and in a mixer with 4, 5 and 40 couples. With under a 32nd of its beats,
  a Sicilian circle's figure can overlap.
- **The words in the picture.** It has the same flags as the report. Titles, calls and flags are
  inside it, by the widths of Arial's letters. Captions are whole, large enough and clear of the floor,
  in rings of 4 to 40.

## Where things are
The command is src/main.stet. The folders src/sicilian/ and src/mixer/ each have one formation's
places, steps and curves, and the other files in src/ serve both. Tests are beside the code, and the
whole reports that they expect are in test/reports/. To check everything, run `stet prove --thorough`
and then `stet test --thorough --scripts`. NOTES.md has the finer rules.
