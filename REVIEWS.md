# Reviews

Both bugs below have since been fixed. The owner has also had `--out` over another card, `circle 4`,
the flag for two diagonals and the small caption changed, and has settled the last half turn, the
questions about `while` and `#` in a title. Mistyped beats and `--out /dev/stdout` are as described.

## 2027-01-07, at d5ac620
One bug was found, and none in `while` or in any verdict.

### Bug: a card that's piped in through a filter is saved over
    cp dances/millrace.txt d.txt
    sed 's/circle left/circle right/' d.txt | tmp/main - --out d.txt

**The right answer** is to refuse, with exit code 2, and leave d.txt as it was. Rule 10 in NOTES.md is
"The animation is never saved over the dance", and NOTES.md adds that `--out` may not name the dance's
own file "even if it's piped in".

**The program** replaces d.txt with the SVG and exits with 0, with no warning. The card is lost. It's
also lost after `grep -v '^#' d.txt` on a card with a comment, and after `printf %s "$(cat d.txt)"`,
which drops only the last newline. A plain `cat d.txt` is refused, as it should be.

### For the owner to decide
- **A half turn between the last figure and the first is never flagged.** `8 circle left`,
  `4 pass through`, `2 turn alone` passes with `beats: 14`, though everyone ends with their back to the
  next circle. README.md has everyone face their way of travel then, but that turn needs no beats.
- **The two open questions in NOTES.md** behave as described there. In the second,
  `8 larks allemande left while robins do-si-do` gets "Lark 1 and Lark 2 are on a diagonal". The larks
  can dance that alone, and the flag doesn't say that the robins are in their way.
- **`circle 4 left` is read as four times round,** though a caller may mean four dancers. With 8 beats
  it's flagged as needing 24.
- **A long call's caption is hard to read in a middle-sized ring.** With 9 couples, README.md's
  `larks allemande left 1 1/2 while robins do-si-do 1 1/2` is 7.5 pixels high, where a short call is 26.
- **Mistyped beats have no limit in the picture,** as a mistyped amount has. `88888 circle left` with
  `--times 1` and `--out` takes 10 s and 840 MB, and saves about 380 MB, before its flags are printed.

### What was tried
- 18,000 random Sicilian cards, with `while` in many of them, in rings of 4 to 9. Each was compared with
  a separate model, for the kinds and lines of its flags, its encounters, and the places and facings in
  the SVG after each call. Each was also run with `--times` 1, 2 and 11, and with every `while` turned
  round. Nothing differed.
- Those pictures and 7,600 random mixers', measured between frames for collisions and jumps, and a few
  rushed mixers with 40 couples. Two frames were looked at in Chromium. The mixers' verdicts were
  checked by reading the code and its claims, and not against a model.
- The 30 given cases, and the cards in README.md.
- Odd text: markup and control characters in titles, Unicode spaces, CR and CRLF, a card cut short or
  given twice, the report piped back in, bad forms of `while`, and the largest amounts. Nothing
  panicked, and the odd titles left the SVG well-formed.
- `--out` through symbolic and hard links, redirects and pipes, and into a missing folder. A report to
  a full disk exits with 3.
- Size: 101 couples take about 3 s with a picture, and 1,000 take 2 s and 1.2 GB without one.
- Under a 32nd of a figure's beats, as in `1 hey 20`: dancers overlap, which the owner has allowed.

## 2027-01-07, a second review, at bfc69ec
This looked where the first didn't. One small bug was found, in the picture's title, and none in any
verdict or record. The `--out` bug above still happens, and is the worse of the two.

### Bug: a long title in capitals is cut off in the picture
    printf 'title: MONDAY MORNING ON THE MOUNTAIN\n64 pass through\n' | tmp/main - --out d.svg

**The right answer** is the whole title, set small enough to fit, as it is for "Monday Morning on the
Mountain". It's the dance's name, and nothing rules out capitals.

**The program** draws it out to x = 1337 in a picture that's 1320 wide. In Chromium, with Liberation
Sans for Arial and a window of 1100 by 800, it reads "MONDAY MORNING ON THE MOUNTAI". The report's
title is whole. Of three other titles in capitals, with 26 to 31 characters, one crossed the edge.

### For the owner to decide
- **`--out` replaces any other card without a word.** `tmp/main a.txt --out b.txt` loses the dance in
  b.txt and exits with 0. It's deliberate, but is worth settling along with the `--out` bug above.
- **A comment on the title's line becomes part of the title,** as in `title: Four Corners  # a draft`.
  That allows "Reel #2", but README.md shows a comment on the next line and doesn't say that they differ.
- **`--out /dev/stdout > d.svg` makes a file that isn't well-formed,** since the report follows the SVG.
  It exits with 0.

### What was tried
- 16,000 random mixers, with 4 to 17 couples, against a separate model that follows the mixer ticket
  and moves each dancer through every time. About 6,000 passed, 3,800 had other flags and 6,100
  stopped. The flags' words, the table, the encounters, the count of times until first partners are back
  and the exit code all matched. So did places, facings and joined hands in 2,000 of their pictures.
- The tickets' promises that older cards keep their reports and pictures. 3,420 random cards gave the
  same bytes as the build before `while`, and the 2,620 Sicilian ones as the build before mixers.
- The picture against the report, for those cards and 580 with `while`: every cell of the chart, the
  flags' words, and in a Sicilian circle that the hands in Lark 1's row touch. Nothing differed.
- Seven animations in Chromium, at every beat, with rushed and stopped ones among them. The caption,
  the highlighted call, the time through and Lark 1 kept in step. No other browser was tried.
- That the default `--times` has everyone meet all who come the other way, with 4 to 41 couples and
  one, two or three progressions in a time through.
- Six dances of familiar kinds, 34 ways to word a call, and options that are out of range, repeated
  or of the wrong kind. Nothing panicked.
- Size: Lucky Seven with 101 couples takes 3.5 s and saves 200 MB, which Chromium opens in 22 s.
