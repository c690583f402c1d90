// These tests run the real main on a simulated machine.
import server/scenarios { CommandResult, read_file, run_command, write_file }
import ./samples
import ./typeset

fn with_tool(scene: fn()) {
  files = [("good", samples.millrace), ("draft", samples.first_draft)]
  scenarios.run(main, autostart: false, files: files.map(x => (x.0, x.1.bytes)), scene)
}

fn refusal(message: Str) -> CommandResult {
  CommandResult { exit_code: 2, stderr: "walkthrough: {message}\n" }
}

fn not_an_svg(name: Str) -> CommandResult {
  refusal("--out would overwrite \"{name}\", which doesn't begin with <svg")
}

test "a sound dance passes, for thirty people unless told otherwise" with scenarios {
  with_tool(() => {
    result = run_command("good")
    expect result.exit_code == 0
    expect result.stdout.starts_with("The Millrace\n15 couples, 64 beats, 8 times through\n")
    expect result.stdout.ends_with(
      "\nThe figures connect, the beats add up, and everyone progresses.\n"
    )
    expect run_command("good -c 4 -t 1").stdout.contains("\n4 couples, 64 beats, 1 time through\n")
  })
}

test "a flagged dance exits with 1" with scenarios {
  with_tool(() => {
    result = run_command("draft")
    expect result.exit_code == 1 and result.stdout.count("\nFLAGGED: ") == 3
    expect run_command("-", input: "63 pass through").exit_code == 1
    expect run_command("-", input: "64 circle left").exit_code == 1
    expect run_command("-", input: "64 pass through").exit_code == 0
  })
}

test "input that can't be read exits with 2" with scenarios {
  with_tool(() => {
    write_file("binary", [u8(0xff)])
    expect run_command("binary") == refusal("the dance isn't UTF-8 text")
    expect run_command("missing") == refusal("\"missing\": no such file or folder")
    expect run_command("-", input: "") == refusal("the dance has no figures")
    expect run_command("-", input: "\n8 star")
      == refusal("line 2: this figure has to say left or right")
    expect run_command("good --couples 3").exit_code == 2
    expect run_command("good --times 0").exit_code == 2
  })
}

test "--out saves the animation, even of a flagged dance" with scenarios {
  with_tool(() => {
    expect run_command("draft -c 4 -o draft.svg").exit_code == 1
    expect read_file("draft.svg") is some(svg) and svg.starts_with("<svg ")
    expect run_command("good -c 4 -o nowhere/good.svg").exit_code == 3
    expect run_command("good -o good") == refusal("--out would overwrite the dance")
    expect read_file("good") == samples.millrace
  })
}

test "--out doesn't overwrite a dance that's read from standard input" with scenarios {
  with_tool(() => {
    result = run_command("- -c 4 -o good", input: samples.millrace)
    expect result == not_an_svg("good")
    expect read_file("good") == samples.millrace
  })
}

// The card's lines are separated by semicolons.
fn expect_report(card: Str, options: Str, exit_code: u8, stdout: Str) {
  with_tool(() => {
    write_file("dance.txt", card.replace("; ", "\n"))
    expect run_command("dance.txt {options}") == CommandResult { exit_code, stdout }
  })
}

test "a swing opens out both couples when only one has swapped" with scenarios {
  card = "beats: 16; 4 ones swap places; 8 partners swing; 4 pass through"
  expect_report(card, "--couples 4 --times 2", 0, """
    Untitled dance
    4 couples, 16 beats, 2 times through

    Couple 1's square after each call, the first time through (→ is counterclockwise)
    Beat  Call              Inside   Outside  L1's left  L1's right
       1  ones swap places  R1↓ R2←  L1↑ L2←  -          -
       5  partners swing    L1→ R2←  R1→ L2←  R1         R1
      13  pass through      R2← L1→  L2← R1→  -          -

    Encounters
    Lark 1 met 3 dancers
      time 1: Robin 1 (swap, swing), Robin 2 (pass through)
      time 2: Robin 1 (swap, swing), Robin 4 (pass through)
    Robin 1 met 3 dancers
      time 1: Lark 1 (swap, swing), Lark 2 (pass through)
      time 2: Lark 1 (swap, swing), Lark 4 (pass through)
    Lark 2 met 3 dancers
      time 1: Robin 2 (swing), Robin 1 (pass through)
      time 2: Robin 2 (swing), Robin 3 (pass through)
    Robin 2 met 3 dancers
      time 1: Lark 2 (swing), Lark 1 (pass through)
      time 2: Lark 2 (swing), Lark 3 (pass through)
    Lark 3 met 3 dancers
      time 1: Robin 3 (swap, swing), Robin 4 (pass through)
      time 2: Robin 3 (swap, swing), Robin 2 (pass through)
    Robin 3 met 3 dancers
      time 1: Lark 3 (swap, swing), Lark 4 (pass through)
      time 2: Lark 3 (swap, swing), Lark 2 (pass through)
    Lark 4 met 3 dancers
      time 1: Robin 4 (swing), Robin 3 (pass through)
      time 2: Robin 4 (swing), Robin 1 (pass through)
    Robin 4 met 3 dancers
      time 1: Lark 4 (swing), Lark 3 (pass through)
      time 2: Lark 4 (swing), Lark 1 (pass through)

    The figures connect, the beats add up, and everyone progresses.

    """)
}

test "a robin who's swapped to the left after a swing is flagged" with scenarios {
  card = "beats: 20; 4 ones swap places; 8 partners swing; 4 twos swap places; 4 pass through"
  expect_report(card, "--couples 4 --times 2", 1, """
    Untitled dance
    4 couples, 20 beats, stopped in time 1

    Couple 1's square after each call, the first time through (→ is counterclockwise)
    Beat  Call              Inside   Outside  L1's left  L1's right
       1  ones swap places  R1↓ R2←  L1↑ L2←  -          -
       5  partners swing    L1→ R2←  R1→ L2←  R1         R1
      13  twos swap places  L1→ L2↓  R1→ R2↑  -          -
      17  pass through      L2← L1→  R2← R1→  -          -

    Encounters
    Lark 1 met 2 dancers
      time 1: Robin 1 (swap, swing), Lark 2 (pass through)
    Robin 1 met 2 dancers
      time 1: Lark 1 (swap, swing), Robin 2 (pass through)
    Lark 2 met 2 dancers
      time 1: Robin 2 (swing, swap), Lark 1 (pass through)
    Robin 2 met 2 dancers
      time 1: Lark 2 (swing, swap), Robin 1 (pass through)
    Lark 3 met 2 dancers
      time 1: Robin 3 (swap, swing), Lark 4 (pass through)
    Robin 3 met 2 dancers
      time 1: Lark 3 (swap, swing), Robin 4 (pass through)
    Lark 4 met 2 dancers
      time 1: Robin 4 (swing, swap), Lark 3 (pass through)
    Robin 4 met 2 dancers
      time 1: Lark 4 (swing, swap), Robin 3 (pass through)

    FLAGGED: Line 5, "pass through", fails to progress: it leaves Robin 2 on the left of their partner.

    """)
}

test "a balance and swing opens out both couples after one has turned 1 1/2" with scenarios {
  card = "beats: 28; 8 twos allemande right 1 1/2; 16 partners balance and swing; 4 pass through"
  expect_report(card, "--couples 5 --times 2", 0, """
    Untitled dance
    5 couples, 28 beats, 2 times through

    Couple 1's square after each call, the first time through (→ is counterclockwise)
    Beat  Call                        Inside   Outside  L1's left  L1's right
       1  twos allemande right 1 1/2  L1→ L2↓  R1→ R2↑  -          -
       9  partners balance            L1↓ L2↓  R1↑ R2↑  R1         R1
      13  partners swing              L1→ R2←  R1→ L2←  R1         R1
      25  pass through                R2← L1→  L2← R1→  -          -

    Encounters
    Lark 1 met 3 dancers
      time 1: Robin 1 (balance, swing), Robin 2 (pass through)
      time 2: Robin 1 (balance, swing), Robin 4 (pass through)
    Robin 1 met 3 dancers
      time 1: Lark 1 (balance, swing), Lark 2 (pass through)
      time 2: Lark 1 (balance, swing), Lark 4 (pass through)
    Lark 2 met 3 dancers
      time 1: Robin 2 (allemande, balance, swing), Robin 1 (pass through)
      time 2: Robin 2 (allemande, balance, swing), Robin 5 (pass through)
    Robin 2 met 3 dancers
      time 1: Lark 2 (allemande, balance, swing), Lark 1 (pass through)
      time 2: Lark 2 (allemande, balance, swing), Lark 5 (pass through)
    Lark 3 met 2 dancers
      time 1: Robin 3 (balance, swing), Robin 4 (pass through)
      time 2: nobody
    Robin 3 met 2 dancers
      time 1: Lark 3 (balance, swing), Lark 4 (pass through)
      time 2: nobody
    Lark 4 met 3 dancers
      time 1: Robin 4 (allemande, balance, swing), Robin 3 (pass through)
      time 2: Robin 4 (allemande, balance, swing), Robin 1 (pass through)
    Robin 4 met 3 dancers
      time 1: Lark 4 (allemande, balance, swing), Lark 3 (pass through)
      time 2: Lark 4 (allemande, balance, swing), Lark 1 (pass through)
    Lark 5 met 2 dancers
      time 1: nobody
      time 2: Robin 5 (balance, swing), Robin 2 (pass through)
    Robin 5 met 2 dancers
      time 1: nobody
      time 2: Lark 5 (balance, swing), Lark 2 (pass through)

    The figures connect, the beats add up, and everyone progresses.

    """)
}

test "a neighbors swing opens out both pairs when only one is reversed" with scenarios {
  card = "beats: 24; 4 ones swap places; 4 larks swap places; 8 neighbors swing; 4 larks swap places; 4 pass through"
  expect_report(card, "--couples 4 --times 1", 0, """
    Untitled dance
    4 couples, 24 beats, 1 time through

    Couple 1's square after each call, the first time through (→ is counterclockwise)
    Beat  Call               Inside   Outside  L1's left  L1's right
       1  ones swap places   R1↓ R2←  L1↑ L2←  -          -
       5  larks swap places  R1↓ R2←  L2→ L1←  -          -
       9  neighbors swing    L2→ R2←  R1→ L1←  R2         R2
      17  larks swap places  L1↘ R2←  R1→ L2↖  -          -
      21  pass through       R2← L1→  L2← R1→  -          -

    Encounters
    Lark 1 met 3 dancers
      time 1: Robin 1 (swap), Lark 2 (swap), Robin 2 (swing, pass through)
    Robin 1 met 2 dancers
      time 1: Lark 1 (swap), Lark 2 (swing, pass through)
    Lark 2 met 2 dancers
      time 1: Lark 1 (swap), Robin 1 (swing, pass through)
    Robin 2 met 1 dancer
      time 1: Lark 1 (swing, pass through)
    Lark 3 met 3 dancers
      time 1: Robin 3 (swap), Lark 4 (swap), Robin 4 (swing, pass through)
    Robin 3 met 2 dancers
      time 1: Lark 3 (swap), Lark 4 (swing, pass through)
    Lark 4 met 2 dancers
      time 1: Lark 3 (swap), Robin 3 (swing, pass through)
    Robin 4 met 1 dancer
      time 1: Lark 3 (swing, pass through)

    The figures connect, the beats add up, and everyone progresses.

    """)
}

test "a swing across the ring opens out both couples when only one is reversed" with scenarios {
  card = "beats: 28; 8 neighbors swing; 8 robins allemande right 1 1/2; 4 ones swap places; 4 partners swing; 4 robins swap places"
  expect_report(card, "--couples 4 --times 1", 0, """
    Untitled dance
    4 couples, 28 beats, 1 time through

    Couple 1's square after each call, the first time through (→ is counterclockwise)
    Beat  Call                          Inside   Outside  L1's left  L1's right
       1  neighbors swing               R2↓ L1↓  L2↑ R1↑  R2         R2
       9  robins allemande right 1 1/2  R1↘ L1↓  L2↑ R2↖  -          -
      17  ones swap places              L1→ R1←  L2↑ R2↖  -          -
      21  partners swing                R1↓ L1↓  L2↑ R2↑  R1         R1
      25  robins swap places            R2↘ L1↓  L2↑ R1↖  -          -

    Encounters
    Lark 1 met 2 dancers
      time 1: Robin 2 (swing), Robin 1 (swap, swing)
    Robin 1 met 3 dancers
      time 1: Lark 2 (swing), Robin 2 (allemande, swap), Lark 1 (swap, swing)
    Lark 2 met 2 dancers
      time 1: Robin 1 (swing), Robin 2 (swing)
    Robin 2 met 3 dancers
      time 1: Lark 1 (swing), Robin 1 (allemande, swap), Lark 2 (swing)
    Lark 3 met 2 dancers
      time 1: Robin 4 (swing), Robin 3 (swap, swing)
    Robin 3 met 3 dancers
      time 1: Lark 4 (swing), Robin 4 (allemande, swap), Lark 3 (swap, swing)
    Lark 4 met 2 dancers
      time 1: Robin 3 (swing), Robin 4 (swing)
    Robin 4 met 3 dancers
      time 1: Lark 3 (swing), Robin 3 (allemande, swap), Lark 4 (swing)

    The figures connect, the beats add up, and everyone progresses.

    """)
}

test "a swing opens out both couples when both have swapped" with scenarios {
  card = "beats: 16; 4 partners swap places; 8 partners swing; 4 pass through"
  expect_report(card, "--couples 5 --times 3", 0, """
    Untitled dance
    5 couples, 16 beats, 3 times through

    Couple 1's square after each call, the first time through (→ is counterclockwise)
    Beat  Call                  Inside   Outside  L1's left  L1's right
       1  partners swap places  R1↓ L2↓  L1↑ R2↑  -          -
       5  partners swing        L1→ R2←  R1→ L2←  R1         R1
      13  pass through          R2← L1→  L2← R1→  -          -

    Encounters
    Lark 1 met 3 dancers
      time 1: Robin 1 (swap, swing), Robin 2 (pass through)
      time 2: Robin 1 (swap, swing), Robin 4 (pass through)
      time 3: nobody
    Robin 1 met 3 dancers
      time 1: Lark 1 (swap, swing), Lark 2 (pass through)
      time 2: Lark 1 (swap, swing), Lark 4 (pass through)
      time 3: nobody
    Lark 2 met 4 dancers
      time 1: Robin 2 (swap, swing), Robin 1 (pass through)
      time 2: Robin 2 (swap, swing), Robin 5 (pass through)
      time 3: Robin 2 (swap, swing), Robin 3 (pass through)
    Robin 2 met 4 dancers
      time 1: Lark 2 (swap, swing), Lark 1 (pass through)
      time 2: Lark 2 (swap, swing), Lark 5 (pass through)
      time 3: Lark 2 (swap, swing), Lark 3 (pass through)
    Lark 3 met 3 dancers
      time 1: Robin 3 (swap, swing), Robin 4 (pass through)
      time 2: nobody
      time 3: Robin 3 (swap, swing), Robin 2 (pass through)
    Robin 3 met 3 dancers
      time 1: Lark 3 (swap, swing), Lark 4 (pass through)
      time 2: nobody
      time 3: Lark 3 (swap, swing), Lark 2 (pass through)
    Lark 4 met 4 dancers
      time 1: Robin 4 (swap, swing), Robin 3 (pass through)
      time 2: Robin 4 (swap, swing), Robin 1 (pass through)
      time 3: Robin 4 (swap, swing), Robin 5 (pass through)
    Robin 4 met 4 dancers
      time 1: Lark 4 (swap, swing), Lark 3 (pass through)
      time 2: Lark 4 (swap, swing), Lark 1 (pass through)
      time 3: Lark 4 (swap, swing), Lark 5 (pass through)
    Lark 5 met 3 dancers
      time 1: nobody
      time 2: Robin 5 (swap, swing), Robin 2 (pass through)
      time 3: Robin 5 (swap, swing), Robin 4 (pass through)
    Robin 5 met 3 dancers
      time 1: nobody
      time 2: Lark 5 (swap, swing), Lark 2 (pass through)
      time 3: Lark 5 (swap, swing), Lark 4 (pass through)

    The figures connect, the beats add up, and everyone progresses.

    """)
}

test "a swing for the ones leaves the twos alone" with scenarios {
  card = "beats: 16; 4 ones swap places; 8 ones swing; 4 pass through"
  expect_report(card, "--couples 4 --times 1", 0, """
    Untitled dance
    4 couples, 16 beats, 1 time through

    Couple 1's square after each call, the first time through (→ is counterclockwise)
    Beat  Call              Inside   Outside  L1's left  L1's right
       1  ones swap places  R1↓ R2←  L1↑ L2←  -          -
       5  ones swing        L1→ R2←  R1→ L2←  R1         R1
      13  pass through      R2← L1→  L2← R1→  -          -

    Encounters
    Lark 1 met 2 dancers
      time 1: Robin 1 (swap, swing), Robin 2 (pass through)
    Robin 1 met 2 dancers
      time 1: Lark 1 (swap, swing), Lark 2 (pass through)
    Lark 2 met 1 dancer
      time 1: Robin 1 (pass through)
    Robin 2 met 1 dancer
      time 1: Lark 1 (pass through)
    Lark 3 met 2 dancers
      time 1: Robin 3 (swap, swing), Robin 4 (pass through)
    Robin 3 met 2 dancers
      time 1: Lark 3 (swap, swing), Lark 4 (pass through)
    Lark 4 met 1 dancer
      time 1: Robin 3 (pass through)
    Robin 4 met 1 dancer
      time 1: Lark 3 (pass through)

    The figures connect, the beats add up, and everyone progresses.

    """)
}

test "once through is flagged if the last figure doesn't connect to the first" with scenarios {
  card = "beats: 8; 8 neighbors allemande right 1 1/2"
  expect_report(card, "--couples 4 --times 1", 1, """
    Untitled dance
    4 couples, 8 beats, 1 time through

    Couple 1's square after each call, the first time through (→ is counterclockwise)
    Beat  Call                             Inside   Outside  L1's left  L1's right
       1  neighbors allemande right 1 1/2  R2→ L1←  L2→ R1←  -          R2

    Encounters
    Lark 1 met 1 dancer
      time 1: Robin 2 (allemande)
    Robin 1 met 1 dancer
      time 1: Lark 2 (allemande)
    Lark 2 met 1 dancer
      time 1: Robin 1 (allemande)
    Robin 2 met 1 dancer
      time 1: Lark 1 (allemande)
    Lark 3 met 1 dancer
      time 1: Robin 4 (allemande)
    Robin 3 met 1 dancer
      time 1: Lark 4 (allemande)
    Lark 4 met 1 dancer
      time 1: Robin 3 (allemande)
    Robin 4 met 1 dancer
      time 1: Lark 3 (allemande)

    FLAGGED: Line 2, "neighbors allemande right 1 1/2", doesn't connect: Robin 4's right hand is still turning Lark 3 when Lark 1 needs it.

    """)
}

test "once through is flagged for that join when a couple waits out, too" with scenarios {
  card = "beats: 64; 8 star right; 8 star left; 16 partners balance and swing; 8 circle left; 8 circle right; 8 neighbors do-si-do; 8 neighbors allemande right 1 1/2"
  expect_report(card, "--couples 5 --times 1", 1, """
    Untitled dance
    5 couples, 64 beats, 1 time through

    Couple 1's square after each call, the first time through (→ is counterclockwise)
    Beat  Call                             Inside   Outside  L1's left  L1's right
       1  star right                       L1↘ R2↙  R1↗ L2↖  -          L2
       9  star left                        L1↘ R2↙  R1↗ L2↖  L2         -
      17  partners balance                 L1↓ R2↓  R1↑ L2↑  R1         R1
      21  partners swing                   L1→ R2←  R1→ L2←  R1         R1
      33  circle left                      L1↘ R2↙  R1↗ L2↖  R2         R1
      41  circle right                     L1↘ R2↙  R1↗ L2↖  R2         R1
      49  neighbors do-si-do               L1→ R2←  R1→ L2←  -          -
      57  neighbors allemande right 1 1/2  R2→ L1←  L2→ R1←  -          R2

    Encounters
    Lark 1 met 3 dancers
      time 1: Lark 2 (star), Robin 1 (balance, swing, circle), Robin 2 (circle, do-si-do, allemande)
    Robin 1 met 3 dancers
      time 1: Robin 2 (star), Lark 1 (balance, swing, circle), Lark 2 (circle, do-si-do, allemande)
    Lark 2 met 3 dancers
      time 1: Lark 1 (star), Robin 2 (balance, swing, circle), Robin 1 (circle, do-si-do, allemande)
    Robin 2 met 3 dancers
      time 1: Robin 1 (star), Lark 2 (balance, swing, circle), Lark 1 (circle, do-si-do, allemande)
    Lark 3 met 3 dancers
      time 1: Lark 4 (star), Robin 3 (balance, swing, circle), Robin 4 (circle, do-si-do, allemande)
    Robin 3 met 3 dancers
      time 1: Robin 4 (star), Lark 3 (balance, swing, circle), Lark 4 (circle, do-si-do, allemande)
    Lark 4 met 3 dancers
      time 1: Lark 3 (star), Robin 4 (balance, swing, circle), Robin 3 (circle, do-si-do, allemande)
    Robin 4 met 3 dancers
      time 1: Robin 3 (star), Lark 4 (balance, swing, circle), Lark 3 (circle, do-si-do, allemande)
    Lark 5 met 0 dancers
      time 1: nobody
    Robin 5 met 0 dancers
      time 1: nobody

    FLAGGED: Line 2, "star right", doesn't connect: Robin 4's right hand is still turning Lark 3 when Robin 1 needs it.

    """)
}

test "once through passes if the first figure takes the other hand" with scenarios {
  card = "beats: 16; 8 neighbors allemande left; 8 neighbors allemande right 1 1/2"
  expect_report(card, "--couples 4 --times 1", 0, """
    Untitled dance
    4 couples, 16 beats, 1 time through

    Couple 1's square after each call, the first time through (→ is counterclockwise)
    Beat  Call                             Inside   Outside  L1's left  L1's right
       1  neighbors allemande left         L1→ R2←  R1→ L2←  R2         -
       9  neighbors allemande right 1 1/2  R2→ L1←  L2→ R1←  -          R2

    Encounters
    Lark 1 met 1 dancer
      time 1: Robin 2 (allemande)
    Robin 1 met 1 dancer
      time 1: Lark 2 (allemande)
    Lark 2 met 1 dancer
      time 1: Robin 1 (allemande)
    Robin 2 met 1 dancer
      time 1: Lark 1 (allemande)
    Lark 3 met 1 dancer
      time 1: Robin 4 (allemande)
    Robin 3 met 1 dancer
      time 1: Lark 4 (allemande)
    Lark 4 met 1 dancer
      time 1: Robin 3 (allemande)
    Robin 4 met 1 dancer
      time 1: Lark 3 (allemande)

    The figures connect, the beats add up, and everyone progresses.

    """)
}

test "a walk that has stopped isn't flagged for the join" with scenarios {
  card = "beats: 24; 8 neighbors allemande right; 8 star left; 8 partners allemande right"
  expect_report(card, "--couples 4 --times 1", 1, """
    Untitled dance
    4 couples, 24 beats, stopped in time 1

    Couple 1's square after each call, the first time through (→ is counterclockwise)
    Beat  Call                       Inside   Outside  L1's left  L1's right
       1  neighbors allemande right  L1→ R2←  R1→ L2←  -          R2
       9  star left                  L1↘ R2↙  R1↗ L2↖  L2         -
      17  partners allemande right   L1↓ R2↓  R1↑ L2↑  -          R1

    Encounters
    Lark 1 met 3 dancers
      time 1: Robin 2 (allemande), Lark 2 (star), Robin 1 (allemande)
    Robin 1 met 3 dancers
      time 1: Lark 2 (allemande), Robin 2 (star), Lark 1 (allemande)
    Lark 2 met 3 dancers
      time 1: Robin 1 (allemande), Lark 1 (star), Robin 2 (allemande)
    Robin 2 met 3 dancers
      time 1: Lark 1 (allemande), Robin 1 (star), Lark 2 (allemande)
    Lark 3 met 3 dancers
      time 1: Robin 4 (allemande), Lark 4 (star), Robin 3 (allemande)
    Robin 3 met 3 dancers
      time 1: Lark 4 (allemande), Robin 4 (star), Lark 3 (allemande)
    Lark 4 met 3 dancers
      time 1: Robin 3 (allemande), Lark 3 (star), Robin 4 (allemande)
    Robin 4 met 3 dancers
      time 1: Lark 3 (allemande), Robin 3 (star), Lark 4 (allemande)

    FLAGGED: Line 4, "partners allemande right", fails to progress: Lark 1 still has Robin 2 as a neighbor.

    """)
}

test "a call is flagged for a turned back, a busy hand and too few beats at once" with scenarios {
  card = "beats: 14; 4 pass through; 8 robins allemande right; 2 neighbors allemande right"
  expect_report(card, "--couples 4 --times 2", 1, """
    Untitled dance
    4 couples, 14 beats, 2 times through

    Couple 1's square after each call, the first time through (→ is counterclockwise)
    Beat  Call                       Inside   Outside  L1's left  L1's right
       1  pass through               R2← L1→  L2← R1→  -          -
       5  robins allemande right     R2↘ L1→  L2← R1↖  -          -
      13  neighbors allemande right  R2→ L1←  L2→ R1←  -          R2

    Encounters
    Lark 1 met 2 dancers
      time 1: Robin 2 (pass through, allemande)
      time 2: Robin 4 (pass through, allemande)
    Robin 1 met 4 dancers
      time 1: Lark 2 (pass through, allemande), Robin 2 (allemande)
      time 2: Lark 4 (pass through, allemande), Robin 4 (allemande)
    Lark 2 met 2 dancers
      time 1: Robin 1 (pass through, allemande)
      time 2: Robin 3 (pass through, allemande)
    Robin 2 met 4 dancers
      time 1: Lark 1 (pass through, allemande), Robin 1 (allemande)
      time 2: Lark 3 (pass through, allemande), Robin 3 (allemande)
    Lark 3 met 2 dancers
      time 1: Robin 4 (pass through, allemande)
      time 2: Robin 2 (pass through, allemande)
    Robin 3 met 4 dancers
      time 1: Lark 4 (pass through, allemande), Robin 4 (allemande)
      time 2: Lark 2 (pass through, allemande), Robin 2 (allemande)
    Lark 4 met 2 dancers
      time 1: Robin 3 (pass through, allemande)
      time 2: Robin 1 (pass through, allemande)
    Robin 4 met 4 dancers
      time 1: Lark 3 (pass through, allemande), Robin 3 (allemande)
      time 2: Lark 1 (pass through, allemande), Robin 1 (allemande)

    FLAGGED: Line 4, "neighbors allemande right", doesn't connect: Lark 1 is facing away from it.
    FLAGGED: Line 4, "neighbors allemande right", doesn't connect: Robin 2's right hand is still turning Robin 1 when Lark 1 needs it.
    FLAGGED: Line 4, "neighbors allemande right", is rushed: it needs at least 4 beats.

    """)
}

test "too few beats don't hide a busy hand that's only found the next time through" with scenarios {
  card = "beats: 4; 4 neighbors allemande right 1 1/2"
  expect_report(card, "--couples 5 --times 1", 1, """
    Untitled dance
    5 couples, 4 beats, 1 time through

    Couple 1's square after each call, the first time through (→ is counterclockwise)
    Beat  Call                             Inside   Outside  L1's left  L1's right
       1  neighbors allemande right 1 1/2  R2→ L1←  L2→ R1←  -          R2

    Encounters
    Lark 1 met 1 dancer
      time 1: Robin 2 (allemande)
    Robin 1 met 1 dancer
      time 1: Lark 2 (allemande)
    Lark 2 met 1 dancer
      time 1: Robin 1 (allemande)
    Robin 2 met 1 dancer
      time 1: Lark 1 (allemande)
    Lark 3 met 1 dancer
      time 1: Robin 4 (allemande)
    Robin 3 met 1 dancer
      time 1: Lark 4 (allemande)
    Lark 4 met 1 dancer
      time 1: Robin 3 (allemande)
    Robin 4 met 1 dancer
      time 1: Lark 3 (allemande)
    Lark 5 met 0 dancers
      time 1: nobody
    Robin 5 met 0 dancers
      time 1: nobody

    FLAGGED: Line 2, "neighbors allemande right 1 1/2", doesn't connect: Robin 4's right hand is still turning Lark 3 when Lark 1 needs it.
    FLAGGED: Line 2, "neighbors allemande right 1 1/2", is rushed: it needs at least 6 beats.

    """)
}

test "a rushed balance and swing is told what the balance leaves, and a swing alone isn't"
    with scenarios {
  card =
    "beats: 17; 6 partners balance and swing; 4 partners balance; 3 partners swing; 4 pass through"
  expect_report(card, "--couples 4 --times 2", 1, """
    Untitled dance
    4 couples, 17 beats, 2 times through

    Couple 1's square after each call, the first time through (→ is counterclockwise)
    Beat  Call              Inside   Outside  L1's left  L1's right
       1  partners balance  L1↓ R2↓  R1↑ L2↑  R1         R1
       5  partners swing    L1→ R2←  R1→ L2←  R1         R1
       7  partners balance  L1↓ R2↓  R1↑ L2↑  R1         R1
      11  partners swing    L1→ R2←  R1→ L2←  R1         R1
      14  pass through      R2← L1→  L2← R1→  -          -

    Encounters
    Lark 1 met 3 dancers
      time 1: Robin 1 (balance, swing), Robin 2 (pass through)
      time 2: Robin 1 (balance, swing), Robin 4 (pass through)
    Robin 1 met 3 dancers
      time 1: Lark 1 (balance, swing), Lark 2 (pass through)
      time 2: Lark 1 (balance, swing), Lark 4 (pass through)
    Lark 2 met 3 dancers
      time 1: Robin 2 (balance, swing), Robin 1 (pass through)
      time 2: Robin 2 (balance, swing), Robin 3 (pass through)
    Robin 2 met 3 dancers
      time 1: Lark 2 (balance, swing), Lark 1 (pass through)
      time 2: Lark 2 (balance, swing), Lark 3 (pass through)
    Lark 3 met 3 dancers
      time 1: Robin 3 (balance, swing), Robin 4 (pass through)
      time 2: Robin 3 (balance, swing), Robin 2 (pass through)
    Robin 3 met 3 dancers
      time 1: Lark 3 (balance, swing), Lark 4 (pass through)
      time 2: Lark 3 (balance, swing), Lark 2 (pass through)
    Lark 4 met 3 dancers
      time 1: Robin 4 (balance, swing), Robin 3 (pass through)
      time 2: Robin 4 (balance, swing), Robin 1 (pass through)
    Robin 4 met 3 dancers
      time 1: Lark 4 (balance, swing), Lark 3 (pass through)
      time 2: Lark 4 (balance, swing), Lark 1 (pass through)

    FLAGGED: Line 2, "partners swing", is rushed: it needs at least 4 beats, and the balance leaves it 2.
    FLAGGED: Line 4, "partners swing", is rushed: it needs at least 4 beats.

    """)
}

test "a mixer is danced until first partners are back together" with scenarios {
  card = "title: Circassian Circle; formation: mixer; beats: 64; 8 forward and back; 8 forward and back; 8 robins forward and back; 8 larks forward and back; 16 neighbors swing; 16 neighbors promenade"
  expect_report(card, "--couples 4", 0, """
    Circassian Circle
    4 couples, 64 beats, 4 times through

    Lark 1's part of the circle after each call, the first time through (→ is counterclockwise, ↑ is the center)
    Beat  Call                     Circle       L1's left  L1's right
       1  forward and back         R4↑ L1↑ R1↑  R4         R1
       9  forward and back         R4↑ L1↑ R1↑  R4         R1
      17  robins forward and back  R4↑ L1↑ R1↑  -          -
      25  larks forward and back   R4↑ L1↑ R1↑  -          -
      33  neighbors swing          R3↑ L1↑ R4↑  R4         R4
      49  neighbors promenade      R3↑ L1↑ R4↑  -          R4

    Encounters
    Lark 1 met 4 dancers
      time 1: Robin 4 (forward and back, swing, promenade), Robin 1 (forward and back)
      time 2: Robin 3 (forward and back, swing, promenade), Robin 4 (forward and back)
      time 3: Robin 2 (forward and back, swing, promenade), Robin 3 (forward and back)
      time 4: Robin 1 (forward and back, swing, promenade), Robin 2 (forward and back)
    Robin 1 met 4 dancers
      time 1: Lark 1 (forward and back), Lark 2 (forward and back, swing, promenade)
      time 2: Lark 2 (forward and back), Lark 3 (forward and back, swing, promenade)
      time 3: Lark 3 (forward and back), Lark 4 (forward and back, swing, promenade)
      time 4: Lark 4 (forward and back), Lark 1 (forward and back, swing, promenade)
    Lark 2 met 4 dancers
      time 1: Robin 1 (forward and back, swing, promenade), Robin 2 (forward and back)
      time 2: Robin 4 (forward and back, swing, promenade), Robin 1 (forward and back)
      time 3: Robin 3 (forward and back, swing, promenade), Robin 4 (forward and back)
      time 4: Robin 2 (forward and back, swing, promenade), Robin 3 (forward and back)
    Robin 2 met 4 dancers
      time 1: Lark 2 (forward and back), Lark 3 (forward and back, swing, promenade)
      time 2: Lark 3 (forward and back), Lark 4 (forward and back, swing, promenade)
      time 3: Lark 4 (forward and back), Lark 1 (forward and back, swing, promenade)
      time 4: Lark 1 (forward and back), Lark 2 (forward and back, swing, promenade)
    Lark 3 met 4 dancers
      time 1: Robin 2 (forward and back, swing, promenade), Robin 3 (forward and back)
      time 2: Robin 1 (forward and back, swing, promenade), Robin 2 (forward and back)
      time 3: Robin 4 (forward and back, swing, promenade), Robin 1 (forward and back)
      time 4: Robin 3 (forward and back, swing, promenade), Robin 4 (forward and back)
    Robin 3 met 4 dancers
      time 1: Lark 3 (forward and back), Lark 4 (forward and back, swing, promenade)
      time 2: Lark 4 (forward and back), Lark 1 (forward and back, swing, promenade)
      time 3: Lark 1 (forward and back), Lark 2 (forward and back, swing, promenade)
      time 4: Lark 2 (forward and back), Lark 3 (forward and back, swing, promenade)
    Lark 4 met 4 dancers
      time 1: Robin 3 (forward and back, swing, promenade), Robin 4 (forward and back)
      time 2: Robin 2 (forward and back, swing, promenade), Robin 3 (forward and back)
      time 3: Robin 1 (forward and back, swing, promenade), Robin 2 (forward and back)
      time 4: Robin 4 (forward and back, swing, promenade), Robin 1 (forward and back)
    Robin 4 met 4 dancers
      time 1: Lark 4 (forward and back), Lark 1 (forward and back, swing, promenade)
      time 2: Lark 1 (forward and back), Lark 2 (forward and back, swing, promenade)
      time 3: Lark 2 (forward and back), Lark 3 (forward and back, swing, promenade)
      time 4: Lark 3 (forward and back), Lark 4 (forward and back, swing, promenade)

    First partners are back together after 4 times through.
    The figures connect, the beats add up, and everyone progresses.

    """)
}

test "a mixer says when first partners are back together, however few times are shown"
    with scenarios {
  card = samples.lucky_seven
  expect_report(card, "--couples 8 --times 1", 0, """
    Lucky Seven
    8 couples, 64 beats, 1 time through

    Lark 1's part of the circle after each call, the first time through (→ is counterclockwise, ↑ is the center)
    Beat  Call                                    Circle       L1's left  L1's right
       1  circle left                             R8↑ L1↑ R1↑  R8         R1
       9  circle right                            R8↑ L1↑ R1↑  R8         R1
      17  forward and back                        R8↑ L1↑ R1↑  R8         R1
      25  partners do-si-do                       R8↑ L1↑ R1↑  -          -
      33  grand right and left 6 to new partners  R6← L1→ R7←  R6         -
      49  partners balance                        R6← L1→ R7←  R7         R7
      53  partners swing                          R6↑ L1↑ R7↑  R7         R7

    Encounters
    Lark 1 met 8 dancers
      time 1: Robin 8 (circle, forward and back), Robin 1 (circle, forward and back, do-si-do, grand right and left), Robin 2 (grand right and left), Robin 3 (grand right and left), Robin 4 (grand right and left), Robin 5 (grand right and left), Robin 6 (grand right and left), Robin 7 (balance, swing)
    Robin 1 met 8 dancers
      time 1: Lark 1 (circle, forward and back, do-si-do, grand right and left), Lark 2 (circle, forward and back), Lark 8 (grand right and left), Lark 7 (grand right and left), Lark 6 (grand right and left), Lark 5 (grand right and left), Lark 4 (grand right and left), Lark 3 (balance, swing)
    Lark 2 met 8 dancers
      time 1: Robin 1 (circle, forward and back), Robin 2 (circle, forward and back, do-si-do, grand right and left), Robin 3 (grand right and left), Robin 4 (grand right and left), Robin 5 (grand right and left), Robin 6 (grand right and left), Robin 7 (grand right and left), Robin 8 (balance, swing)
    Robin 2 met 8 dancers
      time 1: Lark 2 (circle, forward and back, do-si-do, grand right and left), Lark 3 (circle, forward and back), Lark 1 (grand right and left), Lark 8 (grand right and left), Lark 7 (grand right and left), Lark 6 (grand right and left), Lark 5 (grand right and left), Lark 4 (balance, swing)
    Lark 3 met 8 dancers
      time 1: Robin 2 (circle, forward and back), Robin 3 (circle, forward and back, do-si-do, grand right and left), Robin 4 (grand right and left), Robin 5 (grand right and left), Robin 6 (grand right and left), Robin 7 (grand right and left), Robin 8 (grand right and left), Robin 1 (balance, swing)
    Robin 3 met 8 dancers
      time 1: Lark 3 (circle, forward and back, do-si-do, grand right and left), Lark 4 (circle, forward and back), Lark 2 (grand right and left), Lark 1 (grand right and left), Lark 8 (grand right and left), Lark 7 (grand right and left), Lark 6 (grand right and left), Lark 5 (balance, swing)
    Lark 4 met 8 dancers
      time 1: Robin 3 (circle, forward and back), Robin 4 (circle, forward and back, do-si-do, grand right and left), Robin 5 (grand right and left), Robin 6 (grand right and left), Robin 7 (grand right and left), Robin 8 (grand right and left), Robin 1 (grand right and left), Robin 2 (balance, swing)
    Robin 4 met 8 dancers
      time 1: Lark 4 (circle, forward and back, do-si-do, grand right and left), Lark 5 (circle, forward and back), Lark 3 (grand right and left), Lark 2 (grand right and left), Lark 1 (grand right and left), Lark 8 (grand right and left), Lark 7 (grand right and left), Lark 6 (balance, swing)
    Lark 5 met 8 dancers
      time 1: Robin 4 (circle, forward and back), Robin 5 (circle, forward and back, do-si-do, grand right and left), Robin 6 (grand right and left), Robin 7 (grand right and left), Robin 8 (grand right and left), Robin 1 (grand right and left), Robin 2 (grand right and left), Robin 3 (balance, swing)
    Robin 5 met 8 dancers
      time 1: Lark 5 (circle, forward and back, do-si-do, grand right and left), Lark 6 (circle, forward and back), Lark 4 (grand right and left), Lark 3 (grand right and left), Lark 2 (grand right and left), Lark 1 (grand right and left), Lark 8 (grand right and left), Lark 7 (balance, swing)
    Lark 6 met 8 dancers
      time 1: Robin 5 (circle, forward and back), Robin 6 (circle, forward and back, do-si-do, grand right and left), Robin 7 (grand right and left), Robin 8 (grand right and left), Robin 1 (grand right and left), Robin 2 (grand right and left), Robin 3 (grand right and left), Robin 4 (balance, swing)
    Robin 6 met 8 dancers
      time 1: Lark 6 (circle, forward and back, do-si-do, grand right and left), Lark 7 (circle, forward and back), Lark 5 (grand right and left), Lark 4 (grand right and left), Lark 3 (grand right and left), Lark 2 (grand right and left), Lark 1 (grand right and left), Lark 8 (balance, swing)
    Lark 7 met 8 dancers
      time 1: Robin 6 (circle, forward and back), Robin 7 (circle, forward and back, do-si-do, grand right and left), Robin 8 (grand right and left), Robin 1 (grand right and left), Robin 2 (grand right and left), Robin 3 (grand right and left), Robin 4 (grand right and left), Robin 5 (balance, swing)
    Robin 7 met 8 dancers
      time 1: Lark 7 (circle, forward and back, do-si-do, grand right and left), Lark 8 (circle, forward and back), Lark 6 (grand right and left), Lark 5 (grand right and left), Lark 4 (grand right and left), Lark 3 (grand right and left), Lark 2 (grand right and left), Lark 1 (balance, swing)
    Lark 8 met 8 dancers
      time 1: Robin 7 (circle, forward and back), Robin 8 (circle, forward and back, do-si-do, grand right and left), Robin 1 (grand right and left), Robin 2 (grand right and left), Robin 3 (grand right and left), Robin 4 (grand right and left), Robin 5 (grand right and left), Robin 6 (balance, swing)
    Robin 8 met 8 dancers
      time 1: Lark 8 (circle, forward and back, do-si-do, grand right and left), Lark 1 (circle, forward and back), Lark 7 (grand right and left), Lark 6 (grand right and left), Lark 5 (grand right and left), Lark 4 (grand right and left), Lark 3 (grand right and left), Lark 2 (balance, swing)

    First partners are back together after 4 times through.
    The figures connect, the beats add up, and everyone progresses.

    """)
}

test "a mixer stops if new partners are the old ones" with scenarios {
  card = "title: Lucky Seven; formation: mixer; beats: 64; 8 circle left; 8 circle right; 8 forward and back; 8 partners do-si-do; 16 grand right and left 6 to new partners; 16 partners balance and swing"
  expect_report(card, "--couples 6", 1, """
    Lucky Seven
    6 couples, 64 beats, stopped in time 1

    Lark 1's part of the circle after each call, the first time through (→ is counterclockwise, ↑ is the center)
    Beat  Call                                    Circle       L1's left  L1's right
       1  circle left                             R6↑ L1↑ R1↑  R6         R1
       9  circle right                            R6↑ L1↑ R1↑  R6         R1
      17  forward and back                        R6↑ L1↑ R1↑  R6         R1
      25  partners do-si-do                       R6↑ L1↑ R1↑  -          -
      33  grand right and left 6 to new partners  R6← L1→ R1←  R6         -

    Encounters
    Lark 1 met 6 dancers
      time 1: Robin 6 (circle, forward and back, grand right and left), Robin 1 (circle, forward and back, do-si-do, grand right and left), Robin 2 (grand right and left), Robin 3 (grand right and left), Robin 4 (grand right and left), Robin 5 (grand right and left)
    Robin 1 met 6 dancers
      time 1: Lark 1 (circle, forward and back, do-si-do, grand right and left), Lark 2 (circle, forward and back, grand right and left), Lark 6 (grand right and left), Lark 5 (grand right and left), Lark 4 (grand right and left), Lark 3 (grand right and left)
    Lark 2 met 6 dancers
      time 1: Robin 1 (circle, forward and back, grand right and left), Robin 2 (circle, forward and back, do-si-do, grand right and left), Robin 3 (grand right and left), Robin 4 (grand right and left), Robin 5 (grand right and left), Robin 6 (grand right and left)
    Robin 2 met 6 dancers
      time 1: Lark 2 (circle, forward and back, do-si-do, grand right and left), Lark 3 (circle, forward and back, grand right and left), Lark 1 (grand right and left), Lark 6 (grand right and left), Lark 5 (grand right and left), Lark 4 (grand right and left)
    Lark 3 met 6 dancers
      time 1: Robin 2 (circle, forward and back, grand right and left), Robin 3 (circle, forward and back, do-si-do, grand right and left), Robin 4 (grand right and left), Robin 5 (grand right and left), Robin 6 (grand right and left), Robin 1 (grand right and left)
    Robin 3 met 6 dancers
      time 1: Lark 3 (circle, forward and back, do-si-do, grand right and left), Lark 4 (circle, forward and back, grand right and left), Lark 2 (grand right and left), Lark 1 (grand right and left), Lark 6 (grand right and left), Lark 5 (grand right and left)
    Lark 4 met 6 dancers
      time 1: Robin 3 (circle, forward and back, grand right and left), Robin 4 (circle, forward and back, do-si-do, grand right and left), Robin 5 (grand right and left), Robin 6 (grand right and left), Robin 1 (grand right and left), Robin 2 (grand right and left)
    Robin 4 met 6 dancers
      time 1: Lark 4 (circle, forward and back, do-si-do, grand right and left), Lark 5 (circle, forward and back, grand right and left), Lark 3 (grand right and left), Lark 2 (grand right and left), Lark 1 (grand right and left), Lark 6 (grand right and left)
    Lark 5 met 6 dancers
      time 1: Robin 4 (circle, forward and back, grand right and left), Robin 5 (circle, forward and back, do-si-do, grand right and left), Robin 6 (grand right and left), Robin 1 (grand right and left), Robin 2 (grand right and left), Robin 3 (grand right and left)
    Robin 5 met 6 dancers
      time 1: Lark 5 (circle, forward and back, do-si-do, grand right and left), Lark 6 (circle, forward and back, grand right and left), Lark 4 (grand right and left), Lark 3 (grand right and left), Lark 2 (grand right and left), Lark 1 (grand right and left)
    Lark 6 met 6 dancers
      time 1: Robin 5 (circle, forward and back, grand right and left), Robin 6 (circle, forward and back, do-si-do, grand right and left), Robin 1 (grand right and left), Robin 2 (grand right and left), Robin 3 (grand right and left), Robin 4 (grand right and left)
    Robin 6 met 6 dancers
      time 1: Lark 6 (circle, forward and back, do-si-do, grand right and left), Lark 1 (circle, forward and back, grand right and left), Lark 5 (grand right and left), Lark 4 (grand right and left), Lark 3 (grand right and left), Lark 2 (grand right and left)

    FLAGGED: Line 8, "grand right and left 6 to new partners", fails to progress: Lark 1 still has Robin 1 as a partner.

    """)
}

test "a mixer is flagged for every trouble, and still says when first partners are back"
    with scenarios {
  card = "formation: mixer; beats: 40; 8 neighbors allemande right; 5 grand right and left 3 to new neighbors; 8 neighbors allemande right; 8 neighbors do-si-do 1 1/2; 4 larks forward and back; 8 neighbors swing"
  expect_report(card, "--couples 5 --times 1", 1, """
    Untitled dance
    5 couples, 40 beats, 1 time through

    Lark 1's part of the circle after each call, the first time through (→ is counterclockwise, ↑ is the center)
    Beat  Call                                     Circle       L1's left  L1's right
       1  neighbors allemande right                R5↑ L1↑ R1↑  -          R5
       9  grand right and left 3 to new neighbors  R3← L1→ R4←  -          R3
      14  neighbors allemande right                R3↑ L1↑ R4↑  -          R4
      22  neighbors do-si-do 1 1/2                 R4← L1→ R5←  -          -
      30  larks forward and back                   R4← L1↑ R5←  -          -
      34  neighbors swing                          R3↑ L1↑ R4↑  R4         R4

    Encounters
    Lark 1 met 5 dancers
      time 1: Robin 5 (allemande), Robin 1 (grand right and left), Robin 2 (grand right and left), Robin 3 (grand right and left), Robin 4 (allemande, do-si-do, swing)
    Robin 1 met 5 dancers
      time 1: Lark 2 (allemande), Lark 1 (grand right and left), Lark 5 (grand right and left), Lark 4 (grand right and left), Lark 3 (allemande, do-si-do, swing)
    Lark 2 met 5 dancers
      time 1: Robin 1 (allemande), Robin 2 (grand right and left), Robin 3 (grand right and left), Robin 4 (grand right and left), Robin 5 (allemande, do-si-do, swing)
    Robin 2 met 5 dancers
      time 1: Lark 3 (allemande), Lark 2 (grand right and left), Lark 1 (grand right and left), Lark 5 (grand right and left), Lark 4 (allemande, do-si-do, swing)
    Lark 3 met 5 dancers
      time 1: Robin 2 (allemande), Robin 3 (grand right and left), Robin 4 (grand right and left), Robin 5 (grand right and left), Robin 1 (allemande, do-si-do, swing)
    Robin 3 met 5 dancers
      time 1: Lark 4 (allemande), Lark 3 (grand right and left), Lark 2 (grand right and left), Lark 1 (grand right and left), Lark 5 (allemande, do-si-do, swing)
    Lark 4 met 5 dancers
      time 1: Robin 3 (allemande), Robin 4 (grand right and left), Robin 5 (grand right and left), Robin 1 (grand right and left), Robin 2 (allemande, do-si-do, swing)
    Robin 4 met 5 dancers
      time 1: Lark 5 (allemande), Lark 4 (grand right and left), Lark 3 (grand right and left), Lark 2 (grand right and left), Lark 1 (allemande, do-si-do, swing)
    Lark 5 met 5 dancers
      time 1: Robin 4 (allemande), Robin 5 (grand right and left), Robin 1 (grand right and left), Robin 2 (grand right and left), Robin 3 (allemande, do-si-do, swing)
    Robin 5 met 5 dancers
      time 1: Lark 1 (allemande), Lark 5 (grand right and left), Lark 4 (grand right and left), Lark 3 (grand right and left), Lark 2 (allemande, do-si-do, swing)

    First partners are back together after 5 times through.
    FLAGGED: Line 4, "grand right and left 3 to new neighbors", doesn't connect: Lark 1's right hand is still turning Robin 5 when Robin 1 needs it.
    FLAGGED: Line 4, "grand right and left 3 to new neighbors", is rushed: it needs at least 6 beats.
    FLAGGED: Line 5, "neighbors allemande right", doesn't connect: Lark 1's right hand is still turning Robin 3 when Robin 4 needs it.
    FLAGGED: Line 8, "neighbors swing", doesn't connect: Robin 1 is facing away from it.
    FLAGGED: The calls take 41 beats and the tune has 40, which is 1 too many.

    """)
}

test "a mixer stops at a pair that isn't next to each other" with scenarios {
  card = "formation: mixer; beats: 16; 8 neighbors swing; 8 partners promenade"
  expect_report(card, "--couples 4", 1, """
    Untitled dance
    4 couples, 16 beats, stopped in time 1

    Lark 1's part of the circle after each call, the first time through (→ is counterclockwise, ↑ is the center)
    Beat  Call             Circle       L1's left  L1's right
       1  neighbors swing  R3↑ L1↑ R4↑  R4         R4

    Encounters
    Lark 1 met 1 dancer
      time 1: Robin 4 (swing)
    Robin 1 met 1 dancer
      time 1: Lark 2 (swing)
    Lark 2 met 1 dancer
      time 1: Robin 1 (swing)
    Robin 2 met 1 dancer
      time 1: Lark 3 (swing)
    Lark 3 met 1 dancer
      time 1: Robin 2 (swing)
    Robin 3 met 1 dancer
      time 1: Lark 4 (swing)
    Lark 4 met 1 dancer
      time 1: Robin 3 (swing)
    Robin 4 met 1 dancer
      time 1: Lark 1 (swing)

    FLAGGED: Line 4, "partners promenade", can't be danced: Lark 1 and Robin 1 aren't next to each other.

    """)
}

test "a mixer stops if a new neighbor is a partner" with scenarios {
  card = "formation: mixer; beats: 24; 8 partners allemande right 1 1/2 to new neighbors; 8 neighbors allemande left to new neighbors; 8 neighbors swing"
  expect_report(card, "--couples 4", 1, """
    Untitled dance
    4 couples, 24 beats, stopped in time 1

    Lark 1's part of the circle after each call, the first time through (→ is counterclockwise, ↑ is the center)
    Beat  Call                                             Circle       L1's left  L1's right
       1  partners allemande right 1 1/2 to new neighbors  R1↑ L1↑ R2↑  -          R1
       9  neighbors allemande left to new neighbors        R1↑ L1↑ R2↑  R2         -

    Encounters
    Lark 1 met 2 dancers
      time 1: Robin 1 (allemande), Robin 2 (allemande)
    Robin 1 met 2 dancers
      time 1: Lark 1 (allemande), Lark 4 (allemande)
    Lark 2 met 2 dancers
      time 1: Robin 2 (allemande), Robin 3 (allemande)
    Robin 2 met 2 dancers
      time 1: Lark 2 (allemande), Lark 1 (allemande)
    Lark 3 met 2 dancers
      time 1: Robin 3 (allemande), Robin 4 (allemande)
    Robin 3 met 2 dancers
      time 1: Lark 3 (allemande), Lark 2 (allemande)
    Lark 4 met 2 dancers
      time 1: Robin 4 (allemande), Robin 1 (allemande)
    Robin 4 met 2 dancers
      time 1: Lark 4 (allemande), Lark 3 (allemande)

    FLAGGED: Line 4, "neighbors allemande left to new neighbors", fails to progress: Lark 1 comes back to Robin 1.

    """)
}

test "a call that the formation doesn't have is refused with its line" with scenarios {
  with_tool(() => {
    expect run_command("-", input: "8 neighbors swing\n8 robins chain\nformation: mixer\n")
      == refusal("line 2: this figure needs \"formation: sicilian\"")
    card = "formation: sicilian\n8 circle left 3/4\n8 neighbors swing to new partners\n"
    expect run_command("-", input: card)
      == refusal("line 3: \"to new partners\" needs \"formation: mixer\"")
  })
}

test "two figures at once are one call, and each dancer's encounters have only their own"
    with scenarios {
  card = "title: Taking Turns; beats: 64; 8 circle left; 8 circle right; 8 ones swing while twos do-si-do; 8 twos swing while ones allemande left; 8 neighbors do-si-do; 8 star right; 8 forward and back along; 8 pass through along"
  expect_report(card, "--couples 5 --times 2", 0, """
    Taking Turns
    5 couples, 64 beats, 2 times through

    Couple 1's square after each call, the first time through (→ is counterclockwise)
    Beat  Call                                  Inside   Outside  L1's left  L1's right
       1  circle left                           L1↘ R2↙  R1↗ L2↖  R2         R1
       9  circle right                          L1↘ R2↙  R1↗ L2↖  R2         R1
      17  ones swing while twos do-si-do        L1→ R2↓  R1→ L2↑  R1         R1
      25  twos swing while ones allemande left  L1↓ R2←  R1↑ L2←  R1         -
      33  neighbors do-si-do                    L1→ R2←  R1→ L2←  -          -
      41  star right                            L1↘ R2↙  R1↗ L2↖  -          L2
      49  forward and back along                L1→ R2←  R1→ L2←  -          R1
      57  pass through along                    R2← L1→  L2← R1→  -          -

    Encounters
    Lark 1 met 5 dancers
      time 1: Robin 2 (circle, do-si-do, pass through), Robin 1 (circle, swing, allemande, forward and back), Lark 2 (star)
      time 2: Robin 4 (circle, do-si-do, pass through), Robin 1 (circle, swing, allemande, forward and back), Lark 4 (star)
    Robin 1 met 5 dancers
      time 1: Lark 1 (circle, swing, allemande, forward and back), Lark 2 (circle, do-si-do, pass through), Robin 2 (star)
      time 2: Lark 1 (circle, swing, allemande, forward and back), Lark 4 (circle, do-si-do, pass through), Robin 4 (star)
    Lark 2 met 5 dancers
      time 1: Robin 2 (circle, do-si-do, swing, forward and back), Robin 1 (circle, do-si-do, pass through), Lark 1 (star)
      time 2: Robin 2 (circle, do-si-do, swing, forward and back), Robin 5 (circle, do-si-do, pass through), Lark 5 (star)
    Robin 2 met 5 dancers
      time 1: Lark 1 (circle, do-si-do, pass through), Lark 2 (circle, do-si-do, swing, forward and back), Robin 1 (star)
      time 2: Lark 5 (circle, do-si-do, pass through), Lark 2 (circle, do-si-do, swing, forward and back), Robin 5 (star)
    Lark 3 met 3 dancers
      time 1: Robin 4 (circle, do-si-do, pass through), Robin 3 (circle, swing, allemande, forward and back), Lark 4 (star)
      time 2: nobody
    Robin 3 met 3 dancers
      time 1: Lark 3 (circle, swing, allemande, forward and back), Lark 4 (circle, do-si-do, pass through), Robin 4 (star)
      time 2: nobody
    Lark 4 met 5 dancers
      time 1: Robin 4 (circle, do-si-do, swing, forward and back), Robin 3 (circle, do-si-do, pass through), Lark 3 (star)
      time 2: Robin 4 (circle, do-si-do, swing, forward and back), Robin 1 (circle, do-si-do, pass through), Lark 1 (star)
    Robin 4 met 5 dancers
      time 1: Lark 3 (circle, do-si-do, pass through), Lark 4 (circle, do-si-do, swing, forward and back), Robin 3 (star)
      time 2: Lark 1 (circle, do-si-do, pass through), Lark 4 (circle, do-si-do, swing, forward and back), Robin 1 (star)
    Lark 5 met 3 dancers
      time 1: nobody
      time 2: Robin 2 (circle, do-si-do, pass through), Robin 5 (circle, swing, allemande, forward and back), Lark 2 (star)
    Robin 5 met 3 dancers
      time 1: nobody
      time 2: Lark 5 (circle, swing, allemande, forward and back), Lark 2 (circle, do-si-do, pass through), Robin 2 (star)

    The figures connect, the beats add up, and everyone progresses.

    """)
}

test "larks and robins can dance at once, and such a call can move on" with scenarios {
  card = "title: Side by Side; beats: 24; 4 ones swap places; 8 larks allemande left 1 1/2 while robins do-si-do 1 1/2; 4 twos balance while ones swap places to new neighbors; 8 neighbors do-si-do"
  expect_report(card, "--couples 4 --times 1", 0, """
    Side by Side
    4 couples, 24 beats, 1 time through

    Couple 1's square after each call, the first time through (→ is counterclockwise)
    Beat  Call                                                    Inside   Outside  L1's left  L1's right
       1  ones swap places                                        R1↓ R2←  L1↑ L2←  -          -
       5  larks allemande left 1 1/2 while robins do-si-do 1 1/2  R2← R1→  L2→ L1←  L2         -
      13  twos balance while ones swap places to new neighbors    R2↓ L1↓  L2↑ R1↑  -          -
      17  neighbors do-si-do                                      L1→ R4←  R1→ L4←  -          -

    Encounters
    Lark 1 met 3 dancers
      time 1: Robin 1 (swap), Lark 2 (allemande), Robin 4 (do-si-do)
    Robin 1 met 3 dancers
      time 1: Lark 1 (swap), Robin 2 (do-si-do), Lark 4 (do-si-do)
    Lark 2 met 3 dancers
      time 1: Lark 1 (allemande), Robin 2 (balance), Robin 3 (do-si-do)
    Robin 2 met 3 dancers
      time 1: Robin 1 (do-si-do), Lark 2 (balance), Lark 3 (do-si-do)
    Lark 3 met 3 dancers
      time 1: Robin 3 (swap), Lark 4 (allemande), Robin 2 (do-si-do)
    Robin 3 met 3 dancers
      time 1: Lark 3 (swap), Robin 4 (do-si-do), Lark 2 (do-si-do)
    Lark 4 met 3 dancers
      time 1: Lark 3 (allemande), Robin 4 (balance), Robin 1 (do-si-do)
    Robin 4 met 3 dancers
      time 1: Robin 3 (do-si-do), Lark 4 (balance), Lark 1 (do-si-do)

    The figures connect, the beats add up, and everyone progresses.

    """)
}

test "one couple can twirl while the other swings" with scenarios {
  card = "title: Twirl and Swing; beats: 12; 4 pass through along; 4 ones california twirl while twos swing; 4 partners swap places"
  expect_report(card, "--couples 4 --times 1", 0, """
    Twirl and Swing
    4 couples, 12 beats, 1 time through

    Couple 1's square after each call, the first time through (→ is counterclockwise)
    Beat  Call                                    Inside   Outside  L1's left  L1's right
       1  pass through along                      R2← L1→  L2← R1→  -          -
       5  ones california twirl while twos swing  L2→ R1←  R2→ L1←  -          R1
       9  partners swap places                    R2↓ L1↓  L2↑ R1↑  -          -

    Encounters
    Lark 1 met 2 dancers
      time 1: Robin 2 (pass through), Robin 1 (twirl, swap)
    Robin 1 met 2 dancers
      time 1: Lark 2 (pass through), Lark 1 (twirl, swap)
    Lark 2 met 2 dancers
      time 1: Robin 1 (pass through), Robin 2 (swing, swap)
    Robin 2 met 2 dancers
      time 1: Lark 1 (pass through), Lark 2 (swing, swap)
    Lark 3 met 2 dancers
      time 1: Robin 4 (pass through), Robin 3 (twirl, swap)
    Robin 3 met 2 dancers
      time 1: Lark 4 (pass through), Lark 3 (twirl, swap)
    Lark 4 met 2 dancers
      time 1: Robin 3 (pass through), Robin 4 (swing, swap)
    Robin 4 met 2 dancers
      time 1: Lark 3 (pass through), Lark 4 (swing, swap)

    The figures connect, the beats add up, and everyone progresses.

    """)
}

test "two figures at once need the beats of the longer one" with scenarios {
  card = "title: Too Quick; beats: 12; 4 ones swap places while twos allemande left 1 1/2; 4 partners swap places; 4 pass through along"
  expect_report(card, "--couples 4 --times 1", 1, """
    Too Quick
    4 couples, 12 beats, 1 time through

    Couple 1's square after each call, the first time through (→ is counterclockwise)
    Beat  Call                                              Inside   Outside  L1's left  L1's right
       1  ones swap places while twos allemande left 1 1/2  R1↓ L2↓  L1↑ R2↑  -          -
       5  partners swap places                              L1↓ R2↓  R1↑ L2↑  -          -
       9  pass through along                                R2← L1→  L2← R1→  -          -

    Encounters
    Lark 1 met 2 dancers
      time 1: Robin 1 (swap), Robin 2 (pass through)
    Robin 1 met 2 dancers
      time 1: Lark 1 (swap), Lark 2 (pass through)
    Lark 2 met 2 dancers
      time 1: Robin 2 (allemande, swap), Robin 1 (pass through)
    Robin 2 met 2 dancers
      time 1: Lark 2 (allemande, swap), Lark 1 (pass through)
    Lark 3 met 2 dancers
      time 1: Robin 3 (swap), Robin 4 (pass through)
    Robin 3 met 2 dancers
      time 1: Lark 3 (swap), Lark 4 (pass through)
    Lark 4 met 2 dancers
      time 1: Robin 4 (allemande, swap), Robin 3 (pass through)
    Robin 4 met 2 dancers
      time 1: Lark 4 (allemande, swap), Lark 3 (pass through)

    FLAGGED: Line 3, "ones swap places while twos allemande left 1 1/2", is rushed: it needs at least 6 beats.

    """)
}

test "an allemande on one side of a call ties up that pair's hands" with scenarios {
  card = "title: Busy Twos; beats: 16; 8 ones do-si-do while twos allemande right; 8 neighbors allemande right 1 1/2"
  expect_report(card, "--couples 4 --times 1", 1, """
    Busy Twos
    4 couples, 16 beats, 1 time through

    Couple 1's square after each call, the first time through (→ is counterclockwise)
    Beat  Call                                      Inside   Outside  L1's left  L1's right
       1  ones do-si-do while twos allemande right  L1↓ R2↓  R1↑ L2↑  -          -
       9  neighbors allemande right 1 1/2           R2→ L1←  L2→ R1←  -          R2

    Encounters
    Lark 1 met 2 dancers
      time 1: Robin 1 (do-si-do), Robin 2 (allemande)
    Robin 1 met 2 dancers
      time 1: Lark 1 (do-si-do), Lark 2 (allemande)
    Lark 2 met 2 dancers
      time 1: Robin 2 (allemande), Robin 1 (allemande)
    Robin 2 met 2 dancers
      time 1: Lark 2 (allemande), Lark 1 (allemande)
    Lark 3 met 2 dancers
      time 1: Robin 3 (do-si-do), Robin 4 (allemande)
    Robin 3 met 2 dancers
      time 1: Lark 3 (do-si-do), Lark 4 (allemande)
    Lark 4 met 2 dancers
      time 1: Robin 4 (allemande), Robin 3 (allemande)
    Robin 4 met 2 dancers
      time 1: Lark 4 (allemande), Lark 3 (allemande)

    FLAGGED: Line 3, "ones do-si-do while twos allemande right", doesn't connect: Robin 4's right hand is still turning Lark 3 when Lark 4 needs it.
    FLAGGED: Line 4, "neighbors allemande right 1 1/2", doesn't connect: Robin 2's right hand is still turning Lark 2 when Lark 1 needs it.

    """)
}

test "if one of two figures can't be danced, neither is" with scenarios {
  card = "title: Two Larks; beats: 16; 4 ones swap places; 8 robins do-si-do while larks swing; 4 ones swap places"
  expect_report(card, "--couples 4 --times 1", 1, """
    Two Larks
    4 couples, 16 beats, stopped in time 1

    Couple 1's square after each call, the first time through (→ is counterclockwise)
    Beat  Call              Inside   Outside  L1's left  L1's right
       1  ones swap places  R1↓ R2←  L1↑ L2←  -          -

    Encounters
    Lark 1 met 1 dancer
      time 1: Robin 1 (swap)
    Robin 1 met 1 dancer
      time 1: Lark 1 (swap)
    Lark 2 met 0 dancers
      time 1: nobody
    Robin 2 met 0 dancers
      time 1: nobody
    Lark 3 met 1 dancer
      time 1: Robin 3 (swap)
    Robin 3 met 1 dancer
      time 1: Lark 3 (swap)
    Lark 4 met 0 dancers
      time 1: nobody
    Robin 4 met 0 dancers
      time 1: nobody

    FLAGGED: Line 4, "robins do-si-do while larks swing", can't be danced: it needs a lark and a robin together, and has Lark 1 and Lark 2.

    """)
}

test "figures that can't be called at once are refused with their line" with scenarios {
  with_tool(() => {
    swing = "beats: 24\n16 ones balance and swing while twos do-si-do\n8 pass through along\n"
    expect run_command("-", input: swing) == refusal(
      "line 2: each side of \"while\" has to be one of these: allemande, do-si-do, swap, balance, swing, california twirl"
    )
    mixer = "formation: mixer\nbeats: 16\n8 larks forward and back while robins forward and back\n8 neighbors swing\n"
    expect run_command("-", input: mixer)
      == refusal("line 3: \"while\" needs \"formation: sicilian\"")
    expect run_command("-", input: "8 ones swing while")
      == refusal("line 1: a call can have one \"while\", with a figure on each side of it")
    expect run_command("-", input: "8 ones swing while larks do-si-do") == refusal(
      "line 1: nobody can dance two figures at once, so \"while\" has to join ones and twos, or larks and robins"
    )
  })
}

test "--out keeps a card that was changed as it was piped in, and any other card" with scenarios {
  with_tool(() => {
    card = "title: Keep Me\nbeats: 12\n8 circle left\n4 pass through\n"
    write_file("dance.txt", card)
    write_file("other.txt", "beats: 4\n4 pass through\n")
    for dance in ["-", "other.txt"] {
      command = "{dance} --couples 4 --times 1 --out dance.txt"
      expect run_command(command, input: card.replace("left", "right")) == not_an_svg("dance.txt")
      expect read_file("dance.txt") == card
    }

    stdout = """
      Keep Me
      4 couples, 12 beats, 1 time through

      Couple 1's square after each call, the first time through (→ is counterclockwise)
      Beat  Call          Inside   Outside  L1's left  L1's right
         1  circle left   L1↘ R2↙  R1↗ L2↖  R2         R1
         9  pass through  R2← L1→  L2← R1→  -          -

      Encounters
      Lark 1 met 2 dancers
        time 1: Robin 2 (circle, pass through), Robin 1 (circle)
      Robin 1 met 2 dancers
        time 1: Lark 1 (circle), Lark 2 (circle, pass through)
      Lark 2 met 2 dancers
        time 1: Robin 2 (circle), Robin 1 (circle, pass through)
      Robin 2 met 2 dancers
        time 1: Lark 1 (circle, pass through), Lark 2 (circle)
      Lark 3 met 2 dancers
        time 1: Robin 4 (circle, pass through), Robin 3 (circle)
      Robin 3 met 2 dancers
        time 1: Lark 3 (circle), Lark 4 (circle, pass through)
      Lark 4 met 2 dancers
        time 1: Robin 4 (circle), Robin 3 (circle, pass through)
      Robin 4 met 2 dancers
        time 1: Lark 3 (circle, pass through), Lark 4 (circle)

      The figures connect, the beats add up, and everyone progresses.

      """
    expect run_command("dance.txt --couples 4 --times 1") == CommandResult { exit_code: 0, stdout }
  })
}

// Saves over a file that holds `before`, with the dance given in each way.
fn expect_saving_over(before: [u8]) {
  name = each("old.svg", "old.txt")
  with_tool(() => {
    card = "beats: 2\n2 pass through\n"
    write_file("short", card)
    for dance in ["short", "-"] {
      write_file(name, before)
      result = run_command("{dance} -c 4 -t 1 -o {name}", input: card)
      after = scenarios.read_file_bytes(name) else panic("the file is never removed")
      if before.is_empty() or before.starts_with("<svg") {
        expect result.exit_code == 0 and after.starts_with("<svg ") and after != before
      } else {
        expect result == not_an_svg(name) and after == before
      }
    }
  })
}

test "--out replaces a file only if it's empty or begins with <svg" (rest: List<u8>)
    with scenarios {
  set_time_limit(120s)
  expect_saving_over(concat([each("", "<svg"), rest]))
}

test "it goes by the file's very first bytes" with scenarios {
  near_misses = ["\n", "<sv", " <svg>", "<SVG>", "\u{feff}<svg>", "<?xml?><svg>", "# <svg\n8 hey"]
  for before in near_misses[..] + ["", "<svg", samples.first_draft] { expect_saving_over(before) }
}

test "\"circle 4\" is refused with its line, since it may not mean four times round"
    with scenarios {
  with_tool(() => {
    for (words, number) in [("circle 4 left", 4), ("circle left 3", 3)] {
      expect run_command("-", input: "beats: 12\n8 {words}\n4 pass through\n") == refusal(
        "line 2: \"{number}\" has to say what it counts, as in \"3 places\" or \"2 times\""
      )
    }
  })
}

test "a circle or a star can go once round, or a number of times or places" with scenarios {
  card = "beats: 40; 12 circle left 2 times; 4 star right 2 places; 4 star left 2 places; 8 circle right 1; 8 star left 4 places; 4 pass through along"
  expect_report(card, "--couples 4 --times 1", 0, """
    Untitled dance
    4 couples, 40 beats, 1 time through

    Couple 1's square after each call, the first time through (→ is counterclockwise)
    Beat  Call                 Inside   Outside  L1's left  L1's right
       1  circle left 2 times  L1↘ R2↙  R1↗ L2↖  R2         R1
      13  star right 2 places  L2↘ R1↙  R2↗ L1↖  -          L2
      17  star left 2 places   L1↘ R2↙  R1↗ L2↖  L2         -
      21  circle right 1       L1↘ R2↙  R1↗ L2↖  R2         R1
      29  star left 4 places   L1↘ R2↙  R1↗ L2↖  L2         -
      37  pass through along   R2← L1→  L2← R1→  -          -

    Encounters
    Lark 1 met 3 dancers
      time 1: Robin 2 (circle, pass through), Robin 1 (circle), Lark 2 (star)
    Robin 1 met 3 dancers
      time 1: Lark 1 (circle), Lark 2 (circle, pass through), Robin 2 (star)
    Lark 2 met 3 dancers
      time 1: Robin 2 (circle), Robin 1 (circle, pass through), Lark 1 (star)
    Robin 2 met 3 dancers
      time 1: Lark 1 (circle, pass through), Lark 2 (circle), Robin 1 (star)
    Lark 3 met 3 dancers
      time 1: Robin 4 (circle, pass through), Robin 3 (circle), Lark 4 (star)
    Robin 3 met 3 dancers
      time 1: Lark 3 (circle), Lark 4 (circle, pass through), Robin 4 (star)
    Lark 4 met 3 dancers
      time 1: Robin 4 (circle), Robin 3 (circle, pass through), Lark 3 (star)
    Robin 4 met 3 dancers
      time 1: Lark 3 (circle, pass through), Lark 4 (circle), Robin 3 (star)

    The figures connect, the beats add up, and everyone progresses.

    """)
}

test "two pairs on the diagonals are told that they'd meet in the center" with scenarios {
  card = "beats: 8; 8 larks allemande left while robins do-si-do"
  expect_report(card, "--couples 4 --times 1", 1, """
    Untitled dance
    4 couples, 8 beats, stopped in time 1

    Couple 1's square after each call, the first time through (→ is counterclockwise)
    Beat  Call  Inside  Outside  L1's left  L1's right

    Encounters
    Lark 1 met 0 dancers
    Robin 1 met 0 dancers
    Lark 2 met 0 dancers
    Robin 2 met 0 dancers
    Lark 3 met 0 dancers
    Robin 3 met 0 dancers
    Lark 4 met 0 dancers
    Robin 4 met 0 dancers

    FLAGGED: Line 2, "larks allemande left while robins do-si-do", can't be danced: both pairs are on diagonals, and would meet in the center.

    """)
}

test "a swing on a diagonal is flagged as it would be alone, though both pairs are on one"
    with scenarios {
  card = "beats: 16; 4 ones swap places; 4 larks swap places; 8 twos do-si-do while ones swing"
  expect_report(card, "--couples 4 --times 1", 1, """
    Untitled dance
    4 couples, 16 beats, stopped in time 1

    Couple 1's square after each call, the first time through (→ is counterclockwise)
    Beat  Call               Inside   Outside  L1's left  L1's right
       1  ones swap places   R1↓ R2←  L1↑ L2←  -          -
       5  larks swap places  R1↓ R2←  L2→ L1←  -          -

    Encounters
    Lark 1 met 2 dancers
      time 1: Robin 1 (swap), Lark 2 (swap)
    Robin 1 met 1 dancer
      time 1: Lark 1 (swap)
    Lark 2 met 1 dancer
      time 1: Lark 1 (swap)
    Robin 2 met 0 dancers
      time 1: nobody
    Lark 3 met 2 dancers
      time 1: Robin 3 (swap), Lark 4 (swap)
    Robin 3 met 1 dancer
      time 1: Lark 3 (swap)
    Lark 4 met 1 dancer
      time 1: Lark 3 (swap)
    Robin 4 met 0 dancers
      time 1: nobody

    FLAGGED: Line 4, "twos do-si-do while ones swing", can't be danced: Robin 1 and Lark 1 are on a diagonal.

    """)
}

test "an old animation is replaced by one that shows its whole title" with scenarios {
  with_tool(() => {
    write_file("dance.txt", "title: MONDAY MORNING ON THE MOUNTAIN\nbeats: 4\n4 pass through\n")
    write_file("old.svg", "<svg xmlns=\"http://www.w3.org/2000/svg\"></svg>\n")
    stdout = """
      MONDAY MORNING ON THE MOUNTAIN
      4 couples, 4 beats, 1 time through

      Couple 1's square after each call, the first time through (→ is counterclockwise)
      Beat  Call          Inside   Outside  L1's left  L1's right
         1  pass through  R2← L1→  L2← R1→  -          -

      Encounters
      Lark 1 met 1 dancer
        time 1: Robin 2 (pass through)
      Robin 1 met 1 dancer
        time 1: Lark 2 (pass through)
      Lark 2 met 1 dancer
        time 1: Robin 1 (pass through)
      Robin 2 met 1 dancer
        time 1: Lark 1 (pass through)
      Lark 3 met 1 dancer
        time 1: Robin 4 (pass through)
      Robin 3 met 1 dancer
        time 1: Lark 4 (pass through)
      Lark 4 met 1 dancer
        time 1: Robin 3 (pass through)
      Robin 4 met 1 dancer
        time 1: Lark 3 (pass through)

      The figures connect, the beats add up, and everyone progresses.

      """
    result = run_command("dance.txt --couples 4 --times 1 --out old.svg")
    expect result == CommandResult { exit_code: 0, stdout }

    svg = read_file("old.svg") else panic("it was saved")
    title = typeset.card_lines(svg)[0]
    expect title.words == "MONDAY MORNING ON THE MOUNTAIN"
    expect title.right <= typeset.picture_width(svg)
  })
}
