// Each of these tests runs the command on a card, and compares all that it prints with a report
// that's saved in test/reports/. They're grouped by subject, as the folders there are.
import server/scenarios { CommandResult, run_command, write_file }
import ./commands { saved_report, with_tool }
import ./samples

// The card's lines are separated by semicolons.
fn expect_report(card: Str, options: Str, exit_code: u8, report_name: Str) {
  stdout = saved_report(report_name)
  with_tool(() => {
    write_file("dance.txt", card.replace("; ", "\n"))
    expect run_command("dance.txt {options}") == CommandResult { exit_code, stdout }
  })
}

// Cards

test "a card can have a byte order mark, CR LF, comments and a # in its title" with scenarios {
  input = "\u{feff}# From an old notebook\r\nTitle: Reel #2\r\n\r\n60  Circle  Left  # all the way\r\n4 pass through\r\n"
  stdout = saved_report("cards/from_a_notebook")
  with_tool(() => {
    expect run_command("-", input: input) == CommandResult { exit_code: 0, stdout }
  })
}

test "The Millrace goes on until five couples have met all who come the other way" with scenarios {
  expect_report(samples.millrace, "-c 5", 0, "cards/millrace")
}

const readme: Str = embed "../README.md"

test "README.md's example prints the report that it shows" with scenarios {
  card = "title: First Try; beats: 16; 8 circle left; 4 neighbors balance; 4 pass through"
  options = "--couples 4 --times 1"
  expect_report(card, options, 0, "cards/readme_example")
  expect readme.contains(card.replace("; ", "\n")) and readme.contains(options)
  expect readme.contains(saved_report("cards/readme_example"))
}

// Figures

test "a circle and a pass through make a sound dance" with scenarios {
  card = "title: Keep Me; beats: 12; 8 circle left; 4 pass through"
  expect_report(card, "--couples 4 --times 1", 0, "figures/circle_and_pass_through")
}

test "a circle or a star can go once round, or a number of times or places" with scenarios {
  card = "beats: 40; 12 circle left 2 times; 4 star right 2 places; 4 star left 2 places; 8 circle right 1; 8 star left 4 places; 4 pass through along"
  expect_report(card, "--couples 4 --times 1", 0, "figures/circles_and_stars")
}

test "a petronella, a hey, right and left throughs and turns alone connect" with scenarios {
  card = "beats: 52; 4 petronella; 4 circle left 1 place; 8 right and left through; 12 full hey; 8 right and left through along; 4 turn alone; 4 turn alone; 8 allemande your neighbor by the right hand, 1½"
  expect_report(card, "-c 4 -t 1", 0, "figures/eight_figures")
}

// Swings

test "a swing opens out both couples when only one has swapped" with scenarios {
  card = "beats: 16; 4 ones swap places; 8 partners swing; 4 pass through"
  expect_report(card, "--couples 4 --times 2", 0, "swings/one_couple_swapped")
}

test "a swing opens out both couples when both have swapped" with scenarios {
  card = "beats: 16; 4 partners swap places; 8 partners swing; 4 pass through"
  expect_report(card, "--couples 5 --times 3", 0, "swings/both_couples_swapped")
}

test "a robin who's swapped to the left after a swing is flagged" with scenarios {
  card = "beats: 20; 4 ones swap places; 8 partners swing; 4 twos swap places; 4 pass through"
  expect_report(card, "--couples 4 --times 2", 1, "swings/robin_swapped_afterward")
}

test "a balance and swing opens out both couples after one has turned 1 1/2" with scenarios {
  card = "beats: 28; 8 twos allemande right 1 1/2; 16 partners balance and swing; 4 pass through"
  expect_report(card, "--couples 5 --times 2", 0, "swings/balance_and_swing")
}

test "a neighbors swing opens out both pairs when only one is reversed" with scenarios {
  card = "beats: 24; 4 ones swap places; 4 larks swap places; 8 neighbors swing; 4 larks swap places; 4 pass through"
  expect_report(card, "--couples 4 --times 1", 0, "swings/neighbors")
}

test "a swing across the ring opens out both couples when only one is reversed" with scenarios {
  card = "beats: 28; 8 neighbors swing; 8 robins allemande right 1 1/2; 4 ones swap places; 4 partners swing; 4 robins swap places"
  expect_report(card, "--couples 4 --times 1", 0, "swings/across_the_ring")
}

test "a swing for the ones leaves the twos alone" with scenarios {
  card = "beats: 16; 4 ones swap places; 8 ones swing; 4 pass through"
  expect_report(card, "--couples 4 --times 1", 0, "swings/ones_alone")
}

// Going from the last figure to the first

test "once through is flagged if the last figure doesn't connect to the first" with scenarios {
  card = "beats: 8; 8 neighbors allemande right 1 1/2"
  expect_report(card, "--couples 4 --times 1", 1, "joins/busy_hand")
}

test "once through is flagged for the join to the first figure when a couple waits out"
    with scenarios {
  card = "beats: 64; 8 star right; 8 star left; 16 partners balance and swing; 8 circle left; 8 circle right; 8 neighbors do-si-do; 8 neighbors allemande right 1 1/2"
  expect_report(card, "--couples 5 --times 1", 1, "joins/couple_waiting")
}

test "once through passes if the first figure takes the other hand" with scenarios {
  card = "beats: 16; 8 neighbors allemande left; 8 neighbors allemande right 1 1/2"
  expect_report(card, "--couples 4 --times 1", 0, "joins/other_hand")
}

test "a walk that has stopped isn't flagged for the join to the first figure" with scenarios {
  card = "beats: 24; 8 neighbors allemande right; 8 star left; 8 partners allemande right"
  expect_report(card, "--couples 4 --times 1", 1, "joins/stopped")
}

// Flags in a Sicilian circle

test "a call is flagged for a turned back, a busy hand and too few beats at once" with scenarios {
  card = "beats: 14; 4 pass through; 8 robins allemande right; 2 neighbors allemande right"
  expect_report(card, "--couples 4 --times 2", 1, "flags/every_trouble")
}

test "too few beats don't hide a busy hand that's only found the next time through" with scenarios {
  card = "beats: 4; 4 neighbors allemande right 1 1/2"
  expect_report(card, "--couples 5 --times 1", 1, "flags/rushed_and_busy")
}

test "a rushed balance and swing is told what the balance leaves, and a swing alone isn't"
    with scenarios {
  card =
    "beats: 17; 6 partners balance and swing; 4 partners balance; 3 partners swing; 4 pass through"
  expect_report(card, "--couples 4 --times 2", 1, "flags/rushed_balance_and_swing")
}

test "moving on three times in a ring of five comes back to an old neighbor" with scenarios {
  card = "beats: 20; 4 pass through to new neighbors; 4 pass through to new neighbors; 8 star left; 4 pass through"
  expect_report(card, "-c 5 -t 1", 1, "flags/stuck_in_a_small_ring")
}

test "a walk that stops at a figure is also flagged for its beat count" with scenarios {
  card = "beats: 16; 4 forward and back; 8 robins chain across"
  expect_report(card, "-c 4", 1, "flags/stopped_and_miscounted")
}

// Two figures at once

test "two figures at once are one call, and each dancer's encounters have only their own"
    with scenarios {
  card = "title: Taking Turns; beats: 64; 8 circle left; 8 circle right; 8 ones swing while twos do-si-do; 8 twos swing while ones allemande left; 8 neighbors do-si-do; 8 star right; 8 forward and back along; 8 pass through along"
  expect_report(card, "--couples 5 --times 2", 0, "while/taking_turns")
}

test "larks and robins can dance at once, and such a call can move on" with scenarios {
  card = "title: Side by Side; beats: 24; 4 ones swap places; 8 larks allemande left 1 1/2 while robins do-si-do 1 1/2; 4 twos balance while ones swap places to new neighbors; 8 neighbors do-si-do"
  expect_report(card, "--couples 4 --times 1", 0, "while/larks_and_robins")
}

test "one couple can twirl while the other swings" with scenarios {
  card = "title: Twirl and Swing; beats: 12; 4 pass through along; 4 ones california twirl while twos swing; 4 partners swap places"
  expect_report(card, "--couples 4 --times 1", 0, "while/twirl_and_swing")
}

test "two figures at once need the beats of the longer one" with scenarios {
  card = "title: Too Quick; beats: 12; 4 ones swap places while twos allemande left 1 1/2; 4 partners swap places; 4 pass through along"
  expect_report(card, "--couples 4 --times 1", 1, "while/rushed")
}

test "an allemande on one side of a call ties up that pair's hands" with scenarios {
  card = "title: Busy Twos; beats: 16; 8 ones do-si-do while twos allemande right; 8 neighbors allemande right 1 1/2"
  expect_report(card, "--couples 4 --times 1", 1, "while/busy_hand")
}

test "if one of two figures can't be danced, neither is" with scenarios {
  card = "title: Two Larks; beats: 16; 4 ones swap places; 8 robins do-si-do while larks swing; 4 ones swap places"
  expect_report(card, "--couples 4 --times 1", 1, "while/two_larks_swing")
}

test "two pairs on the diagonals are told that they'd meet in the center" with scenarios {
  card = "beats: 8; 8 larks allemande left while robins do-si-do"
  expect_report(card, "--couples 4 --times 1", 1, "while/both_diagonals")
}

test "a swing on a diagonal is flagged as it would be alone, though both pairs are on one"
    with scenarios {
  card = "beats: 16; 4 ones swap places; 4 larks swap places; 8 twos do-si-do while ones swing"
  expect_report(card, "--couples 4 --times 1", 1, "while/swing_on_diagonal")
}

// Mixers

test "a mixer is danced until first partners are back together" with scenarios {
  card = "title: Circassian Circle; formation: mixer; beats: 64; 8 forward and back; 8 forward and back; 8 robins forward and back; 8 larks forward and back; 16 neighbors swing; 16 neighbors promenade"
  expect_report(card, "--couples 4", 0, "mixers/circassian_circle")
}

test "a mixer says when first partners are back together, however few times are shown"
    with scenarios {
  card = samples.lucky_seven
  expect_report(card, "--couples 8 --times 1", 0, "mixers/once_through")
}

test "a mixer stops if new partners are the old ones" with scenarios {
  card = "title: Lucky Seven; formation: mixer; beats: 64; 8 circle left; 8 circle right; 8 forward and back; 8 partners do-si-do; 16 grand right and left 6 to new partners; 16 partners balance and swing"
  expect_report(card, "--couples 6", 1, "mixers/same_partners")
}

test "a mixer is flagged for every trouble, and still says when first partners are back"
    with scenarios {
  card = "formation: mixer; beats: 40; 8 neighbors allemande right; 5 grand right and left 3 to new neighbors; 8 neighbors allemande right; 8 neighbors do-si-do 1 1/2; 4 larks forward and back; 8 neighbors swing"
  expect_report(card, "--couples 5 --times 1", 1, "mixers/every_trouble")
}

test "a mixer stops at a pair that isn't next to each other" with scenarios {
  card = "formation: mixer; beats: 16; 8 neighbors swing; 8 partners promenade"
  expect_report(card, "--couples 4", 1, "mixers/pair_apart")
}

test "a mixer stops if a new neighbor is a partner" with scenarios {
  card = "formation: mixer; beats: 24; 8 partners allemande right 1 1/2 to new neighbors; 8 neighbors allemande left to new neighbors; 8 neighbors swing"
  expect_report(card, "--couples 4", 1, "mixers/neighbor_is_partner")
}
