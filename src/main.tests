// Tests of the command itself. Those that check a dance's whole report are in whole_reports.tests.
import server/scenarios { CommandResult, read_file, run_command, write_file }
import ./commands { saved_report, with_tool }
import ./samples
import ./typeset

// Verdicts and exit codes

test "a sound dance passes, for thirty people unless told otherwise" with scenarios {
  with_tool(() => {
    result = run_command("good")
    expect result.exit_code == 0
    expect result.stdout.starts_with("The Millrace\n15 couples, 64 beats, 8 times through\n")
    expect result.stdout.ends_with(
      "\nThe figures connect, the beats add up, and everyone progresses.\n"
    )
    expect run_command("good -c 4 -t 1").stdout.contains("\n4 couples, 64 beats, 1 time through\n")
  })
}

test "a flagged dance exits with 1" with scenarios {
  with_tool(() => {
    result = run_command("draft")
    expect result.exit_code == 1 and result.stdout.count("\nFLAGGED: ") == 3
    expect run_command("-", input: "63 pass through").exit_code == 1
    expect run_command("-", input: "64 circle left").exit_code == 1
    expect run_command("-", input: "64 pass through").exit_code == 0
  })
}

// Input that's refused

fn refusal(message: Str) -> CommandResult {
  CommandResult { exit_code: 2, stderr: "walkthrough: {message}\n" }
}

test "input that can't be read exits with 2" with scenarios {
  with_tool(() => {
    write_file("binary", [u8(0xff)])
    expect run_command("binary") == refusal("the dance isn't UTF-8 text")
    expect run_command("missing") == refusal("\"missing\": no such file or folder")
    expect run_command("-", input: "") == refusal("the dance has no figures")
    expect run_command("-", input: "\n8 star")
      == refusal("line 2: this figure has to say left or right")
    expect run_command("good --couples 3").exit_code == 2
    expect run_command("good --times 0").exit_code == 2
  })
}

test "\"circle 4\" is refused with its line, since it may not mean four times round"
    with scenarios {
  with_tool(() => {
    for (words, number) in [("circle 4 left", 4), ("circle left 3", 3)] {
      expect run_command("-", input: "beats: 12\n8 {words}\n4 pass through\n") == refusal(
        "line 2: \"{number}\" has to say what it counts, as in \"3 places\" or \"2 times\""
      )
    }
  })
}

test "a call that the formation doesn't have is refused with its line" with scenarios {
  with_tool(() => {
    expect run_command("-", input: "8 neighbors swing\n8 robins chain\nformation: mixer\n")
      == refusal("line 2: this figure needs \"formation: sicilian\"")
    card = "formation: sicilian\n8 circle left 3/4\n8 neighbors swing to new partners\n"
    expect run_command("-", input: card)
      == refusal("line 3: \"to new partners\" needs \"formation: mixer\"")
  })
}

test "figures that can't be called at once are refused with their line" with scenarios {
  with_tool(() => {
    swing = "beats: 24\n16 ones balance and swing while twos do-si-do\n8 pass through along\n"
    expect run_command("-", input: swing) == refusal(
      "line 2: each side of \"while\" has to be one of these: allemande, do-si-do, swap, balance, swing, california twirl"
    )
    mixer = "formation: mixer\nbeats: 16\n8 larks forward and back while robins forward and back\n8 neighbors swing\n"
    expect run_command("-", input: mixer)
      == refusal("line 3: \"while\" needs \"formation: sicilian\"")
    expect run_command("-", input: "8 ones swing while")
      == refusal("line 1: a call can have one \"while\", with a figure on each side of it")
    expect run_command("-", input: "8 ones swing while larks do-si-do") == refusal(
      "line 1: nobody can dance two figures at once, so \"while\" has to join ones and twos, or larks and robins"
    )
  })
}

// Saving the animation with --out

fn not_an_svg(name: Str) -> CommandResult {
  refusal("--out would overwrite \"{name}\", which doesn't begin with <svg")
}

test "--out saves the animation, even of a flagged dance" with scenarios {
  with_tool(() => {
    expect run_command("draft -c 4 -o draft.svg").exit_code == 1
    expect read_file("draft.svg") is some(svg) and svg.starts_with("<svg ")
    expect run_command("good -c 4 -o nowhere/good.svg").exit_code == 3
    expect run_command("good -o good") == refusal("--out would overwrite the dance")
    expect read_file("good") == samples.millrace
  })
}

test "--out replaces an old animation with one that shows its whole title" with scenarios {
  with_tool(() => {
    write_file("dance.txt", "title: MONDAY MORNING ON THE MOUNTAIN\nbeats: 4\n4 pass through\n")
    write_file("old.svg", "<svg xmlns=\"http://www.w3.org/2000/svg\"></svg>\n")
    result = run_command("dance.txt --couples 4 --times 1 --out old.svg")
    expect result
      == CommandResult { exit_code: 0, stdout: saved_report("saving/title_in_capitals") }

    svg = read_file("old.svg") else panic("it was saved")
    title = typeset.card_lines(svg)[0]
    expect title.words == "MONDAY MORNING ON THE MOUNTAIN"
    expect title.right <= typeset.picture_width(svg)
  })
}

test "--out doesn't overwrite a dance that's read from standard input" with scenarios {
  with_tool(() => {
    result = run_command("- -c 4 -o good", input: samples.millrace)
    expect result == not_an_svg("good")
    expect read_file("good") == samples.millrace
  })
}

test "--out keeps a card that was changed as it was piped in, and any other card" with scenarios {
  with_tool(() => {
    card = "title: Keep Me\nbeats: 12\n8 circle left\n4 pass through\n"
    write_file("dance.txt", card)
    write_file("other.txt", "beats: 4\n4 pass through\n")
    for dance in ["-", "other.txt"] {
      command = "{dance} --couples 4 --times 1 --out dance.txt"
      expect run_command(command, input: card.replace("left", "right")) == not_an_svg("dance.txt")
      expect read_file("dance.txt") == card
    }
  })
}

// Saves over a file that holds `before`, with the dance given in each way.
fn expect_saving_over(before: [u8]) {
  name = each("old.svg", "old.txt")
  with_tool(() => {
    card = "beats: 2\n2 pass through\n"
    write_file("short", card)
    for dance in ["short", "-"] {
      write_file(name, before)
      result = run_command("{dance} -c 4 -t 1 -o {name}", input: card)
      after = scenarios.read_file_bytes(name) else panic("the file is never removed")
      if before.is_empty() or before.starts_with("<svg") {
        expect result.exit_code == 0 and after.starts_with("<svg ") and after != before
      } else {
        expect result == not_an_svg(name) and after == before
      }
    }
  })
}

test "--out replaces a file only if it's empty or begins with <svg" (rest: List<u8>)
    with scenarios {
  set_time_limit(120s)
  expect_saving_over(concat([each("", "<svg"), rest]))
}

test "--out judges a file by its very first bytes" with scenarios {
  near_misses = ["\n", "<sv", " <svg>", "<SVG>", "\u{feff}<svg>", "<?xml?><svg>", "# <svg\n8 hey"]
  for before in near_misses[..] + ["", "<svg", samples.first_draft] { expect_saving_over(before) }
}
