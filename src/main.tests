// These tests run the real main on a simulated machine.
import server/scenarios { CommandResult, read_file, run_command, write_file }
import ./samples

fn with_tool(scene: fn()) {
  files = [("good", samples.millrace), ("draft", samples.first_draft)]
  scenarios.run(main, autostart: false, files: files.map(x => (x.0, x.1.bytes)), scene)
}

fn refusal(message: Str) -> CommandResult {
  CommandResult { exit_code: 2, stderr: "walkthrough: {message}\n" }
}

test "a sound dance passes, for thirty people unless told otherwise" with scenarios {
  with_tool(() => {
    result = run_command("good")
    expect result.exit_code == 0
    expect result.stdout.starts_with("The Millrace\n15 couples, 64 beats, 8 times through\n")
    expect result.stdout.ends_with(
      "\nThe figures connect, the beats add up, and everyone progresses.\n"
    )
    expect run_command("good -c 4 -t 1").stdout.contains("\n4 couples, 64 beats, 1 time through\n")
  })
}

test "a flagged dance exits with 1" with scenarios {
  with_tool(() => {
    result = run_command("draft")
    expect result.exit_code == 1 and result.stdout.count("\nFLAGGED: ") == 3
    expect run_command("-", input: "63 pass through").exit_code == 1
    expect run_command("-", input: "64 circle left").exit_code == 1
    expect run_command("-", input: "64 pass through").exit_code == 0
  })
}

test "input that can't be read exits with 2" with scenarios {
  with_tool(() => {
    write_file("binary", [u8(0xff)])
    expect run_command("binary") == refusal("the dance isn't UTF-8 text")
    expect run_command("missing") == refusal("\"missing\": no such file or folder")
    expect run_command("-", input: "") == refusal("the dance has no figures")
    expect run_command("-", input: "\n8 star")
      == refusal("line 2: this figure has to say left or right")
    expect run_command("good --couples 3").exit_code == 2
    expect run_command("good --times 0").exit_code == 2
  })
}

test "--out saves the animation, even of a flagged dance" with scenarios {
  with_tool(() => {
    expect run_command("draft -c 4 -o draft.svg").exit_code == 1
    expect read_file("draft.svg") is some(svg) and svg.starts_with("<svg ")
    expect run_command("good -c 4 -o nowhere/good.svg").exit_code == 3
    expect run_command("good -o good") == refusal("--out would overwrite the dance")
    expect read_file("good") == samples.millrace
  })
}
