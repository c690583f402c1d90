// walkthrough DANCE [--couples N] [--times N]
import cli
import io
import system
import ./cards { Card }
import ./report
import ./ring { Couples }
import ./walks { Times }

// Walks a ring of couples through a dance, and checks that it connects and progresses.
data Options {
  dance: cli.FileOrDash,  // the caller's card, with a call such as "8 circle left" on each line
  couples: Couples = 15,  // how many couples are in the ring
  times: Times?,  // how many times through (default: enough to meet everyone coming the other way)
}

Options is cli.Cli {
  dance as "DANCE", couples as "-c --couples N", times as "-t --times N"
}

const flagged: u8 = 1
const bad_input: u8 = 2
const output_lost: u8 = 3

data Failure { exit_code: u8, message: Text }

fn read_dance(path: Path?) -> Card {
  bytes = io.reader_or_stdin(path).read_all() catch e {
    fail Failure { exit_code: bad_input, message: "{e}" }
  }

  text = bytes.utf8()
    else fail Failure { exit_code: bad_input, message: "the dance isn't UTF-8 text" }
  cards.read_card(text) catch e { fail Failure { exit_code: bad_input, message: e.message() } }
}

// Returns whether the dance is sound.
fn run(options: Options) -> Bool {
  card = read_dance(options.dance.path())
  walk = walks.walk(card, options.couples, options.times else options.couples.ceil_div(2))
  io.write_stdout(report.report(card, walk)) catch e {
    fail Failure { exit_code: output_lost, message: "the report is incomplete: {e}" }
  }

  walk.is_sound()
}

fn main() -> u8 {
  options = cli.read<Options>("walkthrough") catch e { return cli.report(e) }
  is_sound = run(options) catch failure {
    return io.report(failure.exit_code, "walkthrough: {system.unquoted_line(failure.message)}")
  }

  if is_sound { 0 } else { flagged }
}
