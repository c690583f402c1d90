// walkthrough DANCE [--couples N] [--times N] [--out FILE] [--tempo N]
import cli
import io
import system
import ./cards { Card, Times }
import ./dancers { Couples }
import ./outcomes { Outcome }
import ./picture
import ./report
import ./timeline { Tempo }

// Walks a ring of couples through a dance, and checks that it connects and progresses.
data Options {
  dance: cli.FileOrDash,  // the caller's card, with a call such as "8 circle left" on each line
  couples: Couples = 15,  // how many couples are in the ring
  // how many times through (default: enough to meet everyone coming the other way, or in a mixer to
  // get first partners back)
  times: Times?,
  out: cli.File?,      // where to save the animation, as an SVG
  tempo: Tempo = 116,  // the animation's beats a minute
}

Options is cli.Cli {
  dance as "DANCE",
  couples as "-c --couples N",
  times as "-t --times N",
  out as "-o --out FILE",
  tempo as "--tempo N"
}

const flagged: u8 = 1
const bad_input: u8 = 2
const output_lost: u8 = 3

data Failure { exit_code: u8, message: Text }

fn read_dance(path: Path?) -> List<u8> {
  io.reader_or_stdin(path).read_all() catch e {
    fail Failure { exit_code: bad_input, message: "{e}" }
  }
}

fn parse_dance(bytes: [u8]) -> Card {
  text = bytes.utf8()
    else fail Failure { exit_code: bad_input, message: "the dance isn't UTF-8 text" }
  cards.read_card(text) catch e { fail Failure { exit_code: bad_input, message: e.message() } }
}

// What saving to `out` would destroy, in words. A pipe doesn't say which file it came from, so a
// file is kept unless it's empty or begins with <svg, as no card does.
fn at_risk(out: Path, dance: Path?) -> Text? {
  if dance is some(path) and io.is_same_file(path, out) { return "the dance" }
  stat = io.stat(out) else return none
  if stat.kind is not :file or stat.size == 0 { return none }

  start = io.open(out).read_exact(0, "<svg".size) catch e {
    return "a file that can't be read: {e}"
  }

  if start == "<svg".bytes { none } else { "\"{out}\", which doesn't begin with <svg" }
}

fn refuse_to_overwrite(out: Path, dance: Path?) {
  claim if succeeds { at_risk(out, dance) returned none }

  risk = at_risk(out, dance) catch e { fail Failure { exit_code: bad_input, message: "{e}" } }
  if risk is some(what) {
    fail Failure { exit_code: bad_input, message: "--out would overwrite {what}" }
  }
}

// Returns whether the dance is sound.
fn run(options: Options) -> Bool {
  // However the dance was read, nothing is saved until it's known not to replace a card.
  claim before io.save_or_print(saved, _) {
    saved is some(path) and refuse_to_overwrite(out: path) returned _
  }

  claim never uses files except [read_dance, refuse_to_overwrite, io.save_or_print]

  card = parse_dance(read_dance(options.dance.path()))
  if options.out is some(out) { refuse_to_overwrite(out.path(), options.dance.path()) }

  outcome = Outcome(card, options.couples, options.times)

  // The picture is saved first, so that it doesn't depend on anyone reading the whole report.
  if options.out is some(out) {
    svg = picture.draw(card, outcome, options.tempo)
    io.save_or_print(out.path(), add => add(svg)) catch e {
      fail Failure { exit_code: output_lost, message: "the animation wasn't saved: {e}" }
    }
  }

  io.write_stdout(report.report(card, outcome)) catch e {
    fail Failure { exit_code: output_lost, message: "the report is incomplete: {e}" }
  }

  outcome.verdict.is_sound()
}

fn main() -> u8 {
  options = cli.read<Options>("walkthrough") catch e { return cli.report(e) }
  is_sound = run(options) catch failure {
    return io.report(failure.exit_code, "walkthrough: {system.unquoted_line(failure.message)}")
  }

  if is_sound { 0 } else { flagged }
}
