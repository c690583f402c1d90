// A caller's card: a title, the length of the tune, and one call on each line.
import ./figures { Figure }
import ./wording

pub type Beats = u32 where it >= 1

pub data Call {
  line: Int,
  beats: Beats,
  words: Text,
  figure: Figure,
  moves_on: Bool = false,      // The call ends with "to new neighbors".
  shares_beats: Bool = false,  // A balance on the same line took some of the beats.
}

pub data Card { title: Text, tune: Beats, calls: List<Call> }

pub type Error = bad_line(Int, Mistake) | no_calls

pub type Mistake = no_beats | bad_tune | twice(Text) | no_time_to_swing | words(wording.Error)

pub fn Error.message(self) -> Text {
  match self {
    :bad_line(line, mistake) => "line {line}: {mistake.message()}"
    :no_calls => "the dance has no figures"
  }
}

fn Mistake.message(self) -> Text {
  match self {
    :no_beats => "a call starts with its number of beats, as in \"8 circle left\""
    :bad_tune => "expected the tune's number of beats, as in \"beats: 64\""
    :twice(heading) => "\"{heading}\" is given twice"
    :no_time_to_swing => "a balance takes {balance_beats} beats, which leaves none for the swing"
    :words(error) => error.message()
  }
}

const usual_tune = 64
const balance_beats = 4

fn read_beats(digits: Str) -> Beats? { Beats.of(try digits.parse_digits(10)) }

fn read_call(line: Int, beats: Beats, words: Str) -> Call {
  plain = words.strip_suffix(" to new neighbors") else words.strip_suffix(" to new neighbor")
  figure = wording.figure(plain else words) catch e { fail Mistake.words(e) }
  Call { line, beats, words, figure, moves_on: plain is not none }
}

// The balance takes the first four beats, and the same dancers swing for the rest.
fn read_balance_and_swing(line: Int, beats: Beats, words: Str) -> List<Call> {
  claim if succeeds {
    result is [first, second]
      and first.figure is :balance(who)
      and second.figure == :swing(who)
      and first.beats == 4
      and first.beats + second.beats == beats
      and not first.moves_on
      and second.shares_beats
  }

  rest = Beats.of(Int(beats) - balance_beats) else fail Mistake.no_time_to_swing
  swing = read_call(line, rest, words.replace("balance and swing", "swing"))
  :swing(who) = swing.figure else panic("no other figure has the word \"swing\"")
  balance = words.replace("balance and swing", "balance")
  [
    Call {
      line,
      beats: balance_beats,
      words: balance.cut_text(" to new ").0,
      figure: :balance(who),
    },
    Call { ..swing, shares_beats: true },
  ]
}

// A line is one call, except that "balance and swing" is two.
fn read_calls(line: Int, text: Str) -> List<Call> {
  parts = text.words().list()
  beats = read_beats(parts[0]) else fail Mistake.no_beats
  words = parts[1..].join(" ").lower_ascii()
  if words.contains("balance and swing") { return read_balance_and_swing(line, beats, words) }
  [read_call(line, beats, words)]
}

// What's been read so far.
type Draft { title: Text? = none, tune: Beats? = none, calls: List<Call> = [] }

fn Draft.add_line(edit self, line: Int, text: Str) {
  heading = text.cut(':').0.lower_ascii()
  if heading == "title" and text.cut(':').1 is some(title) {
    if @title is not none { fail Mistake.twice(heading) }
    @title = title.trim()
    return
  }

  content = text.cut('#').0.trim()
  if heading == "beats" and content.cut(':').1 is some(digits) {
    if @tune is not none { fail Mistake.twice(heading) }
    @tune = read_beats(digits.trim()) else fail Mistake.bad_tune
  } else if not content.is_empty() {
    @calls.append(read_calls(line, content))
  }
}

pub fn read_card(text: Str) -> Card {
  var draft = Draft {}
  for index, line in text.trim_prefix("\u{feff}").lines() {
    draft.add_line(index + 1, line.trim()) catch e { fail Error.bad_line(index + 1, e) }
  }

  if draft.calls.is_empty() { fail Error.no_calls }
  Card {
    title: draft.title else "Untitled dance",
    tune: draft.tune else usual_tune,
    calls: draft.calls,
  }
}
