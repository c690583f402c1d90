// A caller's card: a title, the formation, the length of the tune, and one call on each line.
import ./figures { Figure, Formation }
import ./wording { BalanceAndSwing }

pub type Beats = u32 where it >= 1

// How many times a card is danced through.
pub type Times = u32 where it >= 1, "must be at least 1"

// Whom a call can move on to, by ending with "to new neighbors" or "to new partners".
pub type Progression = neighbors | partners

pub data Call {
  line: Int,
  beats: Beats,
  words: Text,
  figure: Figure,
  moves_on: Progression? = none,
  shares_beats: Bool = false,  // A balance on the same line took some of the beats.
}

pub data Card { title: Text, tune: Beats, calls: List<Call>, formation: Formation = :sicilian }

// The beats that the calls add up to, if that isn't the tune's length.
pub fn Card.miscount(self) -> Int? {
  beats = @calls.sum(call => Int(call.beats))
  if beats == @tune { none } else { beats }
}

pub type Error = bad_line(Int, Mistake) | no_calls

pub type Mistake =
  | no_beats
  | bad_tune
  | bad_formation
  | twice(Text)
  | no_time_to_swing
  | cant_move_on(Progression)
  | words(wording.Error)

pub fn Error.message(self) -> Text {
  match self {
    :bad_line(line, mistake) => "line {line}: {mistake.message()}"
    :no_calls => "the dance has no figures"
  }
}

fn Mistake.message(self) -> Text {
  match self {
    :no_beats => "a call starts with its number of beats, as in \"8 circle left\""
    :bad_tune => "expected the tune's number of beats, as in \"beats: 64\""
    :bad_formation => "expected \"formation: mixer\" or \"formation: sicilian\""
    :twice(heading) => "\"{heading}\" is given twice"
    :no_time_to_swing => "a balance takes {balance_beats} beats, which leaves none for the swing"
    :cant_move_on(:neighbors) => "in a mixer, only a figure for pairs can go \"to new neighbors\""
    :cant_move_on(:partners) => "\"to new partners\" needs \"formation: mixer\""
    :words(error) => error.message()
  }
}

const usual_tune = 64
const balance_beats = 4

fn read_beats(digits: Str) -> Beats? { Beats.of(try digits.parse_digits(10)) }

// The figure's own words, and whom it moves on to.
fn cut_progression(words: Str) -> (Str, Progression?) {
  for progression in Progression.all {
    for whom in [progression.name, progression.name.trim_suffix("s")] {
      if words.strip_suffix(" to new {whom}") is some(plain) { return (plain, progression) }
    }
  }

  (words, none)
}

fn can_move_on(formation: Formation, figure: Figure, progression: Progression) -> Bool {
  match progression {
    :neighbors => formation is :sicilian or figure.who() is not none
    :partners => formation is :mixer
  }
}

fn read_call(line: Int, beats: Beats, words: Str, formation: Formation) -> Call {
  (plain, moves_on) = cut_progression(words)
  figure = wording.figure(plain, formation) catch e { fail Mistake.words(e) }
  if moves_on is some(progression) and not can_move_on(formation, figure, progression) {
    fail Mistake.cant_move_on(progression)
  }

  Call { line, beats, words, figure, moves_on }
}

// The balance takes the first four beats, and the same dancers swing for the rest.
fn read_balance_and_swing(
  line: Int,
  beats: Beats,
  words: BalanceAndSwing,
  formation: Formation,
) -> List<Call> {
  claim if succeeds {
    result is [first, second]
      and first.figure is :balance(who)
      and second.figure == :swing(who)
      and first.beats == 4
      and first.beats + second.beats == beats
      and first.moves_on is none
      and second.shares_beats
  }

  rest = Beats.of(Int(beats) - balance_beats) else fail Mistake.no_time_to_swing
  swing = read_call(line, rest, words.swing, formation)
  :swing(who) = swing.figure else panic("no other figure has the word \"swing\"")
  [
    Call {
      line,
      beats: balance_beats,
      words: words.balance.cut_text(" to new ").0,
      figure: :balance(who),
    },
    Call { ..swing, shares_beats: true },
  ]
}

// A line is one call, except that "balance and swing" is two.
fn read_calls(line: Int, text: Str, formation: Formation) -> List<Call> {
  parts = text.words().list()
  beats = read_beats(parts[0]) else fail Mistake.no_beats
  words = parts[1..].join(" ").lower_ascii()
  if BalanceAndSwing.of(words) is some(both) {
    return read_balance_and_swing(line, beats, both, formation)
  }

  [read_call(line, beats, words, formation)]
}

// What a line of the card says, without its heading, its comment or any spaces at the ends.
type Line = blank | title(Str) | tune(Str) | formation(Str) | calls(Str)

fn without_comment(text: Str) -> Str { text.cut('#').0.trim() }

fn Line.of(text: Str) -> Line {
  if text.trim().cut(':') is (heading, some(value)) {
    match heading.lower_ascii() {
      "title" => return :title(value.trim())  // A title can have a # in it, as in "Reel #2".
      "beats" => return :tune(without_comment(value))
      "formation" => return :formation(without_comment(value))
      else => {}
    }
  }

  content = without_comment(text)
  if content.is_empty() { :blank } else { :calls(content) }
}

// The formation can be on any line, and the calls can't be read without it. So one that isn't known
// is refused ahead of any other mistake.
fn find_formation(lines: [Line]) -> Formation {
  for index, line in lines {
    :formation(name) = line else continue
    return Formation.from_name(name.lower_ascii())
      else fail Error.bad_line(index + 1, :bad_formation)
  }

  :sicilian
}

// What's been read so far.
type Draft {
  formation: Formation,
  has_formation_line: Bool = false,
  title: Text? = none,
  tune: Beats? = none,
  calls: List<Call> = [],
}

fn Draft.add_line(edit self, number: Int, line: Line) {
  match line {
    :blank => {}
    :title(title) => {
      if @title is not none { fail Mistake.twice("title") }
      @title = title
    }
    :tune(digits) => {
      if @tune is not none { fail Mistake.twice("beats") }
      @tune = read_beats(digits) else fail Mistake.bad_tune
    }
    :formation(_) => {
      if @has_formation_line { fail Mistake.twice("formation") }
      @has_formation_line = true
    }
    :calls(text) => @calls.append(read_calls(number, text, @formation))
  }
}

pub fn read_card(text: Str) -> Card {
  lines = text.trim_prefix("\u{feff}").lines().map(line => Line.of(line))
  var draft = Draft { formation: find_formation(lines) }
  for index, line in lines {
    draft.add_line(index + 1, line) catch e { fail Error.bad_line(index + 1, e) }
  }

  if draft.calls.is_empty() { fail Error.no_calls }
  Card {
    title: draft.title else "Untitled dance",
    tune: draft.tune else usual_tune,
    calls: draft.calls,
    formation: draft.formation,
  }
}
