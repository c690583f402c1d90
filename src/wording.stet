// Reads a figure from a caller's words, such as "neighbors allemande right 1 1/2". The words around
// the figure's name can come in any order.
import ./dancers { Side }
import ./figures { Axis, Count, Figure, Formation, Hands, Who }

pub type Error =
  | unknown_figure(Formation)
  | only_in(Formation)
  | unknown_word(Text)
  | repeated(Text)  // This word says something that an earlier one has settled.
  | missing(Detail)
  | unwanted(Detail)
  | between_places
  | bare_number(Text)  // This could count dancers, places or times round.
  | needs_pairs
  | needs_role
  | needs_hands
  | while_in_mixer
  | needs_two_figures
  | not_for_two
  | shares_dancers

pub table Detail | meaning: Str {
  who            | "who dances it (partners, neighbors, larks, robins, ones or twos)"
  side           | "left or right"
  axis           | "along or across"
  amount         | "how far it goes"
}

pub fn Error.message(self) -> Text {
  match self {
    :unknown_figure(formation) => {
      names = Name.all.filter(name => name.only_in is none or name.only_in == formation)
      "no figure is named here. The figures are: {names.map(name => name.words).join(", ")}"
    }
    :only_in(formation) => "this figure needs \"formation: {formation.name}\""
    :unknown_word(word) => "\"{word}\" has no meaning in this figure"
    :repeated(word) => "\"{word}\" repeats or contradicts an earlier word"
    :missing(detail) => "this figure has to say {detail.meaning}"
    :unwanted(detail) => "this figure can't say {detail.meaning}"
    :between_places => "that amount doesn't take the dancers to a place"
    :bare_number(number) =>
      "\"{number}\" has to say what it counts, as in \"3 places\" or \"2 times\""
    :needs_pairs => "in a mixer, this figure has to say partners or neighbors"
    :needs_role => "in a mixer, this figure is for everyone, or for larks or robins"
    :needs_hands => "this figure has to say how many hands, from 1 to {figures.most_hands}"
    :while_in_mixer => "\"while\" needs \"formation: sicilian\""
    :needs_two_figures => "a call can have one \"while\", with a figure on each side of it"
    :not_for_two => "each side of \"while\" has to be one of these: allemande, do-si-do, swap, balance, swing, california twirl"
    :shares_dancers => "nobody can dance two figures at once, so \"while\" has to join ones and twos, or larks and robins"
  }
}

// A name that contains another has to come before it.
table Name               | words: Str               | only_in: Formation? {
  allemande              | "allemande"              | none
  balance_ring           | "balance ring"           | none
  balance                | "balance"                | none
  california_twirl       | "california twirl"       | :sicilian
  chain                  | "chain"                  | :sicilian
  circle                 | "circle"                 | none
  do_si_do               | "do si do"               | none
  forward_and_back       | "forward and back"       | none
  grand_right_and_left   | "grand right and left"   | :mixer
  hey                    | "hey"                    | :sicilian
  pass_through           | "pass through"           | :sicilian
  petronella             | "petronella"             | :sicilian
  promenade              | "promenade"              | :mixer
  right_and_left_through | "right and left through" | :sicilian
  star                   | "star"                   | :sicilian
  swap                   | "swap"                   | none
  swing                  | "swing"                  | none
  turn_alone             | "turn alone"             | :sicilian
}

// Only a figure that goes round the square can count its amount in places.
fn Name.has_places(self) -> Bool { self is :circle | :star }

// Puts spaces between all the words, and fractions in digits.
fn spaced(call: Str) -> Text {
  call
    .replace("-si-", " si ")
    .replace(",", " ")
    .replace("¼", " 1/4")
    .replace("½", " 1/2")
    .replace("¾", " 3/4")
}

// What a word says by itself, whichever figure it's in.
type Meaning =
  | who(Who)
  | side(Side)
  | axis(Axis)
  | digits(Int?)  // This has none if it's too large for an Int.
  | spelled_number(Int)
  | fraction(quarters: Int?)  // This has none if it isn't one that a figure can go, such as 2/3.
  | places
  | times
  | other

fn meaning_of(word: Str) -> Meaning {
  if word.bytes.all(c => c.is_digit()) { return :digits(word.parse_digits(10)) }
  if Side.from_name(word) is some(side) { return :side(side) }
  if Axis.from_name(word) is some(axis) { return :axis(axis) }
  if who_named(word) is some(who) { return :who(who) }
  match word {
    "once" | "full" => :spelled_number(1)
    "twice" => :spelled_number(2)
    "1/4" => :fraction(1)
    "1/2" | "half" => :fraction(2)
    "3/4" => :fraction(3)
    "place" | "places" => :places
    "times" => :times
    else => if word.has('/') { :fraction(none) } else { :other }
  }
}

// "Partner" means the partners, but "one" and "two" are numbers, as in "two times".
fn who_named(word: Str) -> Who? {
  if word is "one" | "two" { return none }
  Who.from_name(word) else Who.from_name("{word}s")
}

// `written_next` is the meaning of the very next word in the call, even if that's a filler.
type Word { text: Str, meaning: Meaning, written_next: Meaning }

// It's a number of 2 or more that isn't directly followed by what it counts.
fn Word.is_bare_number(self) -> Bool {
  is_several = @meaning is :digits(number) and number is not (some(0) | some(1))
  is_several and @written_next is not (:places | :times | :fraction(_))
}

const fillers = ["the", "your", "with", "by", "a", "hand", "times", "around"]

// The words that matter, from a call that's been `spaced`.
fn read_words(call: Str) -> List<Word> {
  written = call.words().list()
  meanings = written.map(text => meaning_of(text))
  var words = List<Word>()
  for at, text in written {
    if fillers.has(text) { continue }
    words.push(Word { text, meaning: meanings[at], written_next: meanings.get(at + 1) else :other })
  }

  shorten_swaps(words)
}

// "Swap places" is the figure that's named "swap".
fn shorten_swaps(take words: List<Word>) -> List<Word> {
  var follows_swap = false
  words.retain(word => {
    is_spare = follows_swap and word.text == "places"
    follows_swap = word.text == "swap"
    not is_spare
  })

  words
}

// A figure's name, and the other words that go with it.
type Phrase { name: Name, others: List<Word> }

fn Phrase.of(take words: List<Word>, formation: Formation) -> Phrase {
  texts = words.map(word => word.text)
  for name in Name.all {
    parts = name.words.words().list()
    for at, text in texts {
      if text == parts[0] and texts[at..].first_items(parts.size) == parts {
        words.remove_range(at, at + parts.size)
        return Phrase { name, others: words }
      }
    }
  }

  fail Error.unknown_figure(formation)
}

// A figure takes the details that it uses, so any that are left over were a mistake.
type Details {
  who: Who? = none,
  side: Side? = none,
  axis: Axis? = none,
  quarters: Int? = none,
  hands: Hands? = none,
}

fn settle<T>(edit detail: T?, take value: T, word: Word) {
  if detail is not none { fail Error.repeated(word.text) }
  detail = value
}

fn Details.of(phrase: Phrase) -> Details {
  var details = Details {}, at = 0
  while phrase.others.get(at) is some(word) {
    at += 1
    match word.meaning {
      :who(who) => settle(edit details.who, who, word)
      :side(side) => settle(edit details.side, side, word)
      :axis(axis) => settle(edit details.axis, axis, word)
      :fraction(some(quarters)) => settle(edit details.quarters, quarters, word)
      :digits(some(number)) if phrase.name is :grand_right_and_left => {
        count = Hands.of(number) else fail Error.needs_hands
        settle(edit details.hands, count, word)
      }
      :digits(some(number)) | :spelled_number(number) if u32.of(number) is not none => {
        (quarters, more_words) = match phrase.others.get(at)?.meaning {
          :places if phrase.name.has_places() => (number, 1)
          :fraction(some(fraction)) => (4 * number + fraction, 1)
          else => (4 * number, 0)
        }

        at += more_words
        settle(edit details.quarters, quarters, word)
      }
      else => fail Error.unknown_word(word.text)
    }
  }

  details
}

fn Details.take_who(edit self) -> Who { @who.take() else fail Error.missing(:who) }

fn Details.take_side(edit self) -> Side { @side.take() else fail Error.missing(:side) }

// Counts the amount in units of `quarters_each`. With no amount, a figure goes once round.
fn Details.take_count(edit self, quarters_each: Int) -> Count {
  require quarters_each > 0

  quarters = @quarters.take() else 4
  if quarters % quarters_each != 0 { fail Error.between_places }
  Count.of(quarters / quarters_each) else fail Error.between_places
}

fn Details.take_sicilian_figure(edit self, name: Name) -> Figure {
  match name {
    :allemande => :allemande(@take_who(), @take_side(), @take_count(2))
    :balance_ring => :balance_ring
    :balance => :balance(@take_who())
    :california_twirl => :california_twirl(@who.take() else :partners)
    :chain => {
      if @who is :robins { @who = none }  // It's always the robins who chain.
      :chain(@axis.take())
    }
    :circle => :circle(@take_side(), @take_count(1))
    :do_si_do => :do_si_do(@take_who(), @take_count(2))
    :forward_and_back => :forward_and_back(@axis.take())
    :hey => :hey(@axis.take(), @take_count(2))
    :pass_through => :pass_through(@axis.take())
    :petronella => :petronella
    :right_and_left_through => :right_and_left_through(@axis.take())
    :star => :star(@take_side(), @take_count(1))
    :swap => :swap(@take_who())
    :swing => :swing(@take_who())
    :turn_alone => :turn_alone
    :grand_right_and_left | :promenade => fail Error.only_in(:mixer)
  }
}

fn Details.take_pairs(edit self) -> Who {
  if @who is not (:partners | :neighbors) { fail Error.needs_pairs }
  @take_who()
}

fn Details.take_mixer_figure(edit self, name: Name) -> Figure {
  match name {
    :allemande => :allemande(@take_pairs(), @take_side(), @take_count(2))
    :balance_ring => :balance_ring
    :balance => :balance(@take_pairs())
    :circle => :big_circle(@take_side())
    :do_si_do => :do_si_do(@take_pairs(), @take_count(2))
    :forward_and_back => match @who.take() {
      none => :forward_and_back(none)
      :larks => :role_forward_and_back(:lark)
      :robins => :role_forward_and_back(:robin)
      else => fail Error.needs_role
    }
    :grand_right_and_left => {
      who = if @who is none { Who.partners } else { @take_pairs() }
      :grand_right_and_left(who, @hands else fail Error.needs_hands)
    }
    :promenade => :promenade(@take_pairs())
    :swap => :swap(@take_pairs())
    :swing => :swing(@take_pairs())
    else => fail Error.only_in(:sicilian)
  }
}

fn Details.leftover(self) -> Detail? {
  if @who is not none { return :who }
  if @side is not none { return :side }
  if @axis is not none { return :axis }
  if @quarters is not none { :amount } else { none }
}

fn Phrase.figure(self, formation: Formation) -> Figure {
  var details = Details.of(self)
  named = match formation {
    :sicilian => details.take_sicilian_figure(@name)
    :mixer => details.take_mixer_figure(@name)
  }

  if details.leftover() is some(detail) { fail Error.unwanted(detail) }
  named
}

fn Word.is_while(self) -> Bool { @text == "while" }

// The words of the two calls that a "balance and swing" stands for.
pub data BalanceAndSwing { balance: Text, swing: Text }

// A call with a "while" is never one, since its sides are read separately.
pub fn BalanceAndSwing.of(call: Str) -> BalanceAndSwing? {
  both = "balance and swing"
  if not call.contains(both) or read_words(spaced(call)).any(word => word.is_while()) {
    return none
  }

  BalanceAndSwing { balance: call.replace(both, "balance"), swing: call.replace(both, "swing") }
}

fn single_figure(take words: List<Word>, formation: Formation) -> Figure {
  phrase = Phrase.of(words, formation)

  // A number that might count places is asked about ahead of any other mistake in the details.
  if formation is :sicilian and phrase.name.has_places() {
    if phrase.others.first_where(word => word.is_bare_number()) is some(number) {
      fail Error.bare_number(number.text)
    }
  }

  phrase.figure(formation)
}

// Reads one side of a "while".
fn figure_for_two(side: [Word]) -> Figure {
  if side.is_empty() { fail Error.needs_two_figures }
  call = side.map(word => word.text).join(" ")
  if BalanceAndSwing.of(call) is not none { fail Error.not_for_two }

  // Shortening it again lets a side say "swap places places", which a whole call can't.
  named = Phrase.of(shorten_swaps(side), :sicilian).figure(:sicilian)
  if not named.is_for_two() { fail Error.not_for_two }
  named
}

// `call` is in lower case.
pub fn figure(call: Str, formation: Formation = :sicilian) -> Figure {
  text = spaced(call)
  words = read_words(text)
  if not words.any(word => word.is_while()) { return single_figure(words, formation) }
  if formation is :mixer { fail Error.while_in_mixer }

  [before, after] = words.split_where(word => word.is_while()) else fail Error.needs_two_figures
  (first, second) = (figure_for_two(before), figure_for_two(after))
  if not first.goes_with(second) { fail Error.shares_dancers }
  :at_once(first, second)
}
