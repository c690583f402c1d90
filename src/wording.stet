// Reads a figure from a caller's words, such as "neighbors allemande right 1 1/2". The words around
// the figure's name can come in any order.
import ./dancers { Side }
import ./figures { Axis, Count, Figure, Formation, Hands, Who }

pub type Error =
  | unknown_figure(Formation)
  | only_in(Formation)
  | unknown_word(Text)
  | repeated(Text)  // This word says something that an earlier one has settled.
  | missing(Detail)
  | unwanted(Detail)
  | between_places
  | bare_number(Text)  // This could count dancers, places or times round.
  | needs_pairs
  | needs_role
  | needs_hands
  | while_in_mixer
  | needs_two_figures
  | not_for_two
  | shares_dancers

pub table Detail | meaning: Str {
  who            | "who dances it (partners, neighbors, larks, robins, ones or twos)"
  side           | "left or right"
  axis           | "along or across"
  amount         | "how far it goes"
}

pub fn Error.message(self) -> Text {
  match self {
    :unknown_figure(formation) => {
      names = Name.all.filter(name => name.only_in is none or name.only_in == formation)
      "no figure is named here. The figures are: {names.map(name => name.words).join(", ")}"
    }
    :only_in(formation) => "this figure needs \"formation: {formation.name}\""
    :unknown_word(word) => "\"{word}\" has no meaning in this figure"
    :repeated(word) => "\"{word}\" repeats or contradicts an earlier word"
    :missing(detail) => "this figure has to say {detail.meaning}"
    :unwanted(detail) => "this figure can't say {detail.meaning}"
    :between_places => "that amount doesn't take the dancers to a place"
    :bare_number(number) =>
      "\"{number}\" has to say what it counts, as in \"3 places\" or \"2 times\""
    :needs_pairs => "in a mixer, this figure has to say partners or neighbors"
    :needs_role => "in a mixer, this figure is for everyone, or for larks or robins"
    :needs_hands => "this figure has to say how many hands, from 1 to {figures.most_hands}"
    :while_in_mixer => "\"while\" needs \"formation: sicilian\""
    :needs_two_figures => "a call can have one \"while\", with a figure on each side of it"
    :not_for_two => "each side of \"while\" has to be one of these: allemande, do-si-do, swap, balance, swing, california twirl"
    :shares_dancers => "nobody can dance two figures at once, so \"while\" has to join ones and twos, or larks and robins"
  }
}

// A name that contains another has to come before it.
table Name               | words: Str               | only_in: Formation? {
  allemande              | "allemande"              | none
  balance_ring           | "balance ring"           | none
  balance                | "balance"                | none
  california_twirl       | "california twirl"       | :sicilian
  chain                  | "chain"                  | :sicilian
  circle                 | "circle"                 | none
  do_si_do               | "do si do"               | none
  forward_and_back       | "forward and back"       | none
  grand_right_and_left   | "grand right and left"   | :mixer
  hey                    | "hey"                    | :sicilian
  pass_through           | "pass through"           | :sicilian
  petronella             | "petronella"             | :sicilian
  promenade              | "promenade"              | :mixer
  right_and_left_through | "right and left through" | :sicilian
  star                   | "star"                   | :sicilian
  swap                   | "swap"                   | none
  swing                  | "swing"                  | none
  turn_alone             | "turn alone"             | :sicilian
}

// Only a figure that goes round the square can count its amount in places.
fn Name.has_places(self) -> Bool { self is :circle | :star }

const fillers = ["the", "your", "with", "by", "a", "hand", "times", "around"]

// A figure takes the details that it uses, so any that are left over were a mistake.
type Details {
  who: Who? = none,
  side: Side? = none,
  axis: Axis? = none,
  quarters: Int? = none,
  hands: Hands? = none,
}

// "Partner" means the partners, but "one" and "two" are numbers, as in "two times".
fn who_named(word: Str) -> Who? {
  if word is "one" | "two" { return none }
  Who.from_name(word) else Who.from_name("{word}s")
}

fn fraction_in_quarters(word: Str) -> Int? {
  match word {
    "1/4" => 1
    "1/2" | "half" => 2
    "3/4" => 3
    else => none
  }
}

fn whole_number(word: Str) -> u32? {
  match word {
    "once" | "full" => 1
    "twice" => 2
    else => u32.of(try word.parse_digits(10))
  }
}

fn settle<T>(edit detail: T?, take value: T, word: Str) {
  if detail is not none { fail Error.repeated(word) }
  detail = value
}

fn Details.of(words: [Str], name: Name) -> Details {
  var details = Details {}, at = 0
  while at < words.size {
    word = words[at]
    at += 1
    next = words.get(at) else ""
    if who_named(word) is some(who) {
      settle(edit details.who, who, word)
    } else if Side.from_name(word) is some(side) {
      settle(edit details.side, side, word)
    } else if Axis.from_name(word) is some(axis) {
      settle(edit details.axis, axis, word)
    } else if name is :grand_right_and_left and word.parse_digits(10) is some(number) {
      count = Hands.of(number) else fail Error.needs_hands
      settle(edit details.hands, count, word)
    } else if fraction_in_quarters(word) is some(quarters) {
      settle(edit details.quarters, quarters, word)
    } else if whole_number(word) is some(number) {
      var quarters = 4 * Int(number)
      if name.has_places() and next is "place" | "places" {
        quarters = number
        at += 1
      } else if fraction_in_quarters(next) is some(fraction) {
        quarters += fraction
        at += 1
      }

      settle(edit details.quarters, quarters, word)
    } else {
      fail Error.unknown_word(word)
    }
  }

  details
}

fn Details.take_who(edit self) -> Who { @who.take() else fail Error.missing(:who) }

fn Details.take_side(edit self) -> Side { @side.take() else fail Error.missing(:side) }

// Counts the amount in units of `quarters_each`. With no amount, a figure goes once round.
fn Details.take_count(edit self, quarters_each: Int) -> Count {
  require quarters_each > 0

  quarters = @quarters.take() else 4
  if quarters % quarters_each != 0 { fail Error.between_places }
  Count.of(quarters / quarters_each) else fail Error.between_places
}

fn Details.take_sicilian_figure(edit self, name: Name) -> Figure {
  match name {
    :allemande => :allemande(@take_who(), @take_side(), @take_count(2))
    :balance_ring => :balance_ring
    :balance => :balance(@take_who())
    :california_twirl => :california_twirl(@who.take() else :partners)
    :chain => {
      if @who is :robins { @who = none }  // It's always the robins who chain.
      :chain(@axis.take())
    }
    :circle => :circle(@take_side(), @take_count(1))
    :do_si_do => :do_si_do(@take_who(), @take_count(2))
    :forward_and_back => :forward_and_back(@axis.take())
    :hey => :hey(@axis.take(), @take_count(2))
    :pass_through => :pass_through(@axis.take())
    :petronella => :petronella
    :right_and_left_through => :right_and_left_through(@axis.take())
    :star => :star(@take_side(), @take_count(1))
    :swap => :swap(@take_who())
    :swing => :swing(@take_who())
    :turn_alone => :turn_alone
    :grand_right_and_left | :promenade => fail Error.only_in(:mixer)
  }
}

fn Details.take_pairs(edit self) -> Who {
  if @who is not (:partners | :neighbors) { fail Error.needs_pairs }
  @take_who()
}

fn Details.take_mixer_figure(edit self, name: Name) -> Figure {
  match name {
    :allemande => :allemande(@take_pairs(), @take_side(), @take_count(2))
    :balance_ring => :balance_ring
    :balance => :balance(@take_pairs())
    :circle => :big_circle(@take_side())
    :do_si_do => :do_si_do(@take_pairs(), @take_count(2))
    :forward_and_back => match @who.take() {
      none => :forward_and_back(none)
      :larks => :role_forward_and_back(:lark)
      :robins => :role_forward_and_back(:robin)
      else => fail Error.needs_role
    }
    :grand_right_and_left => {
      who = if @who is none { Who.partners } else { @take_pairs() }
      :grand_right_and_left(who, @hands else fail Error.needs_hands)
    }
    :promenade => :promenade(@take_pairs())
    :swap => :swap(@take_pairs())
    :swing => :swing(@take_pairs())
    else => fail Error.only_in(:sicilian)
  }
}

fn Details.leftover(self) -> Detail? {
  if @who is not none { return :who }
  if @side is not none { return :side }
  if @axis is not none { return :axis }
  if @quarters is not none { :amount } else { none }
}

// Puts spaces between all the words, and fractions in digits.
fn spaced(call: Str) -> Text {
  call
    .replace("-si-", " si ")
    .replace(",", " ")
    .replace("¼", " 1/4")
    .replace("½", " 1/2")
    .replace("¾", " 3/4")
}

// The words that matter, with one space before and after each.
fn normalized(call: Str) -> Text {
  words = spaced(call).words().filter(word => not fillers.has(word))
  " {words.join(" ")} ".replace(" swap places ", " swap ")
}

// The first number of 2 or more that isn't directly followed by what it counts. This goes by the
// words as they were written, since "times" is a filler.
fn bare_number(call: Str) -> Text? {
  words = spaced(call).words().list()
  for at, word in words {
    is_several = word.bytes.all(c => c.is_digit()) and word.trim_start_chars("0") is not ("" | "1")
    next = words.get(at + 1) else ""
    is_counted = next is "place" | "places" | "times" | "half" or next.has('/')
    if is_several and not is_counted { return word }
  }

  none
}

fn name_in(call: Str) -> Name? {
  text = normalized(call)
  Name.all.first_where(name => text.contains(" {name.words} "))
}

fn single_figure(call: Str, formation: Formation) -> Figure {
  name = name_in(call) else fail Error.unknown_figure(formation)
  var details =
    Details.of(normalized(call).replace_first(" {name.words} ", " ").words().list(), name)
  named = match formation {
    :sicilian => details.take_sicilian_figure(name)
    :mixer => details.take_mixer_figure(name)
  }

  if details.leftover() is some(detail) { fail Error.unwanted(detail) }
  named
}

// The call's words, split at each "while".
fn sides(call: Str) -> List<Text> {
  normalized(call).words().list().split_where(word => word == "while").map(side => side.join(" "))
}

pub fn has_while(call: Str) -> Bool { normalized(call).contains(" while ") }

fn figure_for_two(side: Str) -> Figure {
  if side.is_empty() { fail Error.needs_two_figures }
  if side.contains("balance and swing") { fail Error.not_for_two }
  named = single_figure(side, :sicilian)
  if not named.is_for_two() { fail Error.not_for_two }
  named
}

// `call` is in lower case.
pub fn figure(call: Str, formation: Formation = :sicilian) -> Figure {
  if not has_while(call) {
    has_places = formation is :sicilian and name_in(call) is some(name) and name.has_places()
    if has_places and bare_number(call) is some(number) { fail Error.bare_number(number) }
    return single_figure(call, formation)
  }

  if formation is :mixer { fail Error.while_in_mixer }

  [before, after] = sides(call) else fail Error.needs_two_figures
  (first, second) = (figure_for_two(before), figure_for_two(after))
  if not first.goes_with(second) { fail Error.shares_dancers }
  :at_once(first, second)
}
