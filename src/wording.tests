import ./samples

test "the details can come in any order" {
  expected = Figure.allemande(:neighbors, :right, 3)
  expect figure("neighbors allemande right 1 1/2") == expected
  expect figure("allemande your neighbor by the right hand, 1½") == expected
}

test "amounts are in turns or in places" {
  expect figure("circle left") == :circle(:left, 4)
  expect figure("circle left 3/4") == :circle(:left, 3)
  expect figure("circle left 3 places") == :circle(:left, 3)
  expect figure("right hand star 1 1/4") == :star(:right, 5)
  expect figure("robins do-si-do twice") == :do_si_do(:robins, 4)
  expect figure("half a hey across") == :hey(:across, 1)
}

test "a figure's name can have several words" {
  expect figure("balance the ring") == :balance_ring
  expect figure("right and left through") == :right_and_left_through(none)
  expect figure("swap places with your partner") == :swap(:partners)
  expect figure("california twirl") == :california_twirl(:partners)
  expect figure("robins chain across") == :chain(:across)
}

test "no word is silently ignored" {
  expect figure("moonwalk") fails Error.unknown_figure(:sicilian)
  expect figure("swing your shadow") fails Error.unknown_word("shadow")
  expect figure("circle left right") fails Error.repeated("right")
  expect figure("swing") fails Error.missing(:who)
  expect figure("star") fails Error.missing(:side)
  expect figure("larks chain") fails Error.unwanted(:who)
  expect figure("swing partner twice") fails Error.unwanted(:amount)
  expect figure("circle left across") fails Error.unwanted(:axis)
}

test "\"two times\" doesn't call on the twos" {
  expect figure(each("do-si-do two times", "california twirl two times")) fails Error.unknown_word(
    "two"
  )
}

test "an amount has to end on a place" {
  expect figure("larks allemande left 3/4") fails Error.between_places
  expect figure("circle left 0") fails Error.between_places
  expect figure("circle left 2/3") fails Error.unknown_word("2/3")
  expect figure("larks allemande left 2 places") fails Error.unknown_word("places")
}

fn amount(quarters: Int) -> Text {
  whole = ["", "once", "twice"][quarters / 4]
  fraction = ["", "1/4", "1/2", "3/4"][quarters % 4]
  if whole == "" or fraction == "" { "{whole}{fraction}" } else { "{quarters / 4} {fraction}" }
}

fn way(axis: Axis?) -> Text { "{axis?.name else ""}" }

// The words that README.md gives for the figure.
fn called(named: Figure) -> Text {
  match named {
    :circle(side, places) => "circle {side.name} {amount(places)}"
    :star(side, places) => "star {side.name} {places} places"
    :allemande(who, side, halves) => "{who.name} allemande {side.name} {amount(2 * halves)}"
    :do_si_do(who, halves) => "{who.name} do-si-do {amount(2 * halves)}"
    :swap(who) => "{who.name} swap places"
    :swing(who) => "{who.name} swing"
    :balance(who) => "{who.name} balance"
    :california_twirl(who) => "{who.name} california twirl"
    :balance_ring => "balance the ring"
    :petronella => "petronella"
    :turn_alone => "turn alone"
    :forward_and_back(axis) => "forward and back {way(axis)}"
    :pass_through(axis) => "pass through {way(axis)}"
    :right_and_left_through(axis) => "right and left through {way(axis)}"
    :chain(axis) => "robins chain {way(axis)}"
    :hey(axis, halves) => "hey {amount(2 * halves)} {way(axis)}"
    :at_once(first, second) => "{called(first)} while {called(second)}"
    :big_circle(side) => "circle {side.name}"
    :role_forward_and_back(role) => "{role.name}s forward and back"
    :promenade(who) => "{who.name} promenade"
    :grand_right_and_left(who, count) => "{who.name} grand right and left {count}"
  }
}

// The claims about figures start from what's read here.
test "every form of every figure is read from its words" {
  for named in samples.all_figures() { expect figure(called(named)) == named }
}

test "the record of encounters names each figure by words from its call" {
  for named in samples.all_figures() + samples.mixer_figures() {
    expect called(named).contains(named.short_name(samples.lark(1)))
  }
}

// Ways that a caller might say how far a figure goes, whether or not they're understood.
fn spoken_amounts() -> List<Text> {
  numbers = ["one", "two", "three", "four", "1", "2", "once", "twice", "half", "a full"]
  numbers.flat_map(number => {
    ["", "times", "times around", "half", "1/2", "places"].map(unit => "{number} {unit}")
  })
}

fn who_dances(named: Figure) -> Who? {
  match named {
    :allemande(who, ..) | :do_si_do(who, _) | :swap(who) | :swing(who) | :balance(who) => who
    :california_twirl(who) => who
    else => none
  }
}

test "saying how far a figure goes never chooses who dances it" {
  words = "{each(Name.all).words} {each("", "left")}"
  unsaid = who_dances(figure(words)) catch _ { none }
  for how_far in spoken_amounts() {
    named = figure("{words} {how_far}") catch _ { continue }
    expect who_dances(named) == unsaid
  }
}

test "every form of a mixer's figures is read from its words" {
  for named in samples.mixer_figures() { expect figure(called(named), :mixer) == named }
  expect figure("grand right and left 6", :mixer) == :grand_right_and_left(:partners, 6)
  expect figure("promenade your neighbor", :mixer) == :promenade(:neighbors)
}

test "each formation refuses the forms that only the other has" {
  (sicilian, mixer) = (samples.all_figures(), samples.mixer_figures())
  for named in sicilian {
    if not mixer.has(named) { expect figure(called(named), :mixer) fails _ }
  }

  // In a Sicilian circle, "circle left" is a circle of four.
  for named in mixer {
    if not sicilian.has(named) and named is not :big_circle(_) {
      expect figure(called(named), :sicilian) fails _
    }
  }
}

test "a figure that doesn't suit the formation is told why" {
  expect figure("partners promenade", :sicilian) fails Error.only_in(:mixer)
  expect figure("robins chain", :mixer) fails Error.only_in(:sicilian)
  expect figure(
    each("promenade", "larks swing", "ones grand right and left 2"),
    :mixer,
  ) fails Error.needs_pairs
  expect figure("partners forward and back", :mixer) fails Error.needs_role
  expect figure("forward and back across", :mixer) fails Error.unwanted(:axis)
  expect figure("circle left once", :mixer) fails Error.unwanted(:amount)
}

test "a grand right and left has 1 to 32 hands" {
  expect figure("grand right and left 3 4", :mixer) fails Error.repeated("4")
  expect figure("grand right and left 3 1/2", :mixer) fails Error.unwanted(:amount)
  for count in ["", "0", "33", "1/2", "twice", "full"] {
    expect figure("grand right and left {count}", :mixer) fails Error.needs_hands
  }
}

test "an unknown figure is answered with just those that the formation has" {
  (name, formation) = (each(Name.all), each(Formation.all))
  var is_danced = true
  _ = figure(name.words, formation) catch e { is_danced = e is not :only_in(_) }
  expect Error.unknown_figure(formation).message().contains(name.words) == is_danced
}

test "\"while\" joins two figures just when they're for two separate pairs" {
  separate = [(Who.ones, Who.twos), (:twos, :ones), (:larks, :robins), (:robins, :larks)]
  for first in samples.all_figures() {
    for second in samples.all_figures() {
      words = "{called(first)} while {called(second)}"
      (some(who), some(others)) = (who_dances(first), who_dances(second)) else {
        expect figure(words) fails Error.not_for_two
        continue
      }

      if separate.has((who, others)) {
        expect figure(words) == :at_once(first, second)
      } else {
        expect figure(words) fails Error.shares_dancers
      }
    }
  }
}

test "each side of a \"while\" is worded as it would be alone, and takes nothing from the other" {
  expect figure("swing the ones,while the twos allemande 1½ by the left hand")
    == :at_once(:swing(:ones), :allemande(:twos, :left, 3))
  expect figure("ones swing while do-si-do") fails Error.missing(:who)
  expect figure("ones allemande left while twos allemande") fails Error.missing(:side)
  expect figure("ones swing while california twirl") fails Error.shares_dancers
  expect figure("ones swing meanwhile") fails Error.unknown_word("meanwhile")
}

test "a call has one \"while\", with a figure on each side" {
  words = each(
    "while",
    "ones swing while",
    "while twos swing",
    "ones swing while the",
    "ones swing while while twos swing",
    "ones swing while twos swing while",
    "ones swing while twos swing while ones balance",
  )
  expect figure(words) fails Error.needs_two_figures
}

test "a mixer has no \"while\"" {
  words = each("ones swing while twos swing", "partners swing while neighbors balance", "while")
  expect figure(words, :mixer) fails Error.while_in_mixer
}

// What the call is read as, or else why it's refused.
fn reading(call: Str, formation: Formation = :sicilian) -> Text {
  "{figure(call, formation)}" catch e { e.message() }
}

fn asks_what_it_counts(call: Str, formation: Formation = :sicilian) -> Bool {
  answer = reading(call, formation)
  answer.contains("3 places") and answer.contains("2 times")
}

test "a circle's or a star's number of 2 or more is read only if the next word says what it counts" {
  (name, number) = (each("circle", "star"), each("2", "3", "4", "04", "12"))
  count = number.to_int() else panic("digits")
  units = Map.of_pairs([
    ("place", count),
    ("places", count),
    ("times", 4 * count),
    ("1/4", 4 * count + 1),
    ("½", 4 * count + 2),
    ("half", 4 * count + 2),
    ("3/4", 4 * count + 3),
  ])

  // The number goes at each position among the other words, with each word after it.
  others = ["", "the places", "a half", "around times", "dancers", "twice", "3 places"]
  for next in units.keys() + fillers.filter(word => word != "times") + others {
    for call in ["# {name} left", "{name} # left", "{name} left #", "left hand # {name}"] {
      words = call.replace("#", "{number} {next}")
      match units.get(next) {
        some(places) =>
          expect figure(words) is :circle(:left, read) | :star(:left, read) and read == places
        none => expect asks_what_it_counts(words)
      }
    }
  }

  for unit in units.keys() { expect asks_what_it_counts("{number} {name} {unit} left") }
  expect asks_what_it_counts("{name} left 3 places {number}")
  expect asks_what_it_counts("{name} left {number}{"0".repeat(30)}")
}

test "only a circle of four or a star is asked what its number counts" {
  expect figure(each("circle left 1", "circle 01 left", "circle left 1 around"))
    == :circle(:left, 4)
  expect figure("star twice right") == :star(:right, 8)
  expect figure("larks allemande 2 left") == :allemande(:larks, :left, 4)
  expect figure("hey 3") == :hey(none, 6)
  expect figure("circle left 2 2/3") fails Error.unknown_word("2/3")
  expect figure("circle left 2 times while ones swing") fails Error.not_for_two
  for name in Name.all {
    words = "partners {name.words} 3 left"
    expect asks_what_it_counts(words) == (name is :circle | :star)
    expect not asks_what_it_counts(words, :mixer)
  }
}

test "a call with several mistakes is refused for a bare number first, and then from left to right" {
  expect figure("circle sideways 4 left") fails Error.bare_number("4")
  expect figure("star left right 3") fails Error.bare_number("3")
  expect figure("circle sideways left right") fails Error.unknown_word("sideways")
  expect figure("circle left right sideways") fails Error.repeated("right")
  expect figure("moonwalk 4") fails Error.unknown_figure(:sicilian)
}

test "beside a \"while\", a bare number isn't asked about, and the first side is judged first" {
  expect figure("circle 4 left while ones swing") fails Error.not_for_two
  expect figure("circle 4 while ones swing") fails Error.missing(:side)
  expect figure("moonwalk while ones balance and swing") fails Error.unknown_figure(:sicilian)
  expect figure("ones balance and the swing while moonwalk") fails Error.not_for_two
}

test "a number that's too large is an unknown word, even with what it counts" {
  number = each("4294967296", "9".repeat(30))
  expect figure("circle left {number} places") fails Error.unknown_word(number)
  expect figure("grand right and left 4294967296", :mixer) fails Error.needs_hands
}

test "\"swap\" can be followed by \"places\" once, or twice beside a \"while\"" {
  expect figure("ones swap your places") == :swap(:ones)
  expect figure("ones swap places places") fails Error.unknown_word("places")
  expect figure("ones swap places places while twos swing") == :at_once(:swap(:ones), :swing(:twos))
  expect figure("ones swap places places places while twos swing") fails Error.unknown_word(
    "places"
  )
}
