import ../samples { home }
import ./hands { Hand }

fn after(figures: [Figure]) -> Foursome {
  var four = home()
  for figure in figures {
    for step in figure.steps(four, 8) { four = four.after(step) }
  }

  four
}

// The square as square.stet draws it, with the inner lane first.
fn Foursome.sketch(self) -> Text {
  arrows = ["→", "↗", "↑", "↖", "←", "↙", "↓", "↘"]
  marks = square.by_corner(corner => {
    dancer = @dancers[corner]
    "{dancer.role.title[..1]}{dancer.couple + 1}{arrows[@facings[corner]]}"
  })

  "{marks[1]} {marks[0]} / {marks[2]} {marks[3]}"
}

expect home().sketch() == "L1→ R2← / R1→ L2←"

test "circles and stars move everyone round" {
  expect after([:circle(:left, 1)]).sketch() == "R1↘ L1↙ / L2↗ R2↖"
  expect after([:circle(:right, 3)]) == after([:circle(:left, 1)])
  expect after([:star(:right, 1)]) == after([:circle(:left, 1)])
  expect after([:star(:left, 4)]).dancers == home().dancers
}

test "an odd number of half turns trades places" {
  expect after([:swap(:partners)]).sketch() == "R1↓ L2↓ / L1↑ R2↑"
  expect after([:allemande(:larks, :left, 3)]).sketch() == "L2↘ R2← / R1→ L1↖"
  expect after([:do_si_do(:neighbors, 3)]).sketch() == "R2← L1→ / L2← R1→"
  expect after([:do_si_do(:neighbors, 2)]) == home()
}

test "a swing ends facing the other two, with the robin on the right" {
  expect after([:swing(:neighbors)]).sketch() == "R2↓ L1↓ / L2↑ R1↑"
  expect after([:swing(:partners)]) == home()
  expect after([:swap(:partners), :swing(:ones)]).sketch() == "L1→ L2↓ / R1→ R2↑"
}

test "some figures need their dancers to stand next to each other" {
  expect after([:swap(:ones), :swing(:neighbors)]) fails Misfit.diagonal(..)
  expect after([:swap(:ones), :allemande(:neighbors, :right, 2)]) fails Misfit.diagonal(..)
  expect after([:swing(:larks)]) fails Misfit.same_role(..)
}

test "an allemande joins the hands that it names" {
  [step] = Figure.allemande(:neighbors, :left, 2).steps(home(), 8) else panic("one step")
  expect step.grip.held_by(Hand { corner: 1, side: :left }) == Hand { corner: 0, side: :left }
  expect step.pull(1) == steps.Pull { side: :left, mate: 0 }
  expect step.brings_together(1, 0) and not step.brings_together(1, 2)
}

test "passing through goes the way that the dancers face, unless the call says" {
  expect after([:pass_through(none)]).sketch() == "R2← L1→ / L2← R1→"
  expect after([:pass_through(:across)]).sketch() == "R1↑ L2↑ / L1↓ R2↓"
  expect after([:swing(:neighbors), :pass_through(none)]).sketch() == "L2↑ R1↑ / R2↓ L1↓"
  expect after([:circle(:left, 3), :pass_through(none)]).sketch() == "L2← R2→ / R1← L1→"
}

test "a chain trades the robins, and a right and left through or half a hey trades everyone" {
  expect after([:chain(none)]).sketch() == "L1→ R1← / R2→ L2←"
  expect after([:swing(:neighbors), :chain(none)]).sketch() == "R1↓ L1↓ / L2↑ R2↑"
  expect after([:right_and_left_through(none)]).sketch() == "L2→ R1← / R2→ L1←"
  expect after([:hey(none, 1)]) == after([:right_and_left_through(none)])
  expect after([:hey(none, 2)]) == home()
}

test "couples' figures need a robin on each lark's right" {
  expect after([:chain(:across)]) fails Misfit.robin_on_left(..)
  expect after([:swap(:ones), :hey(none, 1)]) fails Misfit.robin_on_left(..)
  expect after([:swap(:ones), :chain(:across)]) fails Misfit.same_role(..)
  expect after([:turn_alone, :california_twirl(:partners)]) fails Misfit.robin_on_left(..)
}

test "twirls and turns on the spot" {
  expect after([:california_twirl(:partners)]).sketch() == "R1← L2→ / L1← R2→"
  expect after([:turn_alone]).sketch() == "L1← R2→ / R1← L2→"
  expect after([:balance_ring, :petronella]) == after([:circle(:right, 1)])
}

test "couples go forward and back holding their nearer hands" {
  [step] = Figure.forward_and_back(none).steps(home(), 8) else panic("one step")
  expect step.grip.held_by(Hand { corner: 1, side: :right }) == Hand { corner: 2, side: :left }
}

test "two pairs can dance different figures at once" {
  expect after([:at_once(:california_twirl(:ones), :balance(:twos))]).sketch()
    == "R1← R2↓ / L1← L2↑"
}

test "two figures can't both use the diagonals, though either could alone" {
  (larks, robins) = (Figure.allemande(:larks, :left, 2), Figure.do_si_do(:robins, 2))
  expect misfit(:at_once(larks, robins), home()) == :both_diagonals
  expect misfit(:at_once(robins, larks), home()) == :both_diagonals
  expect misfit(:at_once(robins, :swing(:larks)), home()) is :same_role(..)
}

fn misfit(figure: Figure, four: Foursome) -> Misfit? {
  _ = figure.steps(four, 8) catch e { return e }
  none
}

// Whoever dances `alone` does just the same in `together`. Returns how many of them there are.
fn expect_same_part(alone: Step, together: Step, four: Foursome) -> Int {
  dancing = square.corners.filter(corner => alone.opening[corner] is not none)
  for corner in dancing {
    expect four.after(together).dancers[corner] == four.after(alone).dancers[corner]
    expect four.after(together).facings[corner] == four.after(alone).facings[corner]
    expect together.opening[corner] == alone.opening[corner]
    expect together.pull(corner) == alone.pull(corner)
    for side in Side.all {
      hand = Hand { corner, side }
      expect together.grip.held_by(hand) == alone.grip.held_by(hand)
    }

    for other in square.corners {
      expect together.brings_together(corner, other) == alone.brings_together(corner, other)
    }
  }

  dancing.size
}

test "from every way to stand, each pair dances or is refused as it would be alone" {
  is_reversed = each(false, true)
  var danced = 0
  for figure in samples.figures_at_once() {
    :at_once(a, b) = figure else panic("two figures")
    (first, second) = if is_reversed { (b, a) } else { (a, b) }
    both = Figure.at_once(first, second)
    for four in samples.all_foursomes() {
      if (misfit(first, four) else misfit(second, four)) is some(expected) {
        expect misfit(both, four) == expected
        continue
      }

      (one, other) = (first.steps(four, 8)[0], second.steps(four, 8)[0])
      if one.brings_together(0, 2) or other.brings_together(0, 2) {
        expect misfit(both, four) == :both_diagonals
        continue
      }

      [together] = both.steps(four, 8) else panic("one step")
      expect expect_same_part(one, together, four) + expect_same_part(other, together, four) == 4
      danced += 1
    }
  }

  expect danced > 1000
}
