import ./hands { Hand }
import ./ring { Ring }

fn home() -> Foursome {
  Foursome { dancers: Ring(4).foursome(0), facings: [4, 0, 0, 4] }
}

fn after(figures: [Figure]) -> Foursome {
  var four = home()
  for figure in figures {
    for step in figure.steps(four, 8) {
      four = Foursome {
        dancers: step.path.shuffle().carry(four.dancers),
        facings: step.facings_after(four.facings),
      }
    }
  }

  four
}

// The square as square.stet draws it, with the inner lane first.
fn Foursome.sketch(self) -> Text {
  arrows = ["→", "↗", "↑", "↖", "←", "↙", "↓", "↘"]
  marks = arrays.map(square.corners, corner => {
    dancer = @dancers[corner]
    "{dancer.role.title[..1]}{dancer.couple + 1}{arrows[@facings[corner]]}"
  })

  "{marks[1]} {marks[0]} / {marks[2]} {marks[3]}"
}

expect home().sketch() == "L1→ R2← / R1→ L2←"

test "circles and stars move everyone round" {
  expect after([:circle(:left, 1)]).sketch() == "R1↘ L1↙ / L2↗ R2↖"
  expect after([:circle(:right, 3)]) == after([:circle(:left, 1)])
  expect after([:star(:right, 1)]) == after([:circle(:left, 1)])
  expect after([:star(:left, 4)]).dancers == home().dancers
}

test "an odd number of half turns trades places" {
  expect after([:swap(:partners)]).sketch() == "R1↓ L2↓ / L1↑ R2↑"
  expect after([:allemande(:larks, :left, 3)]).sketch() == "L2↘ R2← / R1→ L1↖"
  expect after([:do_si_do(:neighbors, 3)]).sketch() == "R2← L1→ / L2← R1→"
  expect after([:do_si_do(:neighbors, 2)]) == home()
}

test "a swing ends facing the other two, with the robin on the right" {
  expect after([:swing(:neighbors)]).sketch() == "R2↓ L1↓ / L2↑ R1↑"
  expect after([:swing(:partners)]) == home()
  expect after([:swap(:partners), :swing(:ones)]).sketch() == "L1→ L2↓ / R1→ R2↑"
}

test "some figures need their dancers to stand next to each other" {
  expect after([:swap(:ones), :swing(:neighbors)]) fails Misfit.diagonal(..)
  expect after([:swap(:ones), :allemande(:neighbors, :right, 2)]) fails Misfit.diagonal(..)
  expect after([:swing(:larks)]) fails Misfit.same_role(..)
}

test "an allemande joins the hands that it names" {
  [step] = Figure.allemande(:neighbors, :left, 2).steps(home(), 8) else panic("one step")
  expect step.grip.held_by(Hand { corner: 1, side: :left }) == Hand { corner: 0, side: :left }
  expect step.pull(1) == steps.Pull { side: :left, mate: 0 }
  expect step.brings_together(1, 0) and not step.brings_together(1, 2)
}
