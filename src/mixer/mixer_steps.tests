import ../samples { lark, robin }

const start = Circle { couples: 5 }

// Whom Lark 1 holds by the left hand and by the right, in each leg.
fn holds(step: Step) -> Text {
  List
    .filled_by(step.legs(), leg => {
      Side.all
        .map(side => {
          step.held_by(start, leg, Hand { dancer: lark(1), side })?.dancer.initials() else "-"
        })
        .join(" ")
    })
    .join(", ")
}

test "each step joins its own hands" {
  expect holds(:orbit(4)) == "R5 R1" and holds(:rock(none)) == "R5 R1"
  expect holds(:rock(:lark)) == "- -" and holds(:in_pairs(:right, :turn(:pass, -2))) == "- -"
  expect holds(:in_pairs(:left, :turn(:swing, -3))) == "R5 R5"
  expect holds(:in_pairs(:right, :turn(:allemande, 2))) == "R1 -"
  expect holds(:in_pairs(:left, :promenade(4))) == "- R5"
}

test "a weave passes one dancer with each hand in turn, and ends facing onward" {
  weave = Step.in_pairs(:left, :weave(3))
  expect holds(weave) == "- R5, R4 -, - R3"
  expect weave.met_by(start, robin(1)) == [lark(2), lark(3), lark(4)]
  expect weave.circle_after(start).beside(lark(1), :right) == robin(3)
  expect weave.facings_after(Facings {}) == Facings { larks: :left, robins: :right }
  expect weave.opening_pull() == Pull { hand: :right, toward: :left }
  expect weave.closing_pull() == Pull { hand: :right, toward: :right }
}

test "a promenade carries each pair round, and leaves the robin on the right" {
  (side, mate, place) = each((Side.right, robin(1), 4), (Side.left, robin(5), 3))
  after = Step.in_pairs(side, :promenade(4)).circle_after(start)
  expect after.place_of(lark(1)) == place and after.beside(lark(1), :right) == mate
}
