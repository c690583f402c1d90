import ../samples { lark, robin }

const start = Floor(Circle { couples: 5 })

fn Floor.step_for(self, line: Str) -> Step { @plan(samples.mixer(line).calls[0]) }

fn Floor.dancing(self, line: Str) -> Floor { @after(@step_for(line)) }

test "a circle or a promenade goes one place for each two whole beats" {
  (line, place) = each(
    ("7 circle left", 7),
    ("8 circle right", 4),
    ("1 circle right", 0),
    ("5 partners promenade", 2),
  )
  expect start.dancing(line).circle.place_of(lark(1)) == place
}

test "a swing ends with the robin on the right, however long it is" {
  (who, mate) = each(("partners", robin(1)), ("neighbors", robin(5)))
  after = start.dancing("{each(1..17)} {who} swing")
  expect after.circle.beside(lark(1), :right) == mate and after.facings == Facings {}
}

test "partners are the same people wherever they go" {
  expect start.dancing("4 partners swap").step_for("4 partners balance")
    == :in_pairs(:left, :balance)
  expect start.dancing("4 neighbors swap").step_for("4 partners balance") fails Misfit.apart(..)
}

test "a back is turned if either of a pair faces away from the other" {
  passed = start.dancing("6 partners do-si-do 1 1/2")
  swing = passed.step_for("8 partners swing")
  expect passed.turned_back(swing) == :back_turned(lark(1))
  expect passed.dancing("4 larks forward and back").turned_back(swing) == :back_turned(robin(1))
  expect passed.dancing("4 forward and back").turned_back(swing) is none
  expect passed.turned_back(passed.step_for("8 circle left")) is none
}

test "a hand that's turning somebody can stay with them, but can't go straight to another" {
  last = start.step_for("8 partners allemande right")
  expect start.busy_hand(last, start.step_for("8 grand right and left 2")) is none
  expect start.busy_hand(last, start.step_for("8 neighbors allemande left")) is none
  expect start.busy_hand(last, start.step_for("8 neighbors grand right and left 2"))
    == :busy_hand(lark(1), :right, robin(1), robin(5))
}

test "a new neighbor is on the far side from the last dancer met, and has to be new" {
  swap = start.step_for("4 partners swap")
  moved = start.after(swap).with_new_neighbors(swap)
  expect moved.circle.mate(moved.neighbors, lark(1)) == robin(2)
  expect moved.partners == start.partners and moved.facings == Facings.toward(:right)

  balance = start.step_for("4 {each("partners", "neighbors")} balance")
  expect start.after(balance).with_new_neighbors(balance) fails Fault.comes_back(..)
}

test "a new partner is on the lark's right, and has to be new" {
  moved = start.dancing("4 neighbors swap").with_new_partners(start.partners)
  expect moved.circle.mate(moved.partners, lark(1)) == robin(5)
  expect moved.circle.mate(moved.neighbors, lark(1)) == robin(4)
  expect start.dancing("10 grand right and left 5")
    .with_new_partners(start.partners) fails Fault.same_partner(..)
}
