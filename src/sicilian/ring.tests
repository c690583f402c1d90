import ../samples { lark, robin }
import ./square { Pairs }

fn Ring.shuffled(self, shuffle: Shuffle) -> Ring {
  var after = self
  for station in @squares() { after.shuffle(station, shuffle) }
  after
}

fn Ring.passed_through(self) -> Ring { @shuffled(Shuffle.trade(Pairs.facing(:along))) }

test "couples start face to face, and an odd one waits" {
  ring = Ring(5)
  expect ring.squares() == [0, 2]
  expect ring.foursome(0) == [robin(2), lark(1), robin(1), lark(2)]
  expect ring.neighbor(0) == robin(2)
  expect ring.neighbor(8) is none
  expect ring.muddle() is none
}

test "passing through brings new neighbors, and the waiting couple comes in" {
  after = Ring(5).passed_through()
  expect after.squares() == [1, 4]
  expect after.foursome(1) == [robin(4), lark(1), robin(1), lark(4)]
  expect after.foursome(4) == [robin(2), lark(5), robin(5), lark(2)]
  expect repeated(Ring(5).meetings(), after.meetings()) is none
}

test "rings of any size keep progressing, with one couple out at most" {
  var ring = Ring(u32(each(4..20)))
  for _ in 0..40 {
    after = ring.passed_through()
    expect after.muddle() is none
    expect repeated(ring.meetings(), after.meetings()) is none
    expect after.squares().size == ring.couples / 2
    ring = after
  }
}

test "standing still isn't progress" {
  meetings = Ring(4).meetings()
  expect repeated(meetings, meetings) == Meeting { dancer: lark(1), neighbor: robin(2) }
}

test "a couple that's split or on the wrong sides is found" {
  expect Ring(4).shuffled(Shuffle.rotate(1)).muddle() == :apart(robin(2), lark(1))
  expect Ring(4).shuffled(Shuffle.trade(Pairs.diagonal())).muddle() == :wrong_sides(robin(2))
}
