fn left(corner: Corner) -> Hand { Hand { corner, side: :left } }
fn right(corner: Corner) -> Hand { Hand { corner, side: :right } }

test "in a ring, each right hand holds the next left hand" {
  expect Grip.ring.held_by(right(3)) == left(0)
  expect Grip.ring.held_by(left(3)) == right(2)
}

test "a star joins the diagonals, and leaves the other hand free" {
  star = Grip.same_hand(Pairs.diagonal(), :left)
  expect star.held_by(left(1)) == left(3)
  expect star.held_by(right(1)) is none
}

test "someone who's left out holds nobody" {
  pairs = Pairs.of([0, 2, 1, 3]) else panic("these are mutual")
  expect Grip.both_hands(pairs).held_by(right(1)) == left(2)
  expect Grip.both_hands(pairs).held_by(right(0)) is none
}

test "each pair can hold in its own way" {
  grip = Grip.in_pairs(Pairs.facing(:along), [
    :both_hands,
    :both_hands,
    :one_hand(:left),
    :one_hand(:left),
  ])
  expect grip.held_by(right(0)) == left(1) and grip.held_by(left(0)) == right(1)
  expect grip.held_by(left(2)) == left(3) and grip.held_by(right(2)) is none
}
