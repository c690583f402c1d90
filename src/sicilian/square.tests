test "headings point at the other corners" {
  expect [toward(1, 0), toward(1, 3), toward(1, 2)] == [0, 7, 6]
  expect [toward(3, 0), toward(3, 1), toward(3, 2)] == [2, 3, 4]
}

test "two dancers who face each other face opposite ways" (a: Corner, b: Corner) {
  if a != b { expect turn_between(toward(a, b), toward(b, a)) == 4 }
}

test "ahead and beside are at right angles" (corner: Corner, axis: Axis) {
  forward = toward(corner, ahead(corner, axis))
  expect forward % 4 == if axis is :along { 0 } else { 2 }
  expect turn_between(forward, toward(corner, beside(corner, axis))) == 2
}

test "pairs have to be mutual" {
  expect Pairs.of([1, 2, 0, 3]) is none
  expect Pairs.of([2, 1, 0, 3]) is some(pairs) and pairs.mate(0) == 2 and pairs.mate(1) is none
}

test "a pair is kept or left out whole" {
  expect Pairs.facing(:along).only([true, true, true, false]).mates == [1, 0, 2, 3]
}

test "a shuffle carries each dancer to their new corner" {
  names = ['a', 'b', 'c', 'd']
  expect Shuffle.rotate(1).carry(names) == ['d', 'a', 'b', 'c']
  expect Shuffle.rotate(-5).carry(names) == ['b', 'c', 'd', 'a']
  expect Shuffle.trade(Pairs.facing(:along)).carry(names) == ['b', 'a', 'd', 'c']
}
