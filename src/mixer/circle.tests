fn Circle.in_order(self) -> List<Dancer> {
  dancers.everyone(@couples).sorted_by(dancer => @place_of(dancer))
}

fn Circle.initials(self) -> Text { @in_order().map(dancer => dancer.initials()).join(" ") }

test "a circle starts in couples, and can be carried round or pass through itself" {
  expect Circle { couples: 4 }.initials() == "L1 R1 L2 R2 L3 R3 L4 R4"
  expect Circle { couples: 4, carried: -1 }.initials() == "R1 L2 R2 L3 R3 L4 R4 L1"
  expect Circle { couples: 4, passed: 1 }.initials() == "R1 L1 R2 L2 R3 L3 R4 L4"
}

test "whoever is beside you stands in the next place" (carried: i16, passed: i16, more: u8) {
  circle = Circle { couples: 4 + u32(more), carried, passed }
  order = circle.in_order()
  for place, dancer in order {
    next = order[(place + 1) % order.size]
    expect circle.place_of(dancer) == place
    expect circle.beside(dancer, :right) == next and circle.beside(next, :left) == dancer
  }
}

test "first partners are side by side only as they pass" {
  sides =
    [0, 1, 2, 3, 4].map(passed => Circle { couples: 4, passed }.side_of(Pairing { offset: 0 }))
  expect sides == [:right, :left, none, none, :right]
}
