import ./samples { card, lark, robin }

fn met(lines: Str, dancer: Dancer) -> List<Dancer> {
  by_dancer(Outcome(card(lines), 5, 2))[dancer.index()].map(encounter => encounter.other)
}

test "dancers meet those they hold or pass" {
  expect met("8 circle left", lark(1)) == [robin(2), robin(1)]
  expect met("8 star left", lark(1)) == [lark(2)]
  expect met("8 robins do si do", lark(1)).is_empty()
  expect met("16 hey", lark(1)).size == 3
}

test "in a chain, a robin meets the other robin and then the other lark" {
  expect met("8 chain", robin(1)) == [robin(2), lark(2)]
}

test "who you meet depends on where the last time through left you" {
  expect met("4 pass through", lark(1)) == [robin(2), robin(4)]
  expect met("4 pass through", lark(5)) == [robin(2)]
}

test "whoever you meet has met you, in the same figure" (first: u8, rest: List<u8>) {
  record = by_dancer(Outcome(samples.generated_card(first, rest.first_items(5)), 5, 2))
  for dancer in dancers.everyone(5) {
    for encounter in record[dancer.index()] {
      expect encounter.other != dancer
      expect record[encounter.other.index()].has(Encounter {
        scene: encounter.scene,
        other: dancer,
      })
    }
  }
}
