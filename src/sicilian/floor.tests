import ../samples { lark, robin }

// Dances the calls, which are separated by semicolons, and returns the first square's last snags.
fn last_snags(calls: Str) -> List<Snag> {
  var floor = Floor(5), snags = List<Snag>()
  for call in samples.card(calls).calls {
    snags = floor.dance(call)[0].snags
    if call.moves_on is not none { floor.regroup() }
  }

  snags
}

test "figures that flow have no snag" {
  expect last_snags("8 neighbors allemande right; 8 larks allemande left 1 1/2") == []
  expect last_snags("8 robins do si do 1 1/2; 8 neighbors swing") == []
  expect last_snags("8 chain; 8 star left") == []
  expect last_snags("4 pass through to new neighbors; 8 circle left") == []
  expect last_snags("4 pass through; 4 california twirl; 8 circle left") == []
}

test "nobody can start a figure with their back to it" {
  expect last_snags("4 pass through; 8 circle left") == [:back_turned(lark(1))]
  expect last_snags("4 pass through; 8 neighbors swing") == [:back_turned(lark(1))]
  expect last_snags("4 pass through; 4 pass through") == [:back_turned(lark(1))]
}

test "a hand can't go straight from turning one dancer to turning another" {
  expect last_snags("8 neighbors allemande right; 8 partners allemande right")
    == [:busy_hand(robin(2), :right, lark(1), lark(2))]
  expect last_snags("8 star right; 8 neighbors allemande right") is [:busy_hand(..)]
  expect last_snags("8 neighbors allemande right; 8 chain") is [:busy_hand(..)]
  expect last_snags("8 neighbors allemande left 1 1/2 to new neighbors; 8 neighbors allemande left")
    is [:busy_hand(..)]
}

test "a hand can stay with the same dancer" {
  expect last_snags("8 star right; 8 robins allemande right") == []
}

test "a figure needs enough beats" {
  expect last_snags("5 circle left") == [:rushed(6)]
  expect last_snags("6 circle left") == []
}

test "a figure that can't be danced moves nobody" {
  var floor = Floor(4)
  expect floor.dance(samples.card("8 chain across").calls[0]) fails troubles.Misfit.robin_on_left(
    ..
  )
  expect floor.ring.places == Ring(4).places
}

test "either of two figures at once can find a back turned, or tie up a hand" {
  call = each("ones allemande left while twos do-si-do", "twos do-si-do while ones allemande left")
  expect last_snags("4 ones do-si-do 1/2; 8 {call}") == [:back_turned(robin(1))]
  expect last_snags("4 twos do-si-do 1/2; 8 {call}") == [:back_turned(lark(2))]
  expect last_snags("8 {call}; 8 star left") == [:busy_hand(lark(1), :left, robin(1), lark(2))]
  expect last_snags("8 {call}; 8 star right") == []
}
