import ../samples { lark, mixer, robin }
import ../troubles { Fault }

fn stop(lines: Str) -> (Size, Fault)? {
  halt = try walk(mixer(lines), 5).verdict.halt
  (halt.call, halt.fault)
}

test "Lucky Seven gives 17 couples 17 partners, 12 couples two, and 6 couples no new one" {
  (couples, times) = each((17, some(17)), (12, some(2)), (6, none))
  walked = walk(samples.card(samples.lucky_seven), u32(couples))
  expect walked.verdict.snags.is_empty() and walked.reunion().map(count => Int(count)) == times
}

test "each time through takes up where the last one ended" {
  walked = walk(mixer("6 circle left; 8 neighbors swing"), 5)
  time = u32(each(0..12))
  expect walked.scene(time + 1, 0).before == walked.scene(time, 1).after
  expect walked.scene(1, 1).after.circle.beside(lark(1), :right) == robin(4)
}

test "the dance's end looks only at the partners that the time through began with" {
  expect stop("8 neighbors swing") is none
  expect stop("8 neighbors swing to new partners") is none
  expect stop("8 circle left; 8 partners swing") == (1, :same_partner(lark(1), robin(1)))
  expect stop("8 neighbors swing to new partners; 4 partners swap to new partners")
    == (1, :same_partner(lark(1), robin(1)))
}

test "moving on midway looks at the present partners and neighbors" {
  expect stop("8 neighbors swing to new partners; 8 circle left to new partners; 8 circle right")
    == (1, :same_partner(lark(1), robin(5)))
  expect stop("8 partners swing to new neighbors") == (0, :comes_back(lark(1), robin(5)))
}

test "a pair that isn't next to each other stops the walk before it dances" {
  walked = walk(mixer("8 neighbors swing; 1 partners promenade"), 5)
  expect walked.verdict.halt?.fault == :misfit(:apart(lark(1), robin(1)))
  expect walked.scenes.size == 1 and walked.verdict.snags.is_empty()
}

test "the last figure has to connect to the first, unless the walk stops" {
  expect walk(mixer("8 partners allemande right 1 1/2"), 5).verdict.snags
    == [(0, :busy_hand(lark(1), :right, robin(1), robin(2)))]
  expect walk(mixer("10 grand right and left 5"), 5).verdict.snags == []
}
