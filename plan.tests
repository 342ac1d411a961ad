import ./ladder { Split }

fn chosen(ladder: Ladder, need: Size, free: [Size]) -> Size? {
  var free_rungs = List.filled(ladder.sizes.size.ceil_div(64), u64(0))
  for rung, size in ladder.sizes {
    if free.has(size) { free_rungs[rung / 64] |= u64(1) << (rung % 64) }
  }

  plan = Plan(ladder, ladder.sizes.find(need) else panic("not on the ladder"))
  ladder.sizes[try plan.best_start(free_rungs)]
}

test "the free block with the fewest splits is chosen, and then the smallest" {
  ladder = Ladder.weighted(1, 64)
  expect chosen(ladder, need: 4, free: [4, 6, 16]) == 4
  expect chosen(ladder, need: 4, free: [3, 6, 16]) == 6
  expect chosen(ladder, need: 4, free: [1, 2, 3]) is none

  splits = [Split(2, 1, 1), Split(4, 2, 2), Split(9, 8, 1)]
  expect chosen(Ladder([1, 2, 4, 8, 9], splits), need: 1, free: [4, 9]) == 9
}

test "a block that can't yield the needed size is the last resort" {
  ladder = Ladder.fibonacci(8, 13, 89)
  expect chosen(ladder, need: 8, free: [13, 89]) == 89
  expect chosen(ladder, need: 8, free: [13]) == 13
}

test "a ladder may have more rungs than a word has bits" {
  expect chosen(Ladder.weighted(1, 1 << 56), need: 1, free: [1 << 40, 1 << 56]) == 1 << 40
}

test "a binary ladder needs just one mask" {
  expect Plan(Ladder.binary(1, 1 << 56), each(0..57)).choices.size == 1
}
