import ../ladder { Split }
import ./tags { Tags }

fn empty_index(ladder: Ladder) -> FreeIndex {
  FreeIndex(ladder.sizes, Tags(ladder.sizes, capacity: 0, kinds: 1, roles: 1))
}

fn chosen(ladder: Ladder, need: Size, free: [Size]) -> Size? {
  index = empty_index(ladder)
  var stocked = List.filled(index.roots.size.ceil_div(64), u64(0))
  for rung, size in ladder.sizes {
    root = index.first_root_of(rung)
    if free.has(size) { stocked[root / 64] |= u64(1) << (root % 64) }
  }

  rung = ladder.sizes.find(need) else panic("not on the ladder")
  plan = Plan(ladder, rung, KindNumbers(ladder), index)
  ladder.sizes[index.roots[try plan.best_start(stocked)].rung]
}

test "the free block with the fewest splits is chosen, and then the smallest" {
  ladder = Ladder.weighted(1, 64)
  expect chosen(ladder, need: 4, free: [4, 6, 16]) == 4
  expect chosen(ladder, need: 4, free: [3, 6, 16]) == 6
  expect chosen(ladder, need: 4, free: [1, 2, 3]) is none

  splits = [Split(2, 1, 1), Split(4, 2, 2), Split(9, 8, 1)]
  expect chosen(Ladder([1, 2, 4, 8, 9], splits), need: 1, free: [4, 9]) == 9
}

test "a block that can't yield the needed size is the last resort" {
  ladder = Ladder.fibonacci(8, 13, 89)
  expect chosen(ladder, need: 8, free: [13, 89]) == 89
  expect chosen(ladder, need: 8, free: [13]) == 13
}

test "a ladder may have more rungs than a word has bits" {
  expect chosen(Ladder.weighted(1, 1 << 56), need: 1, free: [1 << 40, 1 << 56]) == 1 << 40
}

test "a binary ladder needs just one mask" {
  ladder = Ladder.binary(1, 1 << 56)
  plan = Plan(ladder, each(0..57), KindNumbers(ladder), empty_index(ladder))
  expect plan.later_choices.is_empty()
}

test "choosing a block takes at most two masks for each size" {
  // In the large arena, a small rung has many roots, which may straddle two words.
  sizes = List.filled_by(70, n => n + 1)
  ladder = each(Ladder.weighted(1, 1 << 17), Ladder(sizes, sizes[7..].map(n => Split(n, n - 7, 7))))
  index = FreeIndex(ladder.sizes, Tags(ladder.sizes, each(0, 1 << 17), kinds: 1, roles: 1))
  for need in 0..ladder.sizes.size {
    plan = Plan(ladder, need, KindNumbers(ladder), index)
    expect 1 + plan.later_choices.size <= 2 * (ladder.sizes.size - need)
  }
}
