test "a table may come in any order" {
  ladder = Ladder([21, 8, 34, 13], [Split(34, 13, 21), Split(21, 13, 8)])
  expect ladder.sizes == [8, 13, 21, 34]
  expect ladder.ways == [Way { whole: 2, left: 1, right: 0 }, Way { whole: 3, left: 1, right: 2 }]
}

test "bad sizes are refused" {
  expect Ladder([], []) fails :no_sizes
  expect Ladder([8, 16, 8], []) fails :repeated_size(8)

  size = each(0, -8, (1 << 56) + 1, Int.min_value(), Int.max_value())
  expect refusal([8, size], []) == "the size {size} isn't between 1 and 2^56"
}

test "a split can only name sizes that are on the ladder" {
  split = each(
    Split(4, 2, 2),
    Split(3, 1, 2),
    Split(3, 2, 1),
    Split(3, 3, 0),
    Split(2, 5, -3),
    Split(5, Int.max_value(), Int.max_value()),
  )

  expect Ladder([2, 3, 5], [Split(5, 3, 2), split]) fails :unknown_size(_)
}

test "a split can't lose or invent space" {
  expect refusal([2, 3, 5], [Split(5, 2, 2)]) == "the split 5 = 2 + 2 doesn't add up"
  expect refusal([2, 3, 5], [Split(5, 3, 3)]) == "the split 5 = 3 + 3 doesn't add up"
  expect refusal([2, 3, 5], [Split(5, 5, 2)]) == "the split 5 = 5 + 2 doesn't add up"
}

test "the depth is the longest chain of splits" {
  expect Ladder([1, 1 << 56], []).depth() == 0
  expect Ladder([1, 2, 4, 99], [Split(4, 2, 2), Split(2, 1, 1)]).depth() == 2

  splits = [Split(4, 1, 3), Split(4, 2, 2), Split(3, 2, 1), Split(2, 1, 1)]
  expect Ladder([1, 2, 3, 4], splits).depth() == 3
}

fn refusal(sizes: [Int], splits: [Split]) -> Text? {
  _ = Ladder(sizes, splits) catch error { return "{error}" }
  none
}
