fn table(ladder: Ladder?) -> Text? {
  (try ladder).splits().map(split => "{split.whole}={split.left}+{split.right}").join(" ")
}

test "each leftover is split until it's too small to share" {
  expect table(ladder_for([2, 5, 12], top: 12, max_splits: 3)) == "5=3+2 7=5+2 12=7+5"
  expect table(ladder_for([2, 5, 12], top: 12, max_splits: 2)) is none
  expect table(ladder_for([4, 6, 16], top: 16, max_splits: 2)) == "10=6+4 16=10+6"
}

test "a size that's far below the top is reached by doubling" {
  expect table(ladder_for([3, 100], top: 100, max_splits: 9))
    == "6=3+3 10=6+4 12=6+6 16=10+6 24=12+12 28=16+12 48=24+24 52=28+24 100=52+48"
}

test "spare splits go first to those that give wanted sizes" {
  expect table(ladder_for([1, 2, 3, 4], top: 4, max_splits: 3)) == "2=1+1 3=2+1 4=3+1"
  expect table(ladder_for([1, 2, 3, 4], top: 4, max_splits: 9)) == "2=1+1 3=2+1 4=3+1 4=2+2"
}

test "there are only so many proposals, however many splits are allowed" {
  demands = List.filled_by(200, n => Demand { size: 40 + 7 * n, weight: 1.0 })
  ladders = propose(demands, alignment: 1, min_size: 1, max_splits: Int.max_value())
  expect ladders.size == max_proposals
  expect ladders.all(ladder => ladder.sizes.size <= max_sizes and ladder.largest() >= 1433)
}
