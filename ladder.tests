import random

test "a table may come in any order" {
  ladder = Ladder([21, 8, 34, 13], [Split(34, 13, 21), Split(21, 13, 8)])
  expect ladder.sizes == [8, 13, 21, 34]
  expect ladder.ways == [Way { whole: 2, left: 1, right: 0 }, Way { whole: 3, left: 1, right: 2 }]
}

test "a ladder gives back its splits by rising whole size" {
  splits = [Split(100, 60, 40), Split(100, 80, 20), Split(60, 40, 20), Split(40, 20, 20)]
  expect Ladder([20, 40, 60, 80, 100], splits).splits()
    == [Split(40, 20, 20), Split(60, 40, 20), Split(100, 60, 40), Split(100, 80, 20)]

  expect Ladder.fibonacci(16, 24, up_to: 64).splits() == [Split(40, 24, 16), Split(64, 40, 24)]
  expect Ladder([8], []).splits() == []
}

test "splits of the same size come back as they were given, repeats included" (seed: u32) {
  var rng = random.new(seed)
  sizes = List.filled_by(6, n => n + 1)
  splits = List.filled_by(rng.below(100), _ => {
    (left, right) = (1 + rng.below(3), 1 + rng.below(3))
    Split(left + right, left, right)
  })

  ladder = Ladder(sizes, splits)
  expect ladder.splits() == sizes.flat_map(size => splits.filter(split => split.whole == size))
  expect Ladder(ladder.sizes, ladder.splits()) == ladder
}

test "bad sizes are refused" {
  expect Ladder([], []) fails :no_sizes
  expect Ladder([8, 16, 8], []) fails :repeated_size(8)

  size = each(0, -8, (1 << 56) + 1, Int.min_value(), Int.max_value())
  expect refusal([8, size], []) == "the size {size} isn't between 1 and 2^56"
}

test "a split can only name sizes that are on the ladder" {
  split = each(
    Split(4, 2, 2),
    Split(3, 1, 2),
    Split(3, 2, 1),
    Split(3, 3, 0),
    Split(2, 5, -3),
    Split(5, Int.max_value(), Int.max_value()),
  )

  expect Ladder([2, 3, 5], [Split(5, 3, 2), split]) fails :unknown_size(_)
}

test "a refusal's message says what was wrong" {
  expect refusal([], []) == "a ladder needs at least one size"
  expect refusal([8, 8], []) == "the size 8 is listed twice"
  expect refusal([2, 3], [Split(3, 2, 1)])
    == "the split 3 = 2 + 1 has a size that isn't on the ladder"
}

test "a split can't lose or invent space" {
  expect refusal([2, 3, 5], [Split(5, 2, 2)]) == "the split 5 = 2 + 2 doesn't add up"
  expect refusal([2, 3, 5], [Split(5, 3, 3)]) == "the split 5 = 3 + 3 doesn't add up"
  expect refusal([2, 3, 5], [Split(5, 5, 2)]) == "the split 5 = 5 + 2 doesn't add up"
}

test "the depth is the longest chain of splits" {
  expect Ladder([1, 1 << 56], []).depth() == 0
  expect Ladder([1, 2, 4, 99], [Split(4, 2, 2), Split(2, 1, 1)]).depth() == 2

  splits = [Split(4, 1, 3), Split(4, 2, 2), Split(3, 2, 1), Split(2, 1, 1)]
  expect Ladder([1, 2, 3, 4], splits).depth() == 3
}

test "a request is rounded up to the smallest size that holds it" {
  ladder = Ladder([8, 13, 21], [])
  expect [0, 8, 9, 21, 22].map(request => ladder.size_for(request)) == [8, 8, 13, 21, none]
}

test "a binary ladder halves" {
  ladder = Ladder.binary(24, up_to: 100)
  expect ladder.sizes == [24, 48, 96]
  expect splits_of(ladder) == "48=24+24 96=48+48"
}

test "a Fibonacci ladder splits each size into the two before it" {
  ladder = Ladder.fibonacci(8, 13, up_to: 55)
  expect ladder.sizes == [8, 13, 21, 34, 55]
  expect splits_of(ladder) == "21=13+8 34=21+13 55=34+21"

  expect splits_of(Ladder.fibonacci(8, 8, up_to: 40)) == "16=8+8 24=16+8 40=24+16"
  expect splits_of(Ladder.fibonacci(2, 1, up_to: 7)) == "3=1+2 4=3+1 7=4+3"
  expect Ladder.fibonacci(8, 13, up_to: 12).sizes == [8]
}

test "a weighted ladder splits unevenly or in half" {
  ladder = Ladder.weighted(1, up_to: 11)
  expect ladder.sizes == [1, 2, 3, 4, 6, 8]
  expect splits_of(ladder) == "2=1+1 3=2+1 4=3+1 4=2+2 6=3+3 6=4+2 8=6+2 8=4+4"
}

type ValidSize = Int where 1 <= it <= 1 << 56

test "a binary or weighted ladder has all its sizes up to any limit" (a: ValidSize, b: ValidSize) {
  (unit, up_to) = (min(a, b), max(a, b))
  powers = List.filled_by(57, n => Int(1) << n)
  binary = Ladder.binary(unit, up_to)
  expect binary.sizes == multiples(unit, powers, up_to)
  expect binary.depth() == binary.sizes.size - 1

  weights = (powers + powers.map(power => 3 * power)).sorted()
  expect Ladder.weighted(unit, up_to).sizes == multiples(unit, weights, up_to)
}

test "a weighted ladder has every split that adds up" (a: ValidSize, b: ValidSize) {
  ladder = Ladder.weighted(min(a, b), up_to: max(a, b))
  sizes = ladder.sizes
  var expected = List<Way>()
  for left, size in sizes {
    for right in 0..=left {
      if sizes.find_where(sum => sum == size + sizes[right]) is some(whole) {
        expected.push(Way { whole, left, right })
      }
    }
  }

  expect ladder.ways.size == expected.size and expected.all(way => ladder.ways.has(way))
}

test "a Fibonacci ladder has all its sums up to any limit" (
  a: ValidSize,
  b: ValidSize,
  c: ValidSize,
) {
  rising = [a, b, c].sorted()
  (first, second) = each((rising[0], rising[1]), (rising[1], rising[0]), (rising[0], rising[0]))
  var terms: List<Int> = [first, second], splits = List<Text>()
  while terms.last_items(2) is [older, newer] and older + newer <= rising[2] {
    splits.push("{older + newer}={newer}+{older}")
    terms.push(older + newer)
  }

  ladder = Ladder.fibonacci(first, second, up_to: rising[2])
  expect ladder.sizes.map(size => Int(size)) == Set.of(terms).keys().sorted()
  expect splits_of(ladder) == splits.join(" ")
}

test "the classic ladders reach the largest size" {
  expect Ladder.binary(1, up_to: 1 << 56).depth() == 56
  expect Ladder.weighted(1, up_to: 1 << 56).sizes.size == 112
  expect Ladder.fibonacci(1, 2, up_to: 1 << 56).sizes.last() == 61_305_790_721_611_591
}

test "the classic ladders refuse bad sizes" {
  bad = each(0, -1, Int.max_value())
  expect Ladder.binary(bad, 64) fails :size_out_of_range(_)
  expect Ladder.binary(8, bad) fails :size_out_of_range(_)
  expect Ladder.weighted(bad, 64) fails :size_out_of_range(_)
  expect Ladder.weighted(8, bad) fails :size_out_of_range(_)
  expect Ladder.fibonacci(bad, 8, 64) fails :size_out_of_range(_)
  expect Ladder.fibonacci(8, bad, 64) fails :size_out_of_range(_)
  expect Ladder.fibonacci(8, 8, bad) fails :size_out_of_range(_)
  expect Ladder.binary(16, up_to: 15) fails :no_sizes
}

fn multiples(unit: ValidSize, factors: [Int], up_to: ValidSize) -> List<Size> {
  factors.filter(factor => factor <= up_to / unit).map(factor => Size(factor * unit))
}

fn splits_of(ladder: Ladder) -> Text {
  ladder.splits().map(split => "{split.whole}={split.left}+{split.right}").join(" ")
}

fn refusal(sizes: [Int], splits: [Split]) -> Text? {
  _ = Ladder(sizes, splits) catch error { return "{error}" }
  none
}
