// A checked table of block sizes, and of the ways in which they split.

part ladder/classic_ladders

// A block of size `whole` may be cut into `left`, at the lower offset, and `right`.
pub data Split { whole: Int, left: Int, right: Int }

pub fn Split.new(whole: Int, left: Int, right: Int) -> Split { Split { whole, left, right } }

pub type LadderError =
  | no_sizes
  | size_out_of_range(Int)
  | repeated_size(Int)
  | unknown_size(Split)
  | wrong_sum(Split)

LadderError is Shown {
  fn text(self) -> Text {
    match self {
      :no_sizes => "a ladder needs at least one size"
      :size_out_of_range(size) => "the size {size} isn't between 1 and 2^56"
      :repeated_size(size) => "the size {size} is listed twice"
      :unknown_size(split) => "the split {equation(split)} has a size that isn't on the ladder"
      :wrong_sum(split) => "the split {equation(split)} doesn't add up"
    }
  }
}

fn equation(split: Split) -> Text { "{split.whole} = {split.left} + {split.right}" }

// The position of a size on its ladder. The smallest size is rung 0.
internal type Rung = Size

// A Split, with rungs in place of sizes.
internal data Way { whole: Rung, left: Rung, right: Rung }

pub type Ladder { pub readonly sizes: List<Size>, internal readonly ways: List<Way> }
  claim @sizes.size > 0 and is_rising(@sizes)
  claim every way in @ways { is_sound(@sizes, way) }
  claim every j in 0..@ways.size {
    every i in 0..j { @ways[i].whole <= @ways[j].whole }
  }

// Two ladders are equal exactly when they give back the same sizes and splits, in the same order.
Ladder is Equal

// Checks a table, whose sizes and splits may come in any order. A size may have several splits, or
// none.
pub fn Ladder.new(sizes: [Int], splits: [Split]) -> Ladder fails LadderError {
  claim never panics
  claim succeeds
    == (are_valid_sizes(sizes) and every split in splits { is_valid_split(sizes, split) })

  // The ladder has just the sizes and splits that it was given.
  claim if succeeds { is_permutation(result.sizes, sizes) }
  claim if succeeds {
    every split in splits {
      any way in result.ways { stands_for(result.sizes, way, split) }
    }
  }

  claim if succeeds {
    every way in result.ways {
      any split in splits { stands_for(result.sizes, way, split) }
    }
  }

  // A table that's already in order is kept as it is.
  claim if succeeds and is_rising(sizes) { result.sizes == sizes }
  claim if succeeds and are_by_rising_whole(splits) {
    result.ways.size == splits.size
      and every at, split in splits { stands_for(result.sizes, result.ways[at], split) }
  }

  rising = check_sizes(sizes)
  var ways = List<Way>()
  for done, split in splits {
    invariant ways.size == done and every at, way in ways {
      is_sound(rising, way) and stands_for(rising, way, splits[at])
    }

    ways.push(check_split(rising, split))
  }

  spec given = ways
  ways.sort_by(way => way.whole)
  prove if are_by_rising_whole(splits) { ways == given }
  Ladder { sizes: rising, ways }
}

internal fn Ladder.of_one_size(size: Size) -> Ladder {
  require size > 0

  Ladder { sizes: [size], ways: [] }
}

fn check_sizes(sizes: [Int]) -> List<Size> fails LadderError {
  claim succeeds == are_valid_sizes(sizes)
  claim if succeeds { is_rising(result) and is_permutation(result, sizes) }
  claim if succeeds and is_rising(sizes) { result == sizes }

  if sizes.is_empty() { fail :no_sizes }

  sorted = sizes.sorted()
  var rising = List<Size>()
  for done, size in sorted {
    invariant rising == sorted[..done] and is_rising(rising)

    // This is most likely a slip for another size, which would be missed without a word.
    if rising.last() == size { fail :repeated_size(size) }
    rising.push(check_size(size))
  }

  rising
}

fn check_size(size: Int) -> Size fails LadderError {
  if not 1 <= size <= Size.largest() { fail :size_out_of_range(size) }
  size
}

fn check_split(sizes: [Size], split: Split) -> Way fails LadderError {
  proved require is_rising(sizes)
  claim succeeds == is_valid_split(sizes, split)
  claim if succeeds { is_sound(sizes, result) and stands_for(sizes, result, split) }

  whole = find_rung(sizes, split.whole) else fail :unknown_size(split)
  left = find_rung(sizes, split.left) else fail :unknown_size(split)
  right = find_rung(sizes, split.right) else fail :unknown_size(split)
  if sizes[left] + sizes[right] != sizes[whole] { fail :wrong_sum(split) }
  Way { whole, left, right }
}

internal fn find_rung(sizes: [Size], size: Int) -> Rung? {
  claim if result is some(rung) { rung < sizes.size and sizes[rung] == size }
  claim if is_rising(sizes) and result is none {
    every other in sizes { other != size }
  }

  rung = sizes.partition_point(other => other < size)
  if rung < sizes.size and sizes[rung] == size { rung } else { none }
}

internal spec fn Ladder.has_size(self, size: Int) -> Bool {
  any other in @sizes { other == size }
}

internal fn Ladder.largest(self) -> Size { @sizes[@sizes.size - 1] }

// The lowest rung that holds the request, if any does. An Allocator gets the same answer faster
// from its Rounding.
internal fn Ladder.rung_for(self, request: Int) -> Rung? {
  claim never panics
  claim result == @sizes.find_where(size => size >= request)

  rung = @sizes.partition_point(size => size < request)
  if rung < @sizes.size { rung } else { none }
}

// The smallest size that holds the request, if any does.
internal fn Ladder.size_for(self, request: Int) -> Size? {
  claim never panics
  claim result == @sizes.first_where(size => size >= request)

  @sizes[try @rung_for(request)]
}

// The splits, by rising whole size, and otherwise as they were given, repeats included.
pub fn Ladder.splits(self) -> List<Split> {
  claim never panics
  claim result.size == @ways.size
    and every at, split in result { stands_for(@sizes, @ways[at], split) }

  @ways.map(way => Split(@sizes[way.whole], @sizes[way.left], @sizes[way.right]))
}

// The longest chain of splits. No call of an allocator makes more splits or merges than this.
pub fn Ladder.depth(self) -> Size {
  claim never panics
  claim every rung in 0..@sizes.size { @depth_of(rung) <= result }
  claim any rung in 0..@sizes.size { @depth_of(rung) == result }

  var depths = List<Size>.filled(@sizes.size, 0), deepest: Size = 0
  for done, way in @ways {
    invariant every rung in 0..depths.size {
      depths[rung] == longest_chain(@ways, done, rung) and depths[rung] <= min(deepest, rung)
    }

    invariant any rung in 0..depths.size { depths[rung] == deepest }

    depths[way.whole] = max(depths[way.whole], 1 + max(depths[way.left], depths[way.right]))
    deepest = max(deepest, depths[way.whole])
  }

  deepest
}

// The longest chain of splits that starts from a block of this rung.
internal spec fn Ladder.depth_of(self, rung: Int) -> Int { longest_chain(@ways, @ways.size, rung) }

// The same, using only the first `count` ways, from the last of them to the first.
spec fn longest_chain(ways: [Way], count: Int, rung: Int) -> Int {
  decreases count
  claim result >= 0

  way = ways.get(count - 1) else return 0
  others = longest_chain(ways, count - 1, rung)
  if way.whole != rung { return others }
  left = longest_chain(ways, count - 1, way.left)
  max(others, 1 + max(left, longest_chain(ways, count - 1, way.right)))
}

internal proof fn Ladder.pieces_are_shallower(self, at: Int) {
  require 0 <= at < @ways.size

  spec way = @ways[at]
  claim @depth_of(way.whole) > max(@depth_of(way.left), @depth_of(way.right))

  prove every count in at + 1..@ways.size + 1 {
    longest_chain(@ways, count, way.whole)
      > max(longest_chain(@ways, count, way.left), longest_chain(@ways, count, way.right))
  }
}

// A rung's depth is no more than it has to be. It's a step toward a promise in proved.stet.
pub proof fn Ladder.depth_is_reached(self, rung: Int) {
  claim @depth_of(rung) == 0 or any way in @ways {
    way.whole == rung and @depth_of(rung) == 1 + max(@depth_of(way.left), @depth_of(way.right))
  }

  prove every count in 0..@ways.size + 1 {
    longest_chain(@ways, count, rung) == 0 or any way in @ways {
      way.whole == rung
        and longest_chain(@ways, count, rung) <= 1 + max(@depth_of(way.left), @depth_of(way.right))
    }
  } by {
    if @ways.get(count - 1) is some(way) {
      more_ways_reach_deeper(@ways, count - 1, @ways.size, way.left)
      more_ways_reach_deeper(@ways, count - 1, @ways.size, way.right)
    }
  }

  prove every at, way in @ways {
    @depth_of(way.whole) > max(@depth_of(way.left), @depth_of(way.right))
  } by {
    @pieces_are_shallower(at)
  }
}

proof fn more_ways_reach_deeper(ways: [Way], fewer: Int, more: Int, rung: Int) {
  require 0 <= fewer <= more <= ways.size
  claim longest_chain(ways, fewer, rung) <= longest_chain(ways, more, rung)
}

spec fn are_valid_sizes(sizes: [Int]) -> Bool {
  sizes.size > 0
    and sizes.all_distinct(size => size)
    and every size in sizes { 1 <= size <= 1 << 56 }
}

spec fn is_valid_split(sizes: [Int], split: Split) -> Bool {
  sizes.has(split.whole)
    and sizes.has(split.left)
    and sizes.has(split.right)
    and split.whole == split.left + split.right
}

internal spec fn is_rising(sizes: [Int]) -> Bool {
  every j in 0..sizes.size {
    sizes[j] > 0 and every i in 0..j { sizes[i] < sizes[j] }
  }
}

spec fn are_by_rising_whole(splits: [Split]) -> Bool {
  every j in 0..splits.size {
    every i in 0..j { splits[i].whole <= splits[j].whole }
  }
}

// The pieces are smaller than the block, and neither lose nor invent space.
spec fn is_sound(sizes: [Int], way: Way) -> Bool {
  max(way.left, way.right) < way.whole < sizes.size
    and sizes[way.left] + sizes[way.right] == sizes[way.whole]
}

spec fn stands_for(sizes: [Int], way: Way, split: Split) -> Bool {
  sizes.get(way.whole) == split.whole
    and sizes.get(way.left) == split.left
    and sizes.get(way.right) == split.right
}
