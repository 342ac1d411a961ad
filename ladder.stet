// A checked table of block sizes, and of the ways in which they split.

part schemes

// A block of size `whole` may be cut into `left`, at the lower offset, and `right`.
pub data Split { whole: Int, left: Int, right: Int }

pub fn Split.new(whole: Int, left: Int, right: Int) -> Split { Split { whole, left, right } }

pub type LadderError =
  | no_sizes
  | size_out_of_range(Int)
  | repeated_size(Int)
  | unknown_size(Split)
  | wrong_sum(Split)

LadderError is Shown {
  fn text(self) -> Text {
    match self {
      :no_sizes => "a ladder needs at least one size"
      :size_out_of_range(size) => "the size {size} isn't between 1 and 2^56"
      :repeated_size(size) => "the size {size} is listed twice"
      :unknown_size(split) => "the split {equation(split)} has a size that isn't on the ladder"
      :wrong_sum(split) => "the split {equation(split)} doesn't add up"
    }
  }
}

fn equation(split: Split) -> Text { "{split.whole} = {split.left} + {split.right}" }

// The position of a size on its ladder. The smallest size is rung 0.
internal type Rung = Size

// A Split, with rungs in place of sizes.
internal data Way { whole: Rung, left: Rung, right: Rung }

// The sizes rise, and the ways are in order of the rung that they split.
pub type Ladder { pub readonly sizes: List<Size>, internal readonly ways: List<Way> }

// Checks a table, whose sizes and splits may come in any order. A size may have several splits, or
// none.
pub fn Ladder.new(sizes: [Int], splits: [Split]) -> Ladder fails LadderError {
  rising = check_sizes(sizes)
  var ways = List<Way>()
  for split in splits { ways.push(check_split(rising, split)) }
  ways.sort_by(way => way.whole)
  Ladder { sizes: rising, ways }
}

fn check_sizes(sizes: [Int]) -> List<Size> fails LadderError {
  if sizes.is_empty() { fail :no_sizes }

  var rising = List<Size>()
  for size in sizes.sorted() {
    // This is most likely a slip for another size, which would be missed without a word.
    if rising.last() == size { fail :repeated_size(size) }
    rising.push(check_size(size))
  }

  rising
}

fn check_size(size: Int) -> Size fails LadderError {
  if not 1 <= size <= Size.largest() { fail :size_out_of_range(size) }
  size
}

fn check_split(sizes: [Size], split: Split) -> Way fails LadderError {
  whole = find_rung(sizes, split.whole) else fail :unknown_size(split)
  left = find_rung(sizes, split.left) else fail :unknown_size(split)
  right = find_rung(sizes, split.right) else fail :unknown_size(split)
  if sizes[left] + sizes[right] != sizes[whole] { fail :wrong_sum(split) }
  Way { whole, left, right }
}

internal fn find_rung(sizes: [Size], size: Int) -> Rung? {
  rung = sizes.partition_point(other => other < size)
  if rung < sizes.size and sizes[rung] == size { rung } else { none }
}

// The longest chain of splits. No call of an allocator makes more splits or merges than this.
pub fn Ladder.depth(self) -> Size {
  var depths = List<Size>.filled(@sizes.size, 0), deepest: Size = 0
  for way in @ways {
    depths[way.whole] = max(depths[way.whole], 1 + max(depths[way.left], depths[way.right]))
    deepest = max(deepest, depths[way.whole])
  }

  deepest
}
