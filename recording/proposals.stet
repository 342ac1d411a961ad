// Proposes ladders that suit some demands. These are only guesses, which designing checks and
// sizes.
//
// A ladder needs more than sizes that fit the messages. The piece that's left over from each split
// has to be of use too, or it's stranded until its buddy is freed. So the wanted sizes are rounded
// to a grid, which makes the leftovers come out even, and each leftover is split in its turn. A
// finer grid, or more wanted sizes, wastes less but may strand more, so there's a proposal for each
// mix.

import ../ladder { Ladder, Split }
import ./demand { Demand, round_demands, thin_demands }

// How many of a grid's steps hold the largest message.
const grid_lengths: List<Size> = [4, 5, 6, 8, 10, 12, 16, 20, 24, 32, 64, 128, 256]

// How many sizes are wanted, falling.
const wanted_counts: List<Size> = [24, 16, 12, 8, 6, 5, 4, 3, 2, 1]

// A new arena's routes take time that grows with its sizes times its splits.
const max_sizes = 64

// Each may cost a sizing, so this bounds a design's time, however many splits are allowed.
const max_proposals = 64

// Returns the least wasteful ladders that it finds, with the best first. The demands have to be
// rising.
pub fn propose(
  demands: [Demand],
  alignment: Size,
  min_size: Size,
  max_splits: Int,
) -> List<Ladder> {
  proved require alignment > 0, min_size > 0

  var ladders = List<Ladder>()
  for step in grid_steps(demands, alignment) {
    var rounded = round_demands(demands, step, min_size) else continue
    for count in wanted_counts {
      thin_demands(edit rounded, count)
      wanted = rounded.map(demand => demand.size)
      for top in tops_for(wanted) {
        if ladder_for(wanted, top, max_splits) is some(ladder) { ladders.push_unique(ladder) }
      }
    }
  }

  ladders.sort_by(ladder => waste_on(ladder, demands))
  ladders.truncate(max_proposals)
  ladders
}

// The finest grid is the alignment's own, which suits a few awkward sizes.
fn grid_steps(demands: [Demand], alignment: Size) -> List<Size> {
  proved require alignment > 0
  claim every step in result { step > 0 }

  largest = demands.last()?.size else return []
  coarse = grid_lengths.filter_map(length => Size.of(largest.ceil_div(length).round_up(alignment)))
  [alignment] + coarse.filter(step => step > alignment)
}

// The largest size is the largest that's wanted, alone or with a partner. With one, it can still be
// split when its messages are too alike to share a block with anything smaller.
fn tops_for(wanted: [Size]) -> List<Size> {
  largest = wanted.last() else return []
  partners = [0, wanted[0], wanted[max(wanted.size - 2, 0)]]
  partners.filter_map(partner => Size.of(largest + partner))
}

// Splits the top toward the wanted sizes, and then each piece, from the largest down. Returns none
// if that takes too many splits or sizes.
fn ladder_for(wanted: [Size], top: Size, max_splits: Int) -> Ladder? {
  proved require every size in wanted { size > 0 }

  var sizes: List<Size> = [top], splits = List<Split>(), whole = top
  for _ in 0..max_sizes {
    if piece_of(whole, wanted) is some(piece) {
      rest = whole - piece
      splits.push(Split(whole, max(piece, rest), min(piece, rest)))
      sizes.push_unique(piece)
      sizes.push_unique(rest)
    }

    if splits.size > max_splits { return none }
    whole = sizes.filter(size => size < whole).max() else {
      splits.extend(other_splits(sizes, splits, wanted).first_items(max_splits - splits.size))
      return Ladder(sizes, splits) catch _ { none }
    }
  }

  none
}

// Returns the largest wanted size that leaves room for another in the block. If it's far smaller
// than the block, it's doubled until it isn't, which keeps the chain of splits short.
fn piece_of(whole: Size, wanted: [Size]) -> Size? {
  proved require every size in wanted { size > 0 }
  claim if result is some(piece) { 0 < piece < whole }

  smallest = try wanted.first()
  var piece = try wanted.last_where(size => size + smallest <= whole)

  // This limit is never reached. It lets an importer see that the loop ends.
  for _ in 0..56 {
    if 3 * piece > whole { break }
    piece *= 2
  }

  piece
}

// The other splits that add up, with those that give the most wanted sizes first.
fn other_splits(sizes: [Size], splits: [Split], wanted: [Size]) -> List<Split> {
  sums = sizes.flat_map(left => sizes.map(right => Split(left + right, left, right)))
  others = sums.filter(
    split => split.left >= split.right
      and sizes.any(size => size == split.whole)
      and not splits.has(split)
  )
  others.sorted_by(
    split => (
      -wanted.count(size => size == split.left) - wanted.count(size => size == split.right),
      split.whole,
    )
  )
}

fn waste_on(ladder: Ladder, demands: [Demand]) -> F64 {
  var waste = 0.0
  for demand in demands {
    waste += demand.waste_in(ladder.size_for(demand.size) else return F64.infinity())
  }

  waste
}
