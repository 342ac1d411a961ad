part of kinds

// How many pieces of the first `count` ways are of this rung.
spec fn uses(ways: [Way], count: Int, rung: Int) -> Int {
  decreases count
  claim 0 <= result <= 2 * max(count, 0)

  way = ways.get(count - 1) else return 0
  uses(ways, count - 1, rung) + Int(way.left == rung) + Int(way.right == rung)
}

proof fn uses_rise(ways: [Way], fewer: Int, more: Int, rung: Int) {
  require 0 <= fewer <= more <= ways.size
  claim uses(ways, fewer, rung) <= uses(ways, more, rung)
}

spec fn are_distinct(pieces: [(u32, u32)]) -> Bool {
  every j, later in pieces {
    later.0 != later.1 and every i in 0..j {
      pieces[i].0 != later.0
        and pieces[i].0 != later.1
        and pieces[i].1 != later.0
        and pieces[i].1 != later.1
    }
  }
}

proof fn KindInputs.pieces_have_rungs(self, at: Int, left: Kind, right: Kind) {
  require @numbers.are_for(@ladder), 0 <= at < @ladder.ways.size
  require @is_kind(@numbers.pieces[at].0, left), @is_kind(@numbers.pieces[at].1, right)
  claim left.rung == @ladder.ways[at].left and right.rung == @ladder.ways[at].right
  claim left.role > 0 and right.role > 0
}
