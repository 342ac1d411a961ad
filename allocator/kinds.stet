// A block's kind says what size it is and how it was made, which is all that it needs to find its
// buddy.
//
// A block is either a top-level one, or the left or right piece of one of the ladder's ways. Those
// that apply to a rung are its roles, and top-level is role 0. The kinds are numbered by rung and
// then by role, so a merge, which knows the parent's rung, needs only a few bits to learn its kind.

part proofs/kinds

import ../ladder { Ladder, Way }
import ./free_index { FreeIndex, Shelf }
import ./proofs/tag_format { Format }
import ./routes { Step }
import ./tags { State, Tags, no_state }

// A split's left piece may be far larger than the arena, so its length as a place can take 63 bits.
type Distance = Int where it > Int.min_value()

// It repeats what its rung and its buddy know, so that a split or a merge reads only one record.
pub data Kind {
  rung: u32,
  size: Size,
  role: u32,
  state: State,
  shelf: Shelf,
  to_buddy: Distance = 0,  // The distance between their places. It's negative for a right piece.
  buddy_state: State = no_state,
  buddy_shelf: Shelf,
  first_parent: u32 = 0,  // The first kind of the rung that it was split from.
}

pub data KindNumbers {
  top_level: List<u32>,      // The first kind of each rung.
  pieces: List<(u32, u32)>,  // The left and right kinds of each way.
  count: Size,
  most_roles: Size,
}

pub fn KindNumbers.new(ladder: Ladder) -> KindNumbers {
  claim never panics except [too_many_kinds]
  claim before too_many_kinds() { count_kinds(ladder) >= 1 << 32 }
  claim result.are_for(ladder) and result.count == count_kinds(ladder)

  if ladder.sizes.size + 2 * ladder.ways.size > u32.max_value() { too_many_kinds() }

  var roles = List<Size>.filled(ladder.sizes.size, 1)
  for done, way in ladder.ways {
    invariant every rung, count in roles { count == 1 + uses(ladder.ways, done, rung) }
    invariant roles.sum() == ladder.sizes.size + 2 * done

    roles[way.left] += 1
    roles[way.right] += 1
  }

  var top_level = List<u32>(), count: Size = 0, most_roles: Size = 0
  for done, role_count in roles {
    invariant top_level.size == done and done <= count and count == roles[..done].sum()
    invariant most_roles <= count and (done == 0 or top_level[0] == 0)
    invariant every rung, first in top_level {
      roles[rung] <= most_roles
        and first + roles[rung]
          == (if rung + 1 < done { Int(top_level[rung + 1]) } else { Int(count) })
        and first + roles[rung] <= count
        and every later in rung + 1..done { first + roles[rung] <= top_level[later] }
    }

    top_level.push(u32(count))
    count += role_count
    most_roles = max(most_roles, role_count)
  }

  var latest = copy top_level, pieces = List<(u32, u32)>()
  for done, way in ladder.ways {
    invariant pieces.size == done and are_distinct(pieces)
    invariant every rung, kind in latest {
      kind == top_level[rung] + uses(ladder.ways, done, rung)
        and kind < top_level[rung] + roles[rung]
    }

    invariant every at, pair in pieces {
      top_level[ladder.ways[at].left] < pair.0 <= latest[ladder.ways[at].left]
        and top_level[ladder.ways[at].right] < pair.1 <= latest[ladder.ways[at].right]
    }

    proof uses_rise(ladder.ways, done + 1, ladder.ways.size, way.left)
    proof uses_rise(ladder.ways, done + 1, ladder.ways.size, way.right)
    latest[way.left] += 1
    left = latest[way.left]
    latest[way.right] += 1
    pieces.push((left, latest[way.right]))
  }

  KindNumbers { top_level, pieces, count, most_roles }
}

pub spec fn count_kinds(ladder: Ladder) -> Int { ladder.sizes.size + 2 * ladder.ways.size }

pub fn too_many_kinds() -> never { panic("a ladder's sizes and pieces have to fit a u32") }

pub fn list_kinds(
  ladder: Ladder,
  numbers: KindNumbers,
  tags: Tags,
  index: FreeIndex,
) -> List<Kind> {
  proved require numbers.are_for(ladder), index.layout.shelves.size == ladder.sizes.size
  proved require tags.format.kinds == numbers.count, tags.format.roles == numbers.most_roles
  proved require tags.format.suits(ladder.sizes)
  spec inputs = KindInputs { ladder, numbers, format: tags.format, shelves: index.layout.shelves }
  claim never panics
  claim inputs.has_kinds(result)

  var kinds = List<Kind>()
  kinds.reserve(numbers.count)
  for rung, first in numbers.top_level {
    invariant kinds.size == numbers.first_kind(rung)
    invariant every at, kind in kinds { inputs.is_kind(at, kind) and kind.has_no_buddy() }

    shelf = index.shelf_of(rung)
    for kind in Int(first)..numbers.first_kind(rung + 1) {
      kinds.push(Kind {
        rung: u32(rung),
        size: ladder.sizes[rung],
        role: u32(kind) - first,
        state: tags.state_of(kind),
        shelf,
        buddy_shelf: shelf,
      })
    }
  }

  for at, way in ladder.ways {
    // Only pieces are given buddies, which is why top-level blocks never merge.
    invariant every number, kind in kinds {
      inputs.is_kind(number, kind) and (kind.role > 0 or kind.has_no_buddy())
    }

    invariant every done in 0..at {
      inputs.is_pair(done, kinds[numbers.pieces[done].0], kinds[numbers.pieces[done].1])
    }

    (left, right) = numbers.pieces[at]
    proof inputs.pieces_have_rungs(at, kinds[left], kinds[right])
    distance = tags.place_of(ladder.sizes[way.left])
    first_parent = numbers.top_level[way.whole]
    kinds[left] = kinds[left].with_buddy(kinds[right], distance, first_parent)
    kinds[right] = kinds[right].with_buddy(kinds[left], -distance, first_parent)
  }

  kinds
}

fn Kind.with_buddy(self, buddy: Kind, to_buddy: Distance, first_parent: u32) -> Kind {
  Kind { ..self, to_buddy, buddy_state: buddy.state, buddy_shelf: buddy.shelf, first_parent }
}

// The first kind of this rung, or the number of kinds if it's just past the last rung.
pub fn KindNumbers.first_kind(self, rung: Int) -> Size {
  if @top_level.get(rung) is some(first) { Int(first) } else { @count }
}

// Each rung has its own run of kinds, and each piece of each way has its own kind in the right run.
pub spec fn KindNumbers.are_for(self, ladder: Ladder) -> Bool {
  @top_level.size == ladder.sizes.size
    and @pieces.size == ladder.ways.size
    and 1 <= @most_roles <= @count
    and ladder.sizes.size <= @count < 1 << 32
    and @first_kind(0) == 0
    and (every rung, first in @top_level {
      first < @first_kind(rung + 1) <= min(first + @most_roles, @count)
        and every later in rung + 1..@top_level.size { @first_kind(rung + 1) <= @top_level[later] }
    })
    and (every at, way in ladder.ways {
      @first_kind(way.left) < @pieces[at].0 < @first_kind(way.left + 1)
        and @first_kind(way.right) < @pieces[at].1 < @first_kind(way.right + 1)
    })
    and are_distinct(@pieces)
}

// The kind of the piece that a step keeps.
pub spec fn KindNumbers.piece(self, step: Step) -> Int {
  (left, right) = @pieces.get(step.way) else return 0
  if step.kept is :left { Int(left) } else { Int(right) }
}

// All that the table of kinds is made from.
pub spec data KindInputs {
  ladder: Ladder,
  numbers: KindNumbers,
  format: Format,
  shelves: List<Shelf>,
}

pub spec fn KindInputs.has_kinds(self, kinds: [Kind]) -> Bool {
  opaque

  @numbers.are_for(@ladder)
    and kinds.size == @numbers.count
    and (every number, kind in kinds {
      @is_kind(number, kind) and (kind.role > 0 or kind.has_no_buddy())
    })
    and every at, pair in @numbers.pieces { @is_pair(at, kinds[pair.0], kinds[pair.1]) }
}

pub spec fn KindInputs.is_kind(self, number: Int, kind: Kind) -> Bool {
  @ladder.sizes.get(kind.rung) == kind.size
    and @shelves.get(kind.rung) == kind.shelf
    and kind.state == @format.state(number)
    and number == @numbers.first_kind(kind.rung) + kind.role
    and number < @numbers.first_kind(kind.rung + 1)
}

pub spec fn Kind.has_no_buddy(self) -> Bool { @to_buddy == 0 and @buddy_state == no_state }

// These are the two pieces of the ladder's way at this position, and each leads to the other.
pub spec fn KindInputs.is_pair(self, at: Int, left: Kind, right: Kind) -> Bool {
  way = @ladder.ways.get(at) else return false
  left.rung == way.left
    and right.rung == way.right
    and left.to_buddy == @format.length(left.size)
    and right.to_buddy == -left.to_buddy
    and left.buddy_state == right.state
    and right.buddy_state == left.state
    and left.buddy_shelf == right.shelf
    and right.buddy_shelf == left.shelf
    and left.first_parent == @numbers.first_kind(way.whole)
    and right.first_parent == left.first_parent
}
