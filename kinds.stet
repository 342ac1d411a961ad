// A block's kind says what size it is and how it was made, which is all that it needs to find its
// buddy.
//
// A block is either a top-level one, or the left or right piece of one of the ladder's ways. Those
// that apply to a rung are its roles, and top-level is role 0. The kinds are numbered by rung and
// then by role, so a merge, which knows the parent's rung, needs only a few bits to learn its kind.

import ./free_index { FreeIndex, Shelf }
import ./ladder { Ladder }
import ./tags { State, Tags, no_state }

// A split's left piece may be far larger than the arena, so its length as a place can take 63 bits.
type Distance = Int where it > Int.min_value()

// It repeats what its rung and its buddy know, so that a split or a merge reads only one record.
internal data Kind {
  rung: u32,
  size: Size,
  role: u32,
  state: State,
  shelf: Shelf,
  to_buddy: Distance = 0,  // The distance between their places. It's negative for a right piece.
  buddy_state: State = no_state,
  buddy_shelf: Shelf,
  first_parent: u32 = 0,  // The first kind of the rung that it was split from.
}

internal data KindNumbers {
  top_level: List<u32>,      // The first kind of each rung.
  pieces: List<(u32, u32)>,  // The left and right kinds of each way.
  count: Size,
  most_roles: Size,
}

internal fn KindNumbers.new(ladder: Ladder) -> KindNumbers {
  var roles = List<Size>.filled(ladder.sizes.size, 1)
  for way in ladder.ways {
    roles[way.left] += 1
    roles[way.right] += 1
  }

  var top_level = List<u32>(), count = 0, most_roles = 0
  for role_count in roles {
    top_level.push(u32(count))
    count += role_count
    most_roles = max(most_roles, role_count)
  }

  var latest = copy top_level, pieces = List<(u32, u32)>()
  for way in ladder.ways {
    latest[way.left] += 1
    left = latest[way.left]
    latest[way.right] += 1
    pieces.push((left, latest[way.right]))
  }

  KindNumbers { top_level, pieces, count, most_roles }
}

internal fn list_kinds(
  ladder: Ladder,
  numbers: KindNumbers,
  tags: Tags,
  index: FreeIndex,
) -> List<Kind> {
  var kinds = List.filled_by(numbers.count, kind => {
    rung = numbers.top_level.partition_point(first => first <= kind) - 1
    shelf = index.roots[index.first_root_of(rung)].shelf
    Kind {
      rung: u32(rung),
      size: ladder.sizes[rung],
      role: u32(kind) - numbers.top_level[rung],
      state: tags.state_of(kind),
      shelf,
      buddy_shelf: shelf,
    }
  })

  for at, way in ladder.ways {
    (left, right) = numbers.pieces[at]
    distance = tags.place_of(ladder.sizes[way.left])
    for (kind, buddy, to_buddy) in [(left, right, distance), (right, left, -distance)] {
      kinds[kind] = Kind {
        ..kinds[kind],
        to_buddy,
        buddy_state: kinds[buddy].state,
        buddy_shelf: kinds[buddy].shelf,
        first_parent: numbers.top_level[way.whole],
      }
    }
  }

  kinds
}
