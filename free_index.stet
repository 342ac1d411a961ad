// Knows which blocks are free, and finds the first of each rung. The arena isn't ours to write in,
// and links kept beside it would be far larger than the tags. So a free block has a mark in its
// tag, and each rung has a bit for every group of tags.
//
// The first few free blocks of a rung are the ones that come and go most. Those aren't marked, and
// are kept in a short array instead, so that most calls search no tags.

import ./bit_tree { BitTree }
import ./ladder { Rung }
import ./tags { Tags }

const front_size = 4
const no_offset = Int.max_value()

// The free blocks of one rung. Those in `front` are below `border`, and the marked ones aren't.
type Shelf {
  // Offsets in rising order, and then no_offset.
  front: [Int; front_size] = [no_offset; front_size],
  border: Int = no_offset,  // It's no_offset exactly when no block is marked.
  marked_groups: BitTree,
}

internal type FreeIndex {
  shelves: List<Shelf>,
  internal readonly rungs: List<u64>,  // A bit for each rung that has a free block.
}

internal fn FreeIndex.new(rung_count: Size, tags: Tags) -> FreeIndex {
  FreeIndex {
    shelves: List.filled_by(rung_count, _ => Shelf { marked_groups: BitTree(tags.group_count()) }),
    rungs: List.filled(rung_count.ceil_div(64), u64(0)),
  }
}

// Whether the block that starts at this offset is free, and of this rung.
internal fn FreeIndex.has(self, tags: Tags, rung: Rung, offset: Size) -> Bool {
  var is_found = tags.is_marked(offset, rung)
  for other in @shelves[rung].front { is_found |= other == offset }
  is_found
}

internal fn FreeIndex.highest_rung(self) -> Rung? {
  word = try @rungs.find_last_where(bits => bits != 0)
  word * 64 + @rungs[word].bit_width() - 1
}

internal fn FreeIndex.add(edit self, edit tags: Tags, rung: Rung, offset: Size) {
  @rungs[rung / 64] |= u64(1) << (rung % 64)

  edit shelf = @shelves[rung]
  var spilled: Int = offset
  if offset < shelf.border {
    for edit place in shelf.front {
      (place, spilled) = (min(place, spilled), max(place, spilled))
    }

    if spilled == no_offset { return }
    shelf.border = spilled
  }

  tags.set_mark(spilled, true)
  shelf.marked_groups.add(tags.group_of(spilled))
}

// Removes the first free block of a rung that has one, and returns its offset.
internal fn FreeIndex.take_first(edit self, edit tags: Tags, rung: Rung) -> Size {
  edit shelf = @shelves[rung]
  var offset = shelf.front[0]
  if offset == no_offset {
    group = shelf.marked_groups.lowest() else panic("the rung has a free block")
    offset = tags.first_marked_in(group, rung) else panic("a marked group has a marked block")
    shelf.border = offset
  }

  @remove(edit tags, rung, offset)
  offset
}

// Removes a block that's free.
internal fn FreeIndex.remove(edit self, edit tags: Tags, rung: Rung, offset: Size) {
  edit shelf = @shelves[rung]
  if offset < shelf.border {
    shelf.remove_from_front(offset)
  } else {
    shelf.unmark(edit tags, rung, offset)
  }

  is_empty = (shelf.front[0] == no_offset) & (shelf.border == no_offset)
  @rungs[rung / 64] &= ~(u64(is_empty) << (rung % 64))
}

fn Shelf.remove_from_front(edit self, offset: Size) {
  for at in 0..front_size - 1 {
    (this, next) = (@front[at], @front[at + 1])
    @front[at] = if this < offset { this } else { next }
  }

  @front[front_size - 1] = no_offset
}

fn Shelf.unmark(edit self, edit tags: Tags, rung: Rung, offset: Size) {
  tags.set_mark(offset, false)
  group = tags.group_of(offset)
  if tags.first_marked_in(group, rung) is none { @marked_groups.remove(group) }
  if @marked_groups.is_empty() { @border = no_offset }
}
