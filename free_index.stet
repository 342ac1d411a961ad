// Finds the first free block of each rung. The arena isn't ours to write in, and links kept beside
// it would be far larger than the tags, so this keeps just a bit for each rung and group of tags.

import ./bit_tree { BitTree }
import ./ladder { Rung }
import ./tags { Tags }

internal type FreeIndex {
  groups: List<BitTree>,               // For each rung, the groups that have a free block of it.
  internal readonly rungs: List<u64>,  // A bit for each rung that has a free block.
}

internal fn FreeIndex.new(rung_count: Size, tags: Tags) -> FreeIndex {
  FreeIndex {
    groups: List.filled_by(rung_count, _ => BitTree(tags.group_count())),
    rungs: List.filled(rung_count.ceil_div(64), u64(0)),
  }
}

internal fn FreeIndex.first(self, tags: Tags, rung: Rung) -> Size? {
  tags.first_free_in(try @groups[rung].lowest(), rung)
}

internal fn FreeIndex.highest_rung(self) -> Rung? {
  word = try @rungs.find_last_where(bits => bits != 0)
  word * 64 + @rungs[word].bit_width() - 1
}

internal fn FreeIndex.add(edit self, tags: Tags, rung: Rung, offset: Size) {
  @groups[rung].add(tags.group_of(offset))
  @rungs[rung / 64] |= u64(1) << (rung % 64)
}

// The block's tag has to be changed first, since this looks for other free blocks in its group.
internal fn FreeIndex.remove(edit self, tags: Tags, rung: Rung, offset: Size) {
  group = tags.group_of(offset)
  if tags.first_free_in(group, rung) is none { @groups[rung].remove(group) }
  if @groups[rung].is_empty() { @rungs[rung / 64] &= ~(u64(1) << (rung % 64)) }
}
