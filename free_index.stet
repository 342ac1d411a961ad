// Knows which blocks are free, and finds the first of each rung. The arena isn't ours to write in,
// and links kept beside it would be far larger than the tags, so this uses trees of bits.
//
// Each rung has anchors, which are evenly spaced slots, so close together that every block of that
// rung covers one. A free block sets the bit of its first anchor, and leaves a signpost there.
//
// The words of those bits are the leaves. Above them are `height` levels of words, up to a root,
// and a rung with many anchors has several roots in a row. Apart from the leaves, bit n of `words`
// says that word n isn't zero. So the first few words have a bit for each root, and the lowest of
// those under a mask picks both a rung and the part of the arena where its first block is.
//
// A change rewrites every level. That's faster than stopping early, at a branch that can't be
// predicted.

import ./ladder { Rung }
import ./shape { Shape }
import ./tags { Place, State, Tags, signpost_bits }

// More would spare some arenas a level, but push the common rungs' roots out of the first word.
const max_roots_per_rung = 32

const leaves_per_cache_line = 512  // In the level above them, where each has a bit.

type AnchorShift = u8 where it <= signpost_bits
type Gap = Int where -(1 << 56) <= it <= 1 << 56

// Where one rung's leaves are.
internal type Shelf {
  anchor_shift: AnchorShift,  // Its anchors are 2^anchor_shift slots apart.
  anchor_mask: u8,  // 2^anchor_shift - 1
  bias: Size,  // Adding this to a slot and shifting it gives the bit of its first anchor.
  // The leaves are packed at the end of `words`, since most roots have room for far more than they
  // need. This leads from where a leaf is to the number that the level above knows it by.
  gap: Gap,
}

internal data Root { rung: u32, shelf: Shelf }

internal type FreeIndex {
  internal readonly words: List<u64>,
  internal readonly height: Size,
  // Each rung's first root, and then their end. The words before them have a bit for each root.
  first_roots: List<Size>,
  internal readonly roots: List<Root>,  // Indexed as `words` is, so the first few are unused.
}

internal fn FreeIndex.new(sizes: [Size], tags: Tags) -> FreeIndex {
  shifts = sizes.map(size => min((size >> tags.slot_shift).bit_width() - 1, signpost_bits))
  leaves = shifts.map(shift => max(tags.slot_count.ceil_div(64 << shift), 1))
  var height = 1, leaves_per_root = 64
  while leaves[0] > max_roots_per_rung * leaves_per_root {
    height += 1
    leaves_per_root *= 64
  }

  // The first words have unused bits for themselves too.
  root_counts = leaves.map(count => count.ceil_div(leaves_per_root))
  first_root = root_counts.sum().ceil_div(63)
  var roots = List<Root>(), first_roots: List<Size> = [first_root]
  var word_count = (first_root + root_counts.sum()) * leaves_per_root / 64
  for rung, anchor_shift in shifts {
    anchor_mask = (1 << anchor_shift) - 1
    bias = ((word_count * 64) << anchor_shift) + anchor_mask
    root = first_roots[rung]

    // A tall tree's rungs would otherwise all start in the same set of the processor's cache.
    spare = root_counts[rung] * leaves_per_root - leaves[rung]
    skew = (rung * leaves_per_cache_line) % (spare + 1)
    gap = root * leaves_per_root + skew - word_count
    shelf = Shelf { anchor_shift: u8(anchor_shift), anchor_mask: u8(anchor_mask), bias, gap }
    roots.grow_to(root + root_counts[rung], Root { rung: u32(rung), shelf })
    first_roots.push(roots.size)
    word_count += leaves[rung]
  }

  FreeIndex { words: List.filled(word_count, u64(0)), height, first_roots, roots }
}

internal fn FreeIndex.first_root_of(self, rung: Rung) -> Size { @first_roots[rung] }

internal fn FreeIndex.highest_rung(self) -> Rung? {
  word = try @words[..@first_roots[0]].find_last_where(bits => bits != 0)
  Int(@roots[word * 64 + @words[word].bit_width() - 1].rung)
}

// Adds a block, and tags it as free.
internal inline fn FreeIndex.add(
  edit self,
  shape: Shape,
  edit tags: Tags,
  shelf: Shelf,
  place: Place,
  state: State,
) {
  slot = tags.slot_of(place)
  tags.set_free(shape, place, state, signpost: ~u8.wrap(slot + shelf.bias) & shelf.anchor_mask)

  anchor = shelf.anchor_bit(slot)
  @words[anchor >> 6] |= u64(1) << (anchor & 63)
  var bit = (anchor >> 6) + shelf.gap
  @words[bit >> 6] |= u64(1) << (bit & 63)
  for _ in 0..shape.height {
    bit >>= 6
    @words[bit >> 6] |= u64(1) << (bit & 63)
  }
}

// Removes the free block that starts in this slot, and leaves its tag to the caller.
internal inline fn FreeIndex.remove(edit self, shape: Shape, shelf: Shelf, slot: Int) {
  anchor = shelf.anchor_bit(slot)
  var rest = @words[anchor >> 6] & ~(u64(1) << (anchor & 63))
  @words[anchor >> 6] = rest

  var bit = (anchor >> 6) + shelf.gap
  for _ in 0..shape.height + 1 {
    rest = @words[bit >> 6] ^ (u64(rest == 0) << (bit & 63))
    @words[bit >> 6] = rest
    bit >>= 6
  }
}

// Removes the first free block under a root that has one, and returns its slot.
internal inline fn FreeIndex.take_first(edit self, shape: Shape, tags: Tags, root: Size) -> Int {
  var bit: Int = root
  for _ in 0..shape.height { bit = @words[bit].trailing_zeros() + bit * 64 }

  shelf = @roots[root].shelf
  leaf = bit - shelf.gap
  anchors = @words[leaf]

  // On this path each word loses its lowest bit, if the one below has none left.
  var rest = anchors & (anchors -% 1)
  @words[leaf] = rest
  for _ in 0..shape.height {
    bit >>= 6
    rest = @words[bit] & (@words[bit] -% u64(rest == 0))
    @words[bit] = rest
  }

  @words[root >> 6] ^= u64(rest == 0) << (root & 63)
  tags.follow_signpost(shape, shelf.anchor_slot(leaf * 64 + anchors.trailing_zeros()))
}

fn Shelf.anchor_bit(self, slot: Int) -> Int { (slot + @bias) >> @anchor_shift }

fn Shelf.anchor_slot(self, bit: Int) -> Int {
  require 0 <= bit <= 1 << 54

  (bit << @anchor_shift) - @bias + @anchor_mask
}
