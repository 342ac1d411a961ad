// Knows which blocks are free, and finds the first of each rung. The arena isn't ours to write in,
// and links kept beside it would be far larger than the tags, so this uses trees of bits.
//
// Each rung has anchors, which are evenly spaced slots, so close together that every block of that
// rung covers one. A free block sets the bit of its first anchor, and leaves a signpost there.
//
// The words of those bits are the leaves. Above them are `height` levels of words, up to a root,
// and a rung with many anchors has several roots in a row. Apart from the leaves, bit n of `words`
// says that word n isn't zero. So the first few words have a bit for each root, and the lowest of
// those under a mask picks both a rung and the part of the arena where its first block is.
//
// A change rewrites every level. That's faster than stopping early, at a branch that can't be
// predicted.

part proofs/free_index

import ../ladder { Rung, is_rising }
import ./proofs/tag_format { Start }
import ./shape { Shape }
import ./tags { Place, State, Tags, signpost_bits }

// More would spare some arenas a level, but push the common rungs' roots out of the first word.
const max_roots_per_rung = 32

const leaves_per_cache_line = 512  // In the level above them, where each has a bit.

const max_words = 1 << 42  // That's 32 TiB. With more, a Shelf's bias might not fit.

type AnchorShift = u8 where it <= signpost_bits
type Gap = Int where -(1 << 56) <= it <= 1 << 56

// Where one rung's leaves are.
pub type Shelf {
  anchor_shift: AnchorShift,  // Its anchors are 2^anchor_shift slots apart.
  anchor_mask: u8,  // 2^anchor_shift - 1
  bias: Size,  // Adding this to a slot and shifting it gives the bit of its first anchor.
  // The leaves are packed at the end of `words`, since most roots have room for far more than they
  // need. This leads from where a leaf is to the number that the level above knows it by.
  gap: Gap,
  pub readonly rung: ProofOnly<Rung>,
  first_leaf: ProofOnly<Size>,
  end_leaf: ProofOnly<Size>,
}

pub spec data Anchor { rung: Int, slot: Int }

pub spec fn Shelf.spacing(self) -> Int { 1 << @anchor_shift }

// The slot of the first anchor of a block that starts in this slot.
pub spec fn Shelf.anchor_of(self, slot: Int) -> Int {
  opaque

  claim slot <= result < slot + @spacing() and result - slot < 256 by { cases @anchor_shift }

  ((slot + @spacing() - 1) >> @anchor_shift) << @anchor_shift
}

pub spec fn is_set(words: [u64], bit: Int) -> Bool {
  bit >= 0 and words.get(bit / 64) is some(word) and has_bit(word, bit % 64)
}

pub data Root { rung: u32, shelf: Shelf }

pub type FreeIndex {
  pub readonly words: List<u64>,
  pub readonly height: Size,
  // Each rung's first root, and then their end. The words before them have a bit for each root.
  first_roots: List<Size>,
  pub readonly roots: List<Root>,  // Indexed as `words` is, so the first few are unused.
  pub readonly layout: ProofOnly<Layout>,
}
  claim @layout.is_valid() and @layout.is_summed(@words, no_bit)
  claim @height == @layout.height and @words.size == @layout.word_count
  claim @first_roots == @layout.first_roots and @roots == @layout.roots

// Where everything is in `words`. It's fixed when the index is made.
pub spec data Layout {
  height: Int,
  first_roots: List<Size>,
  roots: List<Root>,
  shelves: List<Shelf>,  // One for each rung.
  word_count: Int,
  slot_count: Int,
}

pub spec fn Layout.first_root(self) -> Int { @first_roots.first() else 0 }
pub spec fn Layout.end_of_roots(self) -> Int { @first_roots.last() else 0 }

pub spec fn Layout.rung_of(self, root: Int) -> Int { @roots.get(root)?.rung else 0 }

pub spec fn FreeIndex.holds(self, anchor: Anchor) -> Bool { @layout.holds(@words, anchor) }

pub fn FreeIndex.new(sizes: [Size], tags: Tags) -> FreeIndex {
  proved require 1 <= sizes.size <= 1 << 32, is_rising(sizes), tags.format.suits(sizes)
  claim never panics except [index_too_large]
  claim before index_too_large() { sizes.size * tags.slot_count >= 1 << 46 }
  claim terminates
  claim result.layout.shelves.size == sizes.size and result.layout.slot_count == tags.slot_count
  claim every rung, shelf in result.layout.shelves {
    shelf.spacing() <= tags.format.slot(sizes[rung])
  }

  claim every anchor: Anchor { not result.holds(anchor) }

  shifts = sizes.map(size => anchor_shift_for(size, tags))
  leaves = shifts.map(shift => leaf_count(tags.slot_count, shift))
  prove every count in leaves { 1 <= count <= leaves[0] }
  (height, leaves_per_root) = choose_height(leaves)
  root_counts = count_roots(leaves, leaves_per_root)

  // The first words have unused bits for themselves too.
  root_count = add_up(root_counts)
  first_root = root_count.ceil_div(63)
  end_of_roots = first_root + root_count
  proof index_fits(sizes.size, tags.slot_count, leaves[0], end_of_roots, leaves_per_root / 64)
  first_leaf = end_of_roots.checked_mul(leaves_per_root / 64) else index_too_large()
  if first_leaf >= max_words { index_too_large() }
  prove first_leaf == below(end_of_roots, height - 1) by {
    below_is_a_product(end_of_roots, height - 1)
  }

  prove end_of_roots * leaves_per_root == 64 * first_leaf

  var roots = List<Root>(), first_roots: List<Size> = [first_root], word_count = first_leaf
  spec var shelves = List<Shelf>()
  for rung, anchor_shift in shifts {
    invariant shelves.size == rung and first_roots.size == rung + 1 and first_roots[0] == first_root
    invariant first_roots[rung] == first_root + root_counts[..rung].sum() and is_rising(first_roots)
    invariant roots.size == if rung == 0 { 0 } else { first_roots[rung] }
    invariant first_leaf <= word_count < max_words and are_in_order(shelves)
    invariant word_count <= first_leaf + rung * leaves[0]
    invariant are_labeled(roots, first_roots, shelves)
    invariant every done, shelf in shelves {
      shelf.rung == done
        and shelf.anchor_shift == shifts[done]
        and shelf.has_room_for(tags.slot_count)
        and first_leaf <= shelf.first_leaf < shelf.end_leaf <= word_count
        and shelf.hangs_between(
          below(first_roots[done], height),
          below(first_roots[done + 1], height),
        )
    }

    proof mul_monotonic(rung + 1, sizes.size, leaves[0])
    if word_count + leaves[rung] >= max_words { index_too_large() }
    root = first_roots[rung]
    end = root + root_counts[rung]
    prove end <= end_of_roots
    proof {
      below_is_a_product(root, height)
      below_is_a_product(end, height)
      mul_monotonic(end, end_of_roots, leaves_per_root)
    }

    gap = first_leaf_bit(rung, root, end, leaves_per_root, leaves[rung]) - word_count
    shelf = Shelf(rung, anchor_shift, first_leaf: word_count, gap, tags.slot_count)
    roots.grow_to(end, Root { rung: u32(rung), shelf })
    first_roots.push(roots.size)
    word_count += leaves[rung]
    spec shelves = shelves + [shelf]
  }

  words = List.filled(word_count, u64(0))
  spec layout = Layout {
    height,
    first_roots,
    roots,
    shelves,
    word_count,
    slot_count: tags.slot_count,
  }

  prove layout.is_valid()
  prove every bit in 0..64 * word_count { not is_set(words, bit) }
  prove layout.is_summed(words, no_bit)
  FreeIndex { words, height, first_roots, roots, layout: proof_only(layout) }
}

pub fn index_too_large() -> never { panic("the arena's index wouldn't fit in memory") }

// Returns the lowest height that gives the first rung few enough roots, and the leaves under each.
fn choose_height(leaves: [Size]) -> (Size, Size) {
  proved require leaves.size > 0, leaves[0] <= 1 << 50
  claim never panics
  claim result.0 >= 1
    and result.1 == below(1, result.0)
    and leaves[0] <= max_roots_per_rung * result.1
  claim result.1 <= max(64, 2 * leaves[0])

  var height: Size = 1, leaves_per_root: Size = 64
  while leaves[0] > max_roots_per_rung * leaves_per_root {
    decreases leaves[0] - leaves_per_root

    height += 1
    leaves_per_root *= 64
  }

  (height, leaves_per_root)
}

fn count_roots(leaves: [Size], leaves_per_root: Size) -> List<Size> {
  proved require every count in leaves { 1 <= count <= max_roots_per_rung * leaves_per_root }
  claim never panics
  claim result.size == leaves.size
  claim every rung, count in result {
    1 <= count <= max_roots_per_rung and leaves[rung] <= count * leaves_per_root
  }

  leaves.map(count => Size(count.ceil_div(leaves_per_root)))
}

fn add_up(root_counts: [Size]) -> Size {
  proved require root_counts.size <= 1 << 32,
    every count in root_counts { 1 <= count <= max_roots_per_rung }
  claim never panics
  claim result == root_counts.sum()
    and root_counts.size <= result <= max_roots_per_rung * root_counts.size

  var total: Size = 0
  for count in root_counts { total += count }

  total
}

// Chooses where a rung's leaves hang, under the roots from `root` up to `end`.
fn first_leaf_bit(rung: Rung, root: Size, end: Int, leaves_per_root: Size, leaves: Size) -> Size {
  proved require rung < 1 << 32, root < end, end * leaves_per_root <= 1 << 48
  proved require leaves <= (end - root) * leaves_per_root
  claim never panics
  claim root * leaves_per_root <= result and result + leaves <= end * leaves_per_root

  // A tall tree's rungs would otherwise all start in the same set of the processor's cache.
  first = root * leaves_per_root
  spare = end * leaves_per_root - first - leaves
  first + (rung * leaves_per_cache_line) % (spare + 1)
}

fn anchor_shift_for(size: Size, tags: Tags) -> AnchorShift {
  proved require tags.format.slot(size) >= 1
  claim 1 << result <= tags.format.slot(size)
  claim result == signpost_bits or tags.format.slot(size) < 2 << result

  u8(min((size >> tags.slot_shift).bit_width() - 1, signpost_bits))
}

fn leaf_count(slot_count: Size, anchor_shift: AnchorShift) -> Size {
  max(slot_count.ceil_div(Int(64) << anchor_shift), 1)
}

fn Shelf.new(
  rung: Rung,
  anchor_shift: AnchorShift,
  first_leaf: Size,
  gap: Gap,
  slot_count: Size,
) -> Shelf {
  proved require first_leaf < max_words
  claim never panics
  claim result.rung == rung and result.anchor_shift == anchor_shift and result.gap == gap
  claim result.first_leaf == first_leaf
    and result.end_leaf == first_leaf + leaf_count(slot_count, anchor_shift)
  claim result.has_room_for(slot_count)

  anchor_mask = (Int(1) << anchor_shift) - 1
  Shelf {
    anchor_shift,
    anchor_mask: u8(anchor_mask),
    bias: ((first_leaf * 64) << anchor_shift) + anchor_mask,
    gap,
    rung: proof_only(rung),
    first_leaf: proof_only(first_leaf),
    end_leaf: proof_only(first_leaf + leaf_count(slot_count, anchor_shift)),
  }
}

pub fn FreeIndex.first_root_of(self, rung: Rung) -> Size {
  proved require rung <= @layout.shelves.size

  @first_roots[rung]
}

pub fn FreeIndex.shelf_of(self, rung: Rung) -> Shelf {
  proved require rung < @layout.shelves.size
  claim never panics
  claim result == @layout.shelves[rung]

  @roots[@first_roots[rung]].shelf
}

pub fn FreeIndex.highest_rung(self) -> Rung? {
  claim never panics
  claim if result is some(rung) {
    rung < @layout.shelves.size and any anchor: Anchor { anchor.rung == rung and @holds(anchor) }
  }

  claim every anchor: Anchor {
    if @holds(anchor) { result is some(rung) and anchor.rung <= rung }
  }

  prove every anchor: Anchor {
    if @holds(anchor) { @has_stock(anchor.rung) }
  } by {
    @anchor_is_stocked(anchor)
  }

  word = try @words[..@first_roots[0]].find_last_where(bits => bits != 0)
  root = word * 64 + @words[word].bit_width() - 1
  proof highest_bit_is_set(@words[word])
  proof @root_has_an_anchor(root)

  Int(@roots[root].rung)
}

// Adds a block, and tags it as free.
pub inline fn FreeIndex.add(
  edit self,
  shape: Shape,
  edit tags: Tags,
  shelf: Shelf,
  place: Place,
  state: State,
) {
  spec format = old tags.format
  spec start = Start { offset: format.offset_of(place), kind: format.kind_of(state), is_free: true }
  spec first = format.slot(start.offset)
  spec added = Anchor { rung: shelf.rung, slot: shelf.anchor_of(first) }
  proved require shape.is_narrow == tags.is_narrow, shape.height == @height
  proved require @layout.shelves.get(shelf.rung) == shelf, @layout.slot_count == tags.slot_count
  proved require tags.is_place(place, start.offset),
    format.is_state(state),
    added.slot < tags.slot_count
  claim never panics
  claim tags.marks
    == (old tags.marks)
      .with_item_at(added.slot, :blank(added.slot - first))
      .with_item_at(first, :start(start))
  claim every other: Anchor { @holds(other) == (other == added or (old self).holds(other)) }

  proof format.place_has_parts(start.offset, tags.roles[first])
  proof shelf.anchor_has_bit(first, tags.slot_count)
  slot = tags.slot_of(place)
  tags.set_free(shape, place, state, signpost: shelf.steps_to_anchor(slot))
  @set_anchor(shape, shelf, slot)
}

inline fn FreeIndex.set_anchor(edit self, shape: Shape, shelf: Shelf, slot: Int) {
  spec added = Anchor { rung: shelf.rung, slot: shelf.anchor_of(slot) }
  proved require shape.height == @height, @layout.shelves.get(shelf.rung) == shelf
  proved require 0 <= slot, added.slot < @layout.slot_count <= 1 << 56
  claim never panics
  claim every other: Anchor { @holds(other) == (other == added or (old self).holds(other)) }

  proof shelf.anchor_has_bit(slot, @layout.slot_count)
  anchor = shelf.anchor_bit(slot)
  spec leaf = @words[anchor >> 6] | (u64(1) << (anchor & 63))
  proof @layout.leaf_is_written(@words, shelf.rung, anchor >> 6, leaf)
  @words[anchor >> 6] |= u64(1) << (anchor & 63)

  var bit = (anchor >> 6) + shelf.gap
  proof @layout.bit_is_raised(@words, bit, @height)
  @words[bit >> 6] |= u64(1) << (bit & 63)
  for done in 0..shape.height {
    invariant @layout.is_summed(@words, stale_above(bit, @height - done)) and @words[bit >> 6] != 0

    proof @layout.climb(bit, @height - done)
    bit >>= 6
    proof @layout.bit_is_raised(@words, bit, @height - done - 1)
    @words[bit >> 6] |= u64(1) << (bit & 63)
  }

  proof @layout.anchor_is_changed(old @words, @words, shelf.rung, added.slot, leaf, true)
}

// Removes the free block that starts in this slot, and leaves its tag to the caller.
pub inline fn FreeIndex.remove(edit self, shape: Shape, shelf: Shelf, slot: Int) {
  spec removed = Anchor { rung: shelf.rung, slot: shelf.anchor_of(slot) }
  proved require shape.height == @height, @layout.shelves.get(shelf.rung) == shelf
  proved require 0 <= slot, removed.slot < @layout.slot_count <= 1 << 56, @holds(removed)
  claim never panics
  claim every other: Anchor {
    @holds(other) == (other != removed and (old self).holds(other))
  }

  proof shelf.anchor_has_bit(slot, @layout.slot_count)
  anchor = shelf.anchor_bit(slot)
  var rest = @words[anchor >> 6] & ~(u64(1) << (anchor & 63))
  spec leaf = rest
  proof @layout.leaf_is_written(@words, shelf.rung, anchor >> 6, leaf)
  @words[anchor >> 6] = rest

  var bit = (anchor >> 6) + shelf.gap
  for done in 0..shape.height + 1 {
    invariant if done > @height {
      @layout.is_summed(@words, no_bit)
    } else {
      @layout.is_draining(@words, bit, @height - done, rest)
    }

    proof @layout.bit_is_drained(@words, bit, @height - done, rest)
    rest = @words[bit >> 6] ^ (u64(rest == 0) << (bit & 63))
    @words[bit >> 6] = rest
    bit >>= 6
  }

  proof @layout.anchor_is_changed(old @words, @words, shelf.rung, removed.slot, leaf, false)
}

// Removes the first free block under a root that has one, and returns the slot of its anchor.
pub inline fn FreeIndex.take_first(edit self, shape: Shape, root: Size) -> Int {
  proved require shape.height == @height, root < 64 * @layout.first_root(), is_set(@words, root)
  claim never panics
  claim root < @roots.size and (old self).holds(Anchor { rung: @roots[root].rung, slot: result })
  claim every other: Anchor {
    @holds(other)
      == (other != Anchor { rung: @roots[root].rung, slot: result } and (old self).holds(other))
  }

  proof @root_has_an_anchor(root)
  spec rung = Int(@roots[root].rung)
  var bit: Int = root
  for level in 0..shape.height {
    // The search stays under this rung's roots, and only follows each word's lowest bit.
    invariant is_under(bit, level, @first_roots[rung], @first_roots[rung + 1])

    // The loop below relies on this to know which bit to clear.
    invariant is_set(@words, bit) and is_leftmost(@words, root, bit, level)

    proof @layout.descend(@words, rung, bit, level)
    bit = @words[bit].trailing_zeros() + bit * 64
  }

  proof @layout.descend(@words, rung, bit, @height)
  shelf = @roots[root].shelf
  leaf = bit - shelf.gap
  anchors = @words[leaf]
  first = leaf * 64 + anchors.trailing_zeros()

  // On this path each word loses its lowest bit, if the one below has none left.
  var rest = anchors & (anchors -% 1)
  proof lowest_bit_is_cleared(anchors)
  proof @layout.leaf_is_written(@words, rung, leaf, rest)
  proof @layout.climb(bit, @height)
  @words[leaf] = rest
  spec leaves = @words
  for done in 0..shape.height {
    invariant @layout.has_same_leaves(@words, leaves)
      and @layout.is_draining(@words, bit, @height - done, rest)
    invariant is_leftmost(old @words, root, bit, @height - done)
    invariant every at in 0..min(bit, @layout.first_leaf()) { @words[at] == (old @words)[at] }

    proof @layout.bit_is_drained(@words, bit, @height - done, rest)
    proof lowest_bit_is_drained(@words[bit >> 6], rest)
    bit >>= 6
    rest = @words[bit] & (@words[bit] -% u64(rest == 0))
    @words[bit] = rest
  }

  proof @layout.bit_is_drained(@words, root, 0, rest)
  @words[root >> 6] ^= u64(rest == 0) << (root & 63)

  proof shelf.bit_has_anchor(first, @layout.slot_count)
  slot = shelf.anchor_slot(first)
  proof @layout.anchor_is_changed(old @words, @words, rung, slot, anchors & (anchors -% 1), false)
  slot
}

fn Shelf.anchor_bit(self, slot: Int) -> Int { (slot + @bias) >> @anchor_shift }

inline fn Shelf.steps_to_anchor(self, slot: Int) -> u8 {
  proved require 0 <= slot <= 1 << 56, @anchor_mask == @spacing() - 1
  claim never panics
  claim result == @anchor_mask - (slot + @bias) % @spacing()

  ~u8.wrap(slot + @bias) & @anchor_mask
}

fn Shelf.anchor_slot(self, bit: Int) -> Int {
  require 0 <= bit <= 1 << 54

  (bit << @anchor_shift) - @bias + @anchor_mask
}

// Whether any of this rung's roots has its bit set.
pub spec fn FreeIndex.has_stock(self, rung: Int) -> Bool {
  0 <= rung < @layout.shelves.size
    and any root in @first_roots[rung]..@first_roots[rung + 1] { is_set(@words, root) }
}
