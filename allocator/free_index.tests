import random

const sizes: List<Size> = [1, 3, 700]

fn FreeIndex.first_stocked(self, rung: Rung) -> Size? {
  for root in @first_root_of(rung)..@first_root_of(rung + 1) {
    if ((@words[root / 64] >> (root % 64)) & 1) == 1 { return root }
  }

  none
}

fn compare_with_list(seed: Int, capacity: Size, height: Size, rung: Rung) {
  var tags = Tags(sizes, capacity, kinds: 3, roles: 1), index = FreeIndex(sizes, tags)
  expect index.height == height
  shape = Shape { is_narrow: true, height }
  shelf = index.roots[index.first_root_of(rung)].shelf

  // Neighbors share words, which is where a removal could clear too much.
  var rng = random.new(seed), model = List<Int>()
  count = capacity / sizes[rung]
  middle = rng.below(count)
  numbers = [0, count - 1, middle, middle ^ 1, middle ^ 64, middle ^ 4096, middle ^ 262_144]
  slots = numbers.filter(n => n < count).map(n => capacity - (n + 1) * sizes[rung])
  for _ in 0..40 {
    slot = slots[rng.below(slots.size)]
    if rng.chance(0.2) and index.first_stocked(rung) is some(root) {
      first = tags.follow_signpost(shape, index.take_first(shape, root))
      expect first == model.min()
      model.retain(other => other != first)
    } else if model.has(slot) {
      index.remove(shape, shelf, slot)
      model.retain(other => other != slot)
    } else {
      index.add(shape, edit tags, shelf, tags.place_of(slot), tags.state_of(rung))
      model.push(slot)
    }

    expect index.highest_rung() == if model.is_empty() { none } else { some(rung) }
  }
}

test "it agrees with a list" (seed: u32) {
  (capacity, height) =
    each((700, 1), (4096, 1), (4097, 1), (131_072, 1), (131_073, 2), (262_145, 2))
  compare_with_list(seed, capacity, height, rung: each(0..3))
}

test "it agrees with a list in a tall tree" {
  compare_with_list(seed: each(0..4), capacity: (1 << 24) + 1, height: 3, rung: each(0..3))
}
