import random

test "it agrees with a list, at every height" (seed: u32) {
  limit = each(1, 64, 65, 4096, 4097, 262_145)
  var rng = random.new(seed), tree = BitTree(limit), model = List<Int>()

  // Neighbors share words, which is where a removal could clear too much.
  middle = rng.below(limit)
  numbers = [0, limit - 1, middle, middle ^ 1, middle ^ 64, middle ^ 4096].filter(n => n < limit)
  for _ in 0..40 {
    number = numbers[rng.below(numbers.size)]
    if rng.chance(0.4) {
      tree.add(number)
      model.push(number)
    } else {
      tree.remove(number)
      model.retain(other => other != number)
    }

    expect tree.lowest() == model.min() and tree.is_empty() == model.is_empty()
  }
}
