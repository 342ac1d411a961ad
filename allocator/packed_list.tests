import random

test "it agrees with a list, at every width" (seed: u32) {
  bits = each(0, 1, 2, 3, 8, 9, 17, 32, 33, 56)
  var rng = random.new(seed), packed = PackedList(70, bits), model = List.filled(70, 0)
  for _ in 0..100 {
    at = rng.below(70)
    model[at] = rng.below(1 << bits)
    packed.store(at, u64(model[at]))
  }

  for at in -1..=70 { expect packed.get(at) == model.get(at) }
}
