// Designs for messages that are far larger than the least size.
import buddies { LadderDesign, RecordedStep, Recording }
import random
import tasks
import ../bench/streams { stream }
import ./checks { checked_design }
import ./samples { random_recording }

// Designs, and fails if that takes more than 768 MiB.
fn design_in_bounded_memory(
  recording: Recording,
  alignment: Int,
  least_size: Int,
  max_splits: Int,
  margin: Int = 0,
) -> LadderDesign {
  tasks.isolated(
    limits: tasks.Limits { memory: 768 << 20 },
    () => recording.design_with_margin(alignment, least_size, max_splits, margin),
  )
}

// Designs in bounded memory, checks all that's promised of the design, and returns its room.
fn designed_room(recording: Recording, alignment: Int, least_size: Int, max_splits: Int) -> Size {
  design = design_in_bounded_memory(recording, alignment, least_size, max_splits)
  expect design == checked_design(recording, alignment, least_size, max_splits)
  design.room
}

fn arriving(count: Int, size: Int) -> List<RecordedStep> { List.filled(count, :arrive(size)) }

// Some messages arrive, every other one leaves, and then one arrives that fits in none of the gaps.
fn gaps(count: Int, size: Int, first_message: Int = 0) -> List<RecordedStep> {
  leaving = List.filled_by(count / 2, n => RecordedStep.leave(first_message + 2 * n))
  arriving(count, size) + leaving + arriving(1, 2 * size)
}

// The first messages lead to a proposal whose largest size is only a few splits from the small
// ones. On that ladder they spread over the arena, however large it is, and seldom leave a block
// whole for the last message.
//
// - A large message is 2^30, and a small one is that divided by `ratio`, `levels` times over. The
//   first messages, which leave at once, have the size of what each of those divisions leaves over.
// - `early` small messages arrive while a large one is held, so they can't land in its block.
// - `late` more arrive after it has left, and can land in the block that the last message needs.
fn scattering(ratio: Int, levels: Int, early: Int, late: Int) -> Recording {
  large = 1 << 30
  var passing: List<Int> = [1024], small = large
  for _ in 0..levels {
    passing.push(small - small / ratio)
    small /= ratio
  }

  var steps = List<RecordedStep>()
  for message, size in passing { steps += [:arrive(size), :leave(message)] }
  steps += arriving(1, large) + arriving(early, small) + [:leave(passing.size)]
  Recording(steps + arriving(late, small) + arriving(1, large))
}

test "a few huge messages get a design" {
  (bits, alignment, least_size, max_splits) = each((36, 8, 16, 64), (32, 1, 1, 33), (53, 1, 1, 64))
  expect designed_room(Recording(gaps(4, 1 << bits)), alignment, least_size, max_splits)
    <= 6 << bits
}

test "a tiny message among huge ones gets a design" {
  recording = Recording(arriving(1, 1) + gaps(4, 1 << 36, first_message: 1))
  expect designed_room(recording, 1, 1, 1000) <= 1 << 39
}

test "many messages of a MiB get a design" {
  expect designed_room(Recording(gaps(50_000, 1 << 20)), 1, 1, 64) <= 50_002 << 20
}

test "streams of large buffers get a design" {
  buffers = stream(List.filled_by(9, n => 1 << (20 + n)))
  expect buffers.peak == 35_368_468_480
  expect designed_room(buffers, 1, 1, 64) <= 36_238_786_560

  extents = stream(List.filled_by(5, n => 1 << (30 + n)))
  expect extents.peak == 3_825_742_118_912
  expect designed_room(extents, 8, 16, 64) <= 3_934_190_043_136
}

test "a proposal that needs hundreds of times the peak doesn't use up the memory" {
  recording = scattering(ratio: 16, levels: 3, early: 10_000, late: 69)
  expect designed_room(recording, 1, 1, 64) <= 4 << 30
}

test "a margin's room may grow far without using up the memory" {
  recording = scattering(ratio: 64, levels: 4, early: 21_000, late: 239)
  bare = design_in_bounded_memory(recording, 1, 1, 64)
  design = design_in_bounded_memory(recording, 1, 1, 64, margin: 10)
  expect design.ladder == bare.ladder and design.room > 5 * bare.room
}

test "a design's memory is bounded, whatever the sizes and the limits" (seed: u32) {
  var rng = random.new(seed)
  (alignment, least_size) = (1 + rng.below(8), 1 + rng.below(16))
  max_splits = [rng.below(8), rng.below(120), Int.max_value()][rng.below(3)]

  // Sizes that suit a classic ladder make it worth sizing.
  large = least_size.round_up(alignment) << rng.below(44)
  choices = [large, 2 * large, 3 * large, 4 * large, rng.below(4 * large), rng.below(100)]
  recording = random_recording(edit rng, rng.sample(choices, 1 + rng.below(6)), 1 + rng.below(30))

  bare = designed_room(recording, alignment, least_size, max_splits)
  doubled = design_in_bounded_memory(recording, alignment, least_size, max_splits, margin: 100)
  expect doubled.room >= 2 * bare
}
