// Recordings and ladders that several tests use.
import buddies { Ladder, RecordedStep, Recording, Split }
import random { Rng }

pub fn readme_ladder() -> Ladder {
  splits = [Split(100, 60, 40), Split(100, 80, 20), Split(60, 40, 20), Split(40, 20, 20)]
  Ladder([20, 40, 60, 80, 100], splits)
}

pub fn short_recording() -> Recording {
  Recording([:arrive(33), :arrive(60), :arrive(15), :leave(0), :leave(2), :arrive(45), :arrive(0)])
}

// On its ladder, this recording fits in 48 units, and not in 60.
pub fn worse_with_more_room(unit: Int = 1) -> (Recording, Ladder) {
  sizes = [1, 2, 5, 7, 8, 12].map(size => size * unit)
  splits = [Split(8 * unit, 7 * unit, unit), Split(12 * unit, 7 * unit, 5 * unit)]
  recording = Recording([
    :arrive(8 * unit),
    :arrive(unit),
    :arrive(unit),
    :arrive(2 * unit),
    :arrive(2 * unit),
    :arrive(2 * unit),
    :leave(0),
    :arrive(5 * unit),
    :leave(4),
    :leave(1),
    :arrive(unit),
    :arrive(5 * unit),
    :leave(7),
    :arrive(12 * unit),
  ])

  (recording, Ladder(sizes, splits))
}

// Messages of these sizes arrive, and none leaves.
pub fn arrivals(sizes: [Int]) -> Recording {
  Recording(sizes.map(size => RecordedStep.arrive(size)))
}

pub fn largest_size(ladder: Ladder) -> Size { ladder.sizes[ladder.sizes.size - 1] }

pub fn largest_message(recording: Recording) -> Int {
  sizes = recording.steps.filter_map(step => if step is :arrive(size) { size } else { none })
  sizes.max() else panic("a message arrives")
}

pub fn random_recording(edit rng: Rng, sizes: [Int], length: Int) -> Recording {
  var steps = List<RecordedStep>(), held = List<Int>(), arrived = 0
  for _ in 0..length {
    if not held.is_empty() and rng.chance(0.4) {
      steps.push(:leave(held.remove(rng.below(held.size))))
    } else {
      steps.push(:arrive(sizes[rng.below(sizes.size)]))
      held.push(arrived)
      arrived += 1
    }
  }

  Recording(steps)
}

// Every split of these sizes that adds up.
pub fn every_split(sizes: [Int]) -> List<Split> {
  sums = sizes.flat_map(left => sizes.map(right => Split(left + right, left, right)))
  sums.filter(split => sizes.has(split.whole))
}

// Some multiples of the unit, up to 24 times it and in any order, with some of their splits.
pub fn random_table(edit rng: Rng, unit: Int) -> (List<Int>, List<Split>) {
  sizes = rng.sample(List.filled_by(24, n => (n + 1) * unit), 1 + rng.below(16))
  splits = every_split(sizes).filter(_ => rng.chance(0.4))
  (sizes, splits)
}

pub fn random_ladder(edit rng: Rng, unit: Int) -> Ladder {
  (sizes, splits) = random_table(edit rng, unit)
  Ladder(sizes, splits)
}

// A ladder, and a recording of messages that it can hold.
pub fn random_recording_and_ladder(edit rng: Rng) -> (Recording, Ladder) {
  unit = [1, 8, 1500, (1 << 40) + 1][rng.below(4)]
  ladder = random_ladder(edit rng, unit)
  sizes = List.filled_by(6, _ => rng.below(largest_size(ladder) + 1))
  (random_recording(edit rng, sizes, rng.below(300)), ladder)
}
