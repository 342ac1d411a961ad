// Recordings and ladders that several tests use.
import buddies { Allocator, Ladder, RecordedStep, Recording, Split }
import random { Rng }

pub fn readme_ladder() -> Ladder {
  splits = [Split(100, 60, 40), Split(100, 80, 20), Split(60, 40, 20), Split(40, 20, 20)]
  Ladder([20, 40, 60, 80, 100], splits)
}

pub fn short_recording() -> Recording {
  Recording([:arrive(33), :arrive(60), :arrive(15), :leave(0), :leave(2), :arrive(45), :arrive(0)])
}

// On its ladder, this recording fits in 48 units, and not in 60.
pub fn worse_with_more_room(unit: Int = 1) -> (Recording, Ladder) {
  sizes = [1, 2, 5, 7, 8, 12].map(size => size * unit)
  splits = [Split(8 * unit, 7 * unit, unit), Split(12 * unit, 7 * unit, 5 * unit)]
  recording = Recording([
    :arrive(8 * unit),
    :arrive(unit),
    :arrive(unit),
    :arrive(2 * unit),
    :arrive(2 * unit),
    :arrive(2 * unit),
    :leave(0),
    :arrive(5 * unit),
    :leave(4),
    :leave(1),
    :arrive(unit),
    :arrive(5 * unit),
    :leave(7),
    :arrive(12 * unit),
  ])

  (recording, Ladder(sizes, splits))
}

// Messages of these sizes arrive, and none leaves.
pub fn arrivals(sizes: [Int]) -> Recording {
  Recording(sizes.map(size => RecordedStep.arrive(size)))
}

pub fn largest_message(recording: Recording) -> Int {
  sizes = recording.steps.filter_map(step => if step is :arrive(size) { size } else { none })
  sizes.max() else panic("a message arrives")
}

pub fn random_recording(edit rng: Rng, sizes: [Int], length: Int) -> Recording {
  var steps = List<RecordedStep>(), held = List<Int>(), arrived = 0
  for _ in 0..length {
    if not held.is_empty() and rng.chance(0.4) {
      steps.push(:leave(held.remove(rng.below(held.size))))
    } else {
      steps.push(:arrive(sizes[rng.below(sizes.size)]))
      held.push(arrived)
      arrived += 1
    }
  }

  Recording(steps)
}

// Some multiples of the unit, up to 24 times it, with some of the splits that add up.
pub fn random_ladder(edit rng: Rng, unit: Int) -> Ladder {
  sizes = rng.sample(List.filled_by(24, n => (n + 1) * unit), 1 + rng.below(16))
  sums = sizes.flat_map(left => sizes.map(right => Split(left + right, left, right)))
  Ladder(sizes, sums.filter(split => sizes.has(split.whole) and rng.chance(0.4)))
}

// Plays the recording as its owner would, with none of the package's code for recordings.
pub fn refuses_nothing(recording: Recording, ladder: Ladder, room: Int) -> Bool {
  var arena = Allocator.fitting(ladder, room), offsets = List<Int>()
  for step in recording.steps {
    match step {
      :arrive(size) => offsets.push(arena.allocate(size).offset catch _ { return false })
      :leave(message) => arena.free(offsets[message])
    }
  }

  true
}

// The room is a whole number of the largest size, and is enough, though one block fewer isn't.
pub fn is_just_enough(recording: Recording, ladder: Ladder, room: Int) -> Bool {
  top = ladder.sizes[ladder.sizes.size - 1]
  room % top == 0
    and refuses_nothing(recording, ladder, room)
    and (room == 0 or not refuses_nothing(recording, ladder, room - top))
}
