import buddies { Ladder, RecordedStep, Recording, SizingError }
import random
import ../bench/streams { packets, stream }
import ./checks { is_just_enough }
import ./samples {
  arrivals, random_recording_and_ladder, readme_ladder, short_recording, worse_with_more_room,
}

test "the room is a whole number of the largest size" {
  expect short_recording().room_on(readme_ladder()) == 200
  expect stream(packets).room_on(Ladder.binary(16, up_to: 2048)) == 362_496
}

test "only a recording with no arrivals needs no room" {
  expect Recording([]).room_on(readme_ladder()) == 0
  expect arrivals([0]).room_on(readme_ladder()) == 100
  expect arrivals(List.filled(9, 0)).room_on(Ladder.binary(16, up_to: 64)) == 192
}

test "the first message that's larger than every size is named by its step" {
  expect short_recording().room_on(Ladder.binary(16, up_to: 32)) fails :message_too_large_at(0)

  recording = Recording([:arrive(100), :leave(0), :arrive(101), :arrive(Int.max_value())])
  expect recording.room_on(readme_ladder()) fails :message_too_large_at(2)
}

test "a room that's enough may not be with one more block" {
  (recording, ladder) = worse_with_more_room()
  expect recording.room_on(ladder) == 48 and is_just_enough(recording, ladder, 48)
  expect recording.try_on(ladder, 60).refused == 1
}

test "a room may be 2^56, and no more" {
  ladder = Ladder.binary(1 << 50, up_to: 1 << 53)
  expect arrivals(List.filled(64, 1)).room_on(ladder) == 1 << 56
  expect arrivals(List.filled(each(65, 100_000), 1)).room_on(ladder) fails :room_too_large
  expect arrivals([1, 1]).room_on(Ladder([(1 << 55) + 1], [])) fails :room_too_large
}

test "stranded space can take the room past 2^56" {
  // The small size can't be made, so each message takes a large block.
  ladder = Ladder([1 << 46, 1 << 50], [])
  expect arrivals(List.filled(64, 1)).room_on(ladder) == 1 << 56
  expect arrivals(List.filled(65, 1)).room_on(ladder) fails :room_too_large
}

test "no arena is made for a peak that's already past 2^56" {
  expect arrivals([1 << 56, 1]).room_on(Ladder.binary(1, up_to: 1 << 56)) fails :room_too_large
}

test "sizing gives the same rooms through the stand-in as through a real arena" {
  // With 2^23, the search starts in a real arena and passes to the stand-in. With 2^50, no real one
  // would fit in memory.
  size = each(1 << 23, 1 << 50)
  four = List.filled(4, RecordedStep.arrive(size))
  recording = Recording(four + [:leave(0), :leave(2), :arrive(2 * size)])
  ladder = Ladder.binary(1, up_to: 2 * size)
  expect recording.room_on(ladder) == 6 * size
  expect recording.room_with_margin(ladder, 10) == 8 * size
}

test "a sizing error's message says what was wrong" {
  expect "{SizingError.message_too_large_at(2)}"
    == "the message that arrives at step 2 is larger than every size on the ladder"
  expect "{SizingError.room_too_large}" == "the recording would need a room of more than 2^56"
}

test "the room is just enough, on any ladder" (seed: u32) {
  var rng = random.new(seed)
  (recording, ladder) = random_recording_and_ladder(edit rng)
  expect is_just_enough(recording, ladder, recording.room_on(ladder))
}
