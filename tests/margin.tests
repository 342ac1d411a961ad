import buddies { Ladder, MarginOutOfRange, Recording }
import random
import ../bench/streams { packets, stream }
import ./samples {
  arrivals, is_just_enough, random_ladder, random_recording, readme_ladder, refuses_nothing,
  short_recording, worse_with_more_room,
}

// Sizes with a margin, and checks the room against one that's counted out a block at a time.
fn checked_room(recording: Recording, ladder: Ladder, margin: Int) -> Size {
  (bare, top) = (recording.room_on(ladder), ladder.sizes[ladder.sizes.size - 1])
  var wanted = 0
  while 100 * i128(wanted) < (100 + margin) * i128(bare) { wanted += top }

  room = recording.room_with_margin(ladder, margin)
  if refuses_nothing(recording, ladder, wanted) {
    expect room == wanted
  } else {
    expect room > wanted and is_just_enough(recording, ladder, room)
  }

  room
}

test "a margin is added exactly, and rounded up to whole blocks" {
  (margin, room) = each((0, 200), (1, 300), (50, 300), (51, 400), (100, 400))
  expect short_recording().room_with_margin(readme_ladder(), margin) == room
}

test "the packets get a margin on the binary ladder" {
  ladder = Ladder.binary(16, up_to: 2048)
  expect stream(packets).room_with_margin(ladder, 0) == 362_496
  expect stream(packets).room_with_margin(ladder, 10) == 399_360
}

test "even a fraction of a unit takes another block" {
  expect arrivals([1]).room_with_margin(Ladder([1], []), 1) == 2
  expect arrivals(List.filled(100, 1)).room_with_margin(Ladder([1], []), 7) == 107
  expect arrivals(List.filled(101, 1)).room_with_margin(Ladder([1], []), 1) == 103
}

test "a room of 0 stays 0" {
  expect Recording([]).room_with_margin(readme_ladder(), 100) == 0
}

test "sizing refuses a bad margin before anything else" {
  bad = each(-1, 101, Int.min_value(), Int.max_value())
  ladder = each(readme_ladder(), Ladder.binary(16, up_to: 32), Ladder([1 << 56], []))
  expect short_recording().room_with_margin(ladder, bad) fails MarginOutOfRange { margin: bad }
  expect Recording([]).room_with_margin(ladder, bad) fails MarginOutOfRange { margin: bad }
}

test "with a good margin, sizing's own errors come through" {
  (recording, margin) = (short_recording(), each(0, 100))
  expect recording.room_with_margin(Ladder([40], []), margin) fails :message_too_large_at(1)
  expect recording.room_with_margin(Ladder([1 << 56], []), margin) fails :room_too_large
}

test "a margin may take the room to 2^56, and no further" {
  ladder = Ladder([1 << 55], [])
  expect arrivals([1]).room_with_margin(ladder, 100) == 1 << 56
  expect arrivals([1, 1]).room_with_margin(ladder, 0) == 1 << 56
  expect arrivals([1, 1]).room_with_margin(ladder, each(1, 100)) fails :room_too_large

  // Here it's only the rounding that passes it.
  expect arrivals([1]).room_with_margin(Ladder([(1 << 55) + 1], []), 1) fails :room_too_large
}

test "a margin never gives a room that refuses the recording" {
  (recording, ladder) = worse_with_more_room()
  (margin, room) = each((0, 48), (1, 72), (25, 72), (26, 72), (50, 72), (51, 84))
  expect checked_room(recording, ladder, margin) == room
}

test "a margin is refused if its room won't do, and the next is past 2^56" {
  (recording, ladder) = worse_with_more_room(unit: 1 << 50)
  expect recording.room_with_margin(ladder, 0) == 48 << 50
  expect recording.room_with_margin(ladder, 25) fails :room_too_large
}

test "a margin error's message says what was wrong" {
  expect "{MarginOutOfRange { margin: 101 }}" == "the margin of 101% isn't between 0 and 100"
}

test "a margin keeps its promises, on any ladder" (seed: u32) {
  var rng = random.new(seed)
  unit = [1, 8, 1500, (1 << 40) + 1][rng.below(4)]
  ladder = random_ladder(edit rng, unit)
  top = ladder.sizes[ladder.sizes.size - 1]
  sizes = List.filled_by(6, _ => rng.below(top + 1))
  recording = random_recording(edit rng, sizes, rng.below(300))
  _ = checked_room(recording, ladder, rng.below(101))
}
