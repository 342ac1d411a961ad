import buddies { Ladder, LadderDesign, MarginOutOfRange, Recording }
import random
import ../bench/streams { packets, stream }
import ./checks { is_just_enough, refuses_nothing }
import ./samples {
  arrivals, largest_size, random_recording, random_recording_and_ladder, readme_ladder,
  short_recording, worse_with_more_room,
}

// Sizes with a margin, and checks the room against one that's counted out a block at a time.
fn checked_room_with_margin(recording: Recording, ladder: Ladder, margin: Int) -> Size {
  (bare, top) = (recording.room_on(ladder), largest_size(ladder))
  var wanted = 0
  while 100 * i128(wanted) < (100 + margin) * i128(bare) { wanted += top }

  room = recording.room_with_margin(ladder, margin)
  if refuses_nothing(recording, ladder, wanted) {
    expect room == wanted
  } else {
    expect room > wanted and is_just_enough(recording, ladder, room)
  }

  room
}

test "a margin is added exactly, and rounded up to whole blocks" {
  (margin, room) = each((0, 200), (1, 300), (50, 300), (51, 400), (100, 400))
  expect short_recording().room_with_margin(readme_ladder(), margin) == room
}

test "the packets get a margin on the binary ladder" {
  ladder = Ladder.binary(16, up_to: 2048)
  expect stream(packets).room_with_margin(ladder, 0) == 362_496
  expect stream(packets).room_with_margin(ladder, 10) == 399_360
}

test "even a fraction of a unit takes another block" {
  expect arrivals([1]).room_with_margin(Ladder([1], []), 1) == 2
  expect arrivals(List.filled(100, 1)).room_with_margin(Ladder([1], []), 7) == 107
  expect arrivals(List.filled(101, 1)).room_with_margin(Ladder([1], []), 1) == 103
}

test "a room of 0 stays 0" {
  expect Recording([]).room_with_margin(readme_ladder(), 100) == 0
}

test "sizing refuses a bad margin before anything else" {
  bad = each(-1, 101, Int.min_value(), Int.max_value())
  ladder = each(readme_ladder(), Ladder.binary(16, up_to: 32), Ladder([1 << 56], []))
  expect short_recording().room_with_margin(ladder, bad) fails MarginOutOfRange { margin: bad }
  expect Recording([]).room_with_margin(ladder, bad) fails MarginOutOfRange { margin: bad }
}

test "with a good margin, sizing's own errors come through" {
  (recording, margin) = (short_recording(), each(0, 100))
  expect recording.room_with_margin(Ladder([40], []), margin) fails :message_too_large_at(1)
  expect recording.room_with_margin(Ladder([1 << 56], []), margin) fails :room_too_large
}

test "a margin may take the room to 2^56, and no further" {
  ladder = Ladder([1 << 55], [])
  expect arrivals([1]).room_with_margin(ladder, 100) == 1 << 56
  expect arrivals([1, 1]).room_with_margin(ladder, 0) == 1 << 56
  expect arrivals([1, 1]).room_with_margin(ladder, each(1, 100)) fails :room_too_large

  // Here it's only the rounding that passes it.
  expect arrivals([1]).room_with_margin(Ladder([(1 << 55) + 1], []), 1) fails :room_too_large
}

test "a margin never gives a room that refuses the recording" {
  (recording, ladder) = worse_with_more_room()
  (margin, room) = each((0, 48), (1, 72), (25, 72), (26, 72), (50, 72), (51, 84))
  expect checked_room_with_margin(recording, ladder, margin) == room
}

test "a margin is refused if its room won't do, and the next is past 2^56" {
  (recording, ladder) = worse_with_more_room(unit: 1 << 50)
  expect recording.room_with_margin(ladder, 0) == 48 << 50
  expect recording.room_with_margin(ladder, 25) fails :room_too_large
}

test "a margin error's message says what was wrong" {
  expect "{MarginOutOfRange { margin: 101 }}" == "the margin of 101% isn't between 0 and 100"
}

test "a margin keeps its promises, on any ladder" (seed: u32) {
  var rng = random.new(seed)
  (recording, ladder) = random_recording_and_ladder(edit rng)
  _ = checked_room_with_margin(recording, ladder, rng.below(101))
}

test "a design's room gets the margin" {
  (margin, room) = each((0, 192), (33, 256), (34, 320))
  expect short_recording().design_with_margin(alignment: 8, least_size: 16, max_splits: 0, margin)
    == LadderDesign { ladder: Ladder([64], []), room }
}

test "the packets get the same ladder, whatever the margin" {
  recording = stream(packets)
  ladder = recording.design(8, 16, 64).ladder
  expect ladder.sizes.last() == 1504

  for (margin, room) in [(0, 240_640), (15, 276_736), (16, 279_744)] {
    expect recording.design_with_margin(8, 16, 64, margin) == LadderDesign { ladder, room }
  }
}

test "designing refuses a bad margin before anything else" {
  bad = each(-1, 101, Int.min_value(), Int.max_value())
  recording = each(short_recording(), Recording([]), arrivals([1 << 56, 1]))
  expect recording.design_with_margin(8, 16, 64, bad) fails MarginOutOfRange { margin: bad }
  expect recording.design_with_margin(0, 0, -1, bad) fails MarginOutOfRange { margin: bad }
}

test "with a good margin, designing's own errors come through" {
  expect Recording([]).design_with_margin(8, 16, 64, 100) fails :no_arrivals
  expect short_recording().design_with_margin(0, 16, 64, 100) fails :alignment_out_of_range(0)
  expect short_recording().design_with_margin(8, 0, 64, 100) fails :least_size_out_of_range(0)
  expect short_recording().design_with_margin(8, 16, -1, 100) fails :negative_max_splits(-1)
}

test "a margin may take a design to 2^56, and no further" {
  half = 1 << 55
  expect arrivals([1]).design_with_margin(half, half, 0, 100).room == 1 << 56
  expect arrivals([1, 1]).design_with_margin(half, half, 0, 0).room == 1 << 56
  expect arrivals([1, 1]).design_with_margin(half, half, 0, 1) fails :design_too_large
}

test "a margin never gives a design that refuses the recording" {
  recording = Recording([
    :arrive(3),
    :leave(0),
    :arrive(2),
    :leave(1),
    :arrive(3),
    :leave(2),
    :arrive(3),
    :arrive(3),
    :leave(3),
    :arrive(2),
    :arrive(2),
    :arrive(3),
    :leave(4),
    :arrive(3),
    :leave(5),
    :arrive(3),
    :arrive(3),
    :arrive(3),
    :arrive(17),
    :leave(12),
    :leave(7),
    :arrive(13),
    :arrive(17),
  ])

  // One, two or three more blocks won't do.
  LadderDesign { ladder, room } = recording.design(1, 1, 6)
  expect room == 54 and ladder.sizes.last() == 18
  expect [72, 90, 108].all(larger => not refuses_nothing(recording, ladder, larger))

  design = recording.design_with_margin(1, 1, 6, margin: 10)
  expect design == LadderDesign { ladder, room: checked_room_with_margin(recording, ladder, 10) }
  expect design.room == 126
}

test "a margin changes only a design's room, whatever the traffic and the limits" (seed: u32) {
  var rng = random.new(seed)
  sizes = List.filled_by(1 + rng.below(8), _ => rng.below(4 << rng.below(8)))
  recording = random_recording(edit rng, sizes, 1 + rng.below(80))
  (alignment, least_size, max_splits) = (1 + rng.below(8), 1 + rng.below(16), rng.below(20))
  margin = rng.below(101)

  ladder = recording.design(alignment, least_size, max_splits).ladder
  expect recording.design_with_margin(alignment, least_size, max_splits, margin)
    == LadderDesign { ladder, room: checked_room_with_margin(recording, ladder, margin) }
}
