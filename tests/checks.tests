// Checks of a room or a design that several tests use.
import buddies { Allocator, Ladder, LadderDesign, Recording }
import ./classics { classic_rooms }
import ./samples { largest_size }

// Plays the recording as its owner would, with none of the package's code for recordings.
pub fn refuses_nothing(recording: Recording, ladder: Ladder, room: Int) -> Bool {
  var arena = Allocator.fitting(ladder, room), offsets = List<Int>()
  for step in recording.steps {
    match step {
      :arrive(size) => offsets.push(arena.allocate(size).offset catch _ { return false })
      :leave(message) => arena.free(offsets[message])
    }
  }

  true
}

// The room is a whole number of the largest size, and is enough, though one block fewer isn't.
pub fn is_just_enough(recording: Recording, ladder: Ladder, room: Int) -> Bool {
  top = largest_size(ladder)
  room % top == 0
    and refuses_nothing(recording, ladder, room)
    and (room == 0 or not refuses_nothing(recording, ladder, room - top))
}

// Designs, and checks all that's promised of any design.
pub fn checked_design(
  recording: Recording,
  alignment: Int,
  least_size: Int,
  max_splits: Int,
) -> LadderDesign {
  design = recording.design(alignment, least_size, max_splits)
  ladder = design.ladder
  expect ladder.sizes.all(size => size % alignment == 0 and size >= least_size)
  expect ladder.splits().size <= max_splits
  expect design.room == recording.room_on(ladder)
  expect is_just_enough(recording, Ladder(ladder.sizes, ladder.splits()), design.room)
  expect classic_rooms(recording, alignment, least_size, max_splits)
    .all(room => design.room <= room)
  design
}
