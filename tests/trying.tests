import buddies { Ladder, Recording, Trial }
import random
import ../bench/streams { packets, stream }
import ./model
import ./samples { arrivals, random_ladder, random_recording, readme_ladder, short_recording }

fn try_short(room: Int) -> Trial { short_recording().try_on(readme_ladder(), room) }

test "a trial counts the refusals and the waste" {
  expect try_short(100) == Trial { refused: 2, first_refused: 2, total_waste: 27 }
  expect try_short(120) == Trial { refused: 1, first_refused: 5, total_waste: 32 }
  expect try_short(160) == Trial { refused: 0, first_refused: none, total_waste: 47 }
  expect try_short(19) == Trial { refused: 5, first_refused: 0, total_waste: 0 }
}

test "a bad room is refused, even with nothing to play" {
  recording = each(short_recording(), Recording([]))
  expect recording.try_on(readme_ladder(), each(-1, (1 << 56) + 1)) fails :capacity_out_of_range
}

test "a refused message's leaving frees nobody else's block" {
  size = each(100, 101, Int.max_value())
  recording = Recording([:arrive(100), :arrive(size), :leave(1), :arrive(1)])
  expect recording.try_on(readme_ladder(), 100)
    == Trial { refused: 2, first_refused: 1, total_waste: 0 }
}

test "a trial's waste may outgrow an Int" {
  turns = List.filled_by(200, message => message)
  recording = Recording(turns.flat_map(message => [:arrive(0), :leave(message)]))
  expect recording.try_on(Ladder([1 << 56], []), 1 << 56).total_waste == i128(1 << 56) * 200
}

test "the packets on the binary ladder" {
  (recording, ladder) = (stream(packets), Ladder.binary(16, up_to: 2048))
  expect recording.try_on(ladder, 362_496)
    == Trial { refused: 0, first_refused: none, total_waste: 4_270_176 }

  tight = recording.try_on(ladder, 360_448)
  expect tight.refused == 2 and tight.first_refused == 5947
}

test "a trial agrees with the model" (seed: u32) {
  var rng = random.new(seed)
  unit = [1, 8, 1500][rng.below(3)]
  ladder = random_ladder(edit rng, unit)
  recording = random_recording(edit rng, List.filled_by(6, _ => rng.below(26 * unit)), 40)
  room = rng.below(150 * unit)
  expect recording.try_on(ladder, room)
    == model.play(ladder.sizes, ladder.splits(), room, recording.steps)
}
