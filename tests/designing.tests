import buddies { DesignError, Ladder, LadderDesign, RecordedStep, Recording }
import random
import ../bench/streams { packets, radio, spread, stream }
import ./checks { checked_design, is_just_enough }
import ./classics { classic_ladders, classic_rooms }
import ./samples { arrivals, largest_message, random_recording, short_recording }

test "with no splits, a design has the smallest allowed size that holds every message" {
  expect short_recording().design(alignment: 8, least_size: 16, max_splits: 0)
    == LadderDesign { ladder: Ladder([64], []), room: 192 }
  expect short_recording().design(alignment: 8, least_size: 100, max_splits: 0)
    == LadderDesign { ladder: Ladder([104], []), room: 312 }
  expect arrivals([0, 0]).design(8, 1, 0) == LadderDesign { ladder: Ladder([8], []), room: 16 }

  // The Fibonacci ladder from 16 and 32 has no splits either.
  expect arrivals([1, 32]).design(16, 16, 0) == LadderDesign { ladder: Ladder([32], []), room: 64 }
}

test "the README's design" {
  design = checked_design(short_recording(), 8, 16, 4)
  expect design.room == 128 and design.ladder.sizes == [16, 32, 48, 64]
  expect short_recording().try_on(design.ladder, 64).refused == 1
  expect short_recording().design_with_margin(8, 16, 4, margin: 15)
    == LadderDesign { ladder: design.ladder, room: 192 }
}

test "designs with the same room differ if their ladders do" {
  unsplit = short_recording().design(8, 16, 0)
  split = short_recording().design_with_margin(8, 16, 4, margin: 15)
  expect unsplit.room == 192 and split.room == 192
  expect unsplit.ladder != split.ladder and unsplit != split
}

test "each bad input to a design has its own error" {
  expect Recording([]).design(8, 16, 64) fails :no_arrivals

  bad = each(0, -1, (1 << 56) + 1, Int.min_value(), Int.max_value())
  expect short_recording().design(bad, 16, 0) fails :alignment_out_of_range(bad)
  expect short_recording().design(8, bad, 0) fails :least_size_out_of_range(bad)
  expect short_recording().design(8, 16, -1) fails :negative_max_splits(-1)
}

test "a design that's wrong in several ways is refused for the first" {
  expect Recording([]).design(0, 0, -1) fails :no_arrivals
  expect short_recording().design(0, 0, -1) fails :alignment_out_of_range(0)
  expect short_recording().design(8, 0, -1) fails :least_size_out_of_range(0)
  expect arrivals([(1 << 56) + 1]).design(8, 16, -1) fails :negative_max_splits(-1)
}

test "a design may reach 2^56, and no more" {
  max_splits = each(0, 1000)
  whole = LadderDesign { ladder: Ladder([1 << 56], []), room: 1 << 56 }
  expect arrivals([1 << 56]).design(1, 1, max_splits) == whole
  expect arrivals([1]).design(1 << 56, 1 << 56, max_splits) == whole

  expect arrivals([(1 << 56) + 1]).design(1, 1, max_splits) fails :design_too_large
  expect arrivals([Int.max_value()]).design(8, 1, max_splits) fails :design_too_large
  expect arrivals([1 << 56]).design(3, 1, max_splits) fails :design_too_large
  expect arrivals([1]).design(3, 1 << 56, max_splits) fails :design_too_large
  expect arrivals([1 << 56, 1]).design(1, 1, max_splits) fails :design_too_large
  expect arrivals([1, 1]).design(1, 1 << 56, max_splits) fails :design_too_large
}

test "splits may keep a design within 2^56 where one size can't" {
  recording = arrivals([1 << 55, 1 << 54, 1 << 54])
  expect recording.design(1 << 50, 1, 0) fails :design_too_large
  expect checked_design(recording, 1 << 50, 1, 64).room == 1 << 56
}

test "sizes below u may keep a design within 2^56, if its arena could be made" {
  // These fill 2^56, so u is 2^32, and the last two can't be rounded up to it.
  halves = List.filled_by(25, n => 1 << (55 - n))
  expect checked_design(arrivals(halves + [1 << 31]), 1 << 31, 1, 64).room == 1 << 56

  down_to_one = List.filled_by(56, n => 1 << (55 - n))
  expect arrivals(down_to_one + [1]).design(1, 1, 64) fails :design_too_large
}

test "a design's second try goes down to 1/2^32 of the peak, and no further" {
  to_2_24 = arrivals(List.filled_by(32, n => 1 << (55 - n)) + [1 << 24])
  to_2_23 = arrivals(List.filled_by(33, n => 1 << (55 - n)) + [1 << 23])
  expect to_2_24.peak == 1 << 56 and to_2_23.peak == 1 << 56
  expect to_2_24.design(1, 1, 64).room == 1 << 56
  expect to_2_23.design(1, 1, 64) fails :design_too_large
}

test "a design error's message says what was wrong" {
  expect "{DesignError.no_arrivals}" == "a design needs a recording in which a message arrives"
  expect "{DesignError.alignment_out_of_range(0)}" == "the alignment 0 isn't between 1 and 2^56"
  expect "{DesignError.least_size_out_of_range(0)}" == "the least size 0 isn't between 1 and 2^56"
  expect "{DesignError.negative_max_splits(-1)}" == "the limit of -1 splits is negative"
  expect "{DesignError.design_too_large}"
    == "no design was found whose sizes and room stay within 2^56"
}

test "the model's classic ladders need known rooms for the three streams" {
  expect classic_rooms(stream(packets), 8, 16, 64).min() == 274_944
  expect classic_rooms(stream(radio), 8, 16, 64).min() == 72_240
  expect classic_rooms(stream(spread), 8, 16, 64).min() == 519_168
  expect classic_rooms(stream(spread), 8, 16, 7)[..2] == [634_880, 525_312]
}

test "the model's classic ladders start at u, or higher to keep the limit on splits" {
  expect classic_ladders(stream(packets), 8, 16, 1)[0].sizes == [752, 1504]
  expect classic_ladders(stream(spread), 8, 16, 7)[1].sizes[0] == 256
  expect classic_ladders(short_recording(), 8, 16, 1)[2].sizes == [24, 48, 72]
  expect classic_ladders(arrivals([1 << 20, 32]), 8, 16, 14)[0].sizes[0] == 64

  huge = List.filled(4, 1 << 36)
  expect classic_ladders(arrivals(huge), 8, 16, 64)[0].sizes[0] == 16_384
  expect classic_ladders(arrivals(huge + [1]), 1, 1, 1000)[0].sizes[0] == 32_768
}

test "the three streams' designs need known rooms" {
  expect stream(packets).design(8, 16, 64).room == 240_640
  expect stream(radio).design(2, 16, 64).room == 54_432
  expect stream(radio).design(8, 16, 64).room == 57_024
  expect stream(spread).design(8, 16, 64).room == 488_064
}

test "a few awkward sizes need little more than their peak" {
  max_splits = each(64, Int.max_value())
  expect checked_design(stream(packets), 8, 16, max_splits).room <= 250_000
  expect checked_design(stream(radio), 2, 16, max_splits).room <= 58_000
}

test "a wide spread needs less than on any classic ladder" {
  expect checked_design(stream(spread), 8, 16, each(64, Int.max_value())).room <= 500_000
}

test "other awkward sizes come within 15% of their peak too" {
  sizes: List<Int> =
    each([37, 37, 101, 101, 263, 709, 1117], [100, 100, 100, 170], [64, 64, 330, 1514])
  recording = stream(sizes, arrivals: 5000)
  expect checked_design(recording, 1, 1, 64).room <= recording.peak * 115 / 100
}

test "huge messages beside tiny ones don't need a vast arena, even if every size is allowed" {
  recording = arrivals([(1 << 40) + 1, 1, 0, (1 << 40) + 1])
  design = recording.design(1, 1, 1000)
  expect design.room <= 3 * ((1 << 40) + (1 << 32))
  expect is_just_enough(recording, design.ladder, design.room)
}

test "one size is kept if splits save nothing" {
  expect arrivals([100, 100, 100]).design(1, 1, 64)
    == LadderDesign { ladder: Ladder([100], []), room: 300 }
}

test "with few splits, a design needs no more than a classic ladder that starts higher" {
  expect checked_design(stream(packets), 8, 16, 1).room <= 454_208
  expect checked_design(short_recording(), 8, 16, 1).room <= 144
  expect checked_design(stream(spread), 8, 16, 7).room <= 525_312
}

test "one large message doesn't make the small ones take large blocks" {
  recording = arrivals([1 << 20] + List.filled(100_000, 32))
  expect checked_design(recording, 8, 16, 14).room <= 8_388_608

  passing = Recording([:arrive(65_536), :leave(0)] + List.filled(4096, RecordedStep.arrive(16)))
  expect checked_design(passing, 8, 16, 11).room <= 131_072
}

test "a design keeps its promises, whatever the traffic and the limits" (seed: u32) {
  var rng = random.new(seed)
  unit = [1, 1, 7, 1 << 30][rng.below(4)]
  sizes = List.filled_by(1 + rng.below(20), _ => rng.below(unit << rng.below(12)))
  recording = random_recording(edit rng, sizes, 1 + rng.below(80))
  (alignment, least_size) = (unit * (1 + rng.below(12)), 1 + rng.below(40 * unit))
  max_splits = [0, 1, 2, rng.below(20), 64, Int.max_value()][rng.below(6)]

  design = checked_design(recording, alignment, least_size, max_splits)
  expect recording.design(alignment, least_size, max_splits) == design
  if max_splits == 0 {
    expect design.ladder.sizes == [max(largest_message(recording), least_size).round_up(alignment)]
  }
}
