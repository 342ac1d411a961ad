import buddies { Recording, RecordingError }
import random
import ../bench/streams { packets, radio, spread, stream }
import ./samples { arrivals, random_recording, short_recording }

test "the peak is the most that's held at once" {
  expect short_recording().peak == 108
  expect Recording([]).peak == 0
  expect arrivals([0, 0]).peak == 0
}

test "the peak may outgrow an Int" {
  expect arrivals(List.filled(3, Int.max_value())).peak == i128(Int.max_value()) * 3
}

test "the peak agrees with adding up what's held after each step" (seed: u32) {
  var rng = random.new(seed), held = Map<Int, Int>(), totals: List<Int> = [0], arrived = 0
  recording = random_recording(edit rng, [0, 1, 7, 50, 1 << 40], rng.below(60))
  for step in recording.steps {
    match step {
      :arrive(size) => {
        held[arrived] = size
        arrived += 1
      }
      :leave(message) => _ = held.swap_remove(message)
    }

    totals.push(held.values().sum())
  }

  expect totals.max() is some(most) and recording.peak == most
}

test "the streams keep the steps and peaks that other tests' figures depend on" {
  steps = stream(packets).steps
  expect steps.size == 39_500 and steps[500] == :leave(212)
  expect steps[..4] == [:arrive(40), :arrive(576), :arrive(40), :arrive(188)]
  expect [packets, radio, spread].map(sizes => stream(sizes).peak) == [230_848, 49_806, 410_177]
}

test "a bad recording's error holds its first bad step" {
  expect Recording([:arrive(10), :arrive(-1), :leave(5)]) fails :negative_size_at(1)
  expect Recording([:arrive(10), :leave(1), :arrive(10)]) fails :not_held_at(1)
  expect Recording([:arrive(10), :leave(0), :arrive(10), :leave(0)]) fails :not_held_at(3)

  message = each(-1, Int.min_value(), Int.max_value())
  expect Recording([:arrive(10), :leave(message), :arrive(-1)]) fails :not_held_at(1)
}

test "a bad recording's message says what was wrong" {
  expect "{RecordingError.negative_size_at(1)}"
    == "the message that arrives at step 1 has a negative size"
  expect "{RecordingError.not_held_at(3)}"
    == "the message that leaves at step 3 hasn't arrived, or has already left"
}
