// The classic ladders that a design is compared with, worked out from NOTES.md's words.
import buddies { Ladder, Recording }
import ./samples { largest_message }

type Classic = binary | weighted | fibonacci

// The binary, weighted and Fibonacci ladders, without any whose sizes pass 2^56.
pub fn classic_ladders(
  recording: Recording,
  alignment: Int,
  least_size: Int,
  max_splits: Int,
) -> List<Ladder> {
  var u = least_size.round_up(alignment)
  while recording.peak > i128(u) * (1 << 24) { u *= 2 }

  largest = largest_message(recording)
  Classic.all.filter_map(classic => {
    // A higher start never has more splits, so this halves the range of multiples.
    var low = u / alignment, high = max(u, largest).ceil_div(alignment)
    while low < high {
      middle = (low + high) / 2
      (_, splits) = classic.climb(middle * alignment, largest)
      if splits <= max_splits { high = middle } else { low = middle + 1 }
    }

    start = low * alignment
    (top, splits) = classic.climb(start, largest)
    ladder = try classic.ladder(start, top)
    expect ladder.sizes.last() == top and ladder.splits().size == splits
    ladder
  })
}

// What sizing gives for each of those, if that's within 2^56.
pub fn classic_rooms(
  recording: Recording,
  alignment: Int,
  least_size: Int,
  max_splits: Int,
) -> List<Size> {
  classic_ladders(recording, alignment, least_size, max_splits)
    .filter_map(ladder => recording.room_on(ladder) catch :room_too_large { none })
}

// Returns the first size that holds the message, and how many splits the ladder has up to there.
fn Classic.climb(self, start: Int, message: Int) -> (Int, Int) {
  var sizes: List<Int> = [start], splits = 0
  while sizes[sizes.size - 1] < message {
    n = sizes.size
    sizes.push(match self {
      :binary => 2 * sizes[n - 1]
      :weighted | :fibonacci if n < 3 => (n + 1) * start
      :weighted => 2 * sizes[n - 2]
      :fibonacci => sizes[n - 1] + sizes[n - 2]
    })

    splits += match self {
      :weighted if n >= 3 => 2
      :fibonacci if n == 1 => 0
      else => 1
    }
  }

  (sizes[sizes.size - 1], splits)
}

fn Classic.ladder(self, start: Int, top: Int) -> Ladder? {
  match self {
    :binary => Ladder.binary(start, top)
    :weighted => Ladder.weighted(start, top)
    :fibonacci => Ladder.fibonacci(start, 2 * start, top)
  } catch :size_out_of_range(_) {
    none
  }
}
