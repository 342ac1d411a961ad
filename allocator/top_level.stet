// Chooses the top-level blocks of an arena that's fitted to a room, for an Allocator and for a
// SparseArena.

import ../ladder { Ladder, Rung }

// Some top-level blocks of one size, which lie end to end from `start`.
pub data Run { rung: Rung, size: Size, start: Size, count: Size }
  where start + count * size <= Size.largest()

// Each block is the largest that still fits, so what's left over is less than the smallest size.
pub fn fit_top_level(ladder: Ladder, room: Size) -> List<Run> {
  claim never panics
  claim are_runs_within(ladder, room, result) and 0 <= room - end_of(result) < ladder.sizes[0]

  var runs = List<Run>(), start: Size = 0
  for rung, size in reverse ladder.sizes {
    count = (room - start) / size
    runs.push(Run { rung, size, start, count })
    start += count * size
  }

  runs
}

pub spec fn end_of(runs: [Run]) -> Int { runs.last()?.end() else 0 }

spec fn Run.end(self) -> Int { @start + @count * @size }

spec fn are_runs_within(ladder: Ladder, room: Int, runs: [Run]) -> Bool {
  every at, run in runs {
    ladder.sizes.get(run.rung) == run.size and run.start == end_of(runs[..at]) and run.end() <= room
  }
}
