// Designs ladders from recordings of a million steps, with no limit on splits, and prints what each
// needs and how long it took. Then it does the same with the largest margin.
import buddies { RecordedStep, Recording }
import random
import ./streams { packets, radio, spread, stream }

const length = 1_000_000

fn main() {
  Console.print("traffic              peak       room  splits  refused  seconds  margin")
  for (name, sizes) in [("packets", packets), ("radio", radio), ("spread", spread)] {
    report(name, stream(sizes, arrivals: length / 2 + 250))
  }

  report("backlog", backlog(spread))
}

fn report(name: Str, recording: Recording) {
  for margin in [0, 100] {
    start = Clock.monotonic()
    design = recording.design_with_margin(8, least_size: 16, max_splits: Int.max_value(), margin)
    seconds = (Clock.monotonic() - start).float_seconds().to_fixed(1).pad_start(9)
    refused = recording.try_on(design.ladder, design.room).refused
    rooms = "{recording.peak}".pad_start(11) + "{design.room}".pad_start(11)
    counts = "{design.ladder.splits().size}".pad_start(8) + "{refused}".pad_start(9)
    Console.print(name.pad_end(14) + rooms + counts + seconds + "{margin}".pad_start(8))
  }
}

// The queue grows to 100,000 messages. That's slow to design for, since a room that's too small
// only shows it near the end.
fn backlog(sizes: [Int]) -> Recording {
  var steps = List<RecordedStep>(), held = List<Int>(), arrived = 0, rng = random.new(1)
  for at in 0..length {
    if held.size > at / 10 {
      steps.push(:leave(held.swap_remove(rng.below(held.size))))
    } else {
      steps.push(:arrive(sizes[rng.below(sizes.size)]))
      held.push(arrived)
      arrived += 1
    }
  }

  Recording(steps)
}
