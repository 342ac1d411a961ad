// A checked record of a device's traffic.

part playing, sizing, designing

import ./buddies { Allocator, ArenaError }
import ./demand { list_demands }
import ./ladder { Ladder }
import ./proposals { propose }

// A message of this size arrives, or the message with this number leaves. Messages are numbered
// from 0 as they arrive.
pub type RecordedStep = arrive(Int) | leave(Int)

// Each case holds the number of the first step that's wrong, counted from 0.
pub type RecordingError = negative_size_at(Size) | not_held_at(Size)

RecordingError is Shown {
  fn text(self) -> Text {
    match self {
      :negative_size_at(step) => "the message that arrives at step {step} has a negative size"
      :not_held_at(step) =>
        "the message that leaves at step {step} hasn't arrived, or has already left"
    }
  }
}

pub type Recording {
  pub readonly steps: List<RecordedStep>,
  pub readonly peak: i128,  // The largest total size of the messages that are held at once.
  internal readonly sizes: List<Int>,  // The size of each message.
}

// Checks the steps. Messages may still be held after the last.
pub fn Recording.new(take steps: List<RecordedStep>) -> Recording fails RecordingError {
  var sizes = List<Int>(), is_held = List<Bool>()
  for at, step in steps {
    match step {
      :arrive(size) => {
        if size < 0 { fail :negative_size_at(at) }
        sizes.push(size)
        is_held.push(true)
      }
      :leave(message) => {
        if is_held.get(message) != true { fail :not_held_at(at) }
        is_held[message] = false
      }
    }
  }

  peak = peak_of(steps, sizes)
  Recording { steps, peak, sizes }
}

// The most that's held at once, if the messages have these sizes.
fn peak_of(steps: [RecordedStep], sizes: [Int]) -> i128 {
  var held: i128 = 0, peak: i128 = 0, arrived = 0
  for step in steps {
    match step {
      :arrive(_) => {
        held += sizes[arrived]
        arrived += 1
      }
      :leave(message) => held -= sizes[message]
    }

    peak = max(peak, held)
  }

  peak
}
