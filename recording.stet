// A checked record of a device's traffic.

part recording/playing, recording/sizing, recording/designing, recording/choosing, recording/margin
part recording/proofs

import ./allocator { Allocator, ArenaError }
import ./allocator/free_index { index_too_large }
import ./allocator/kinds { too_many_kinds }
import ./allocator/proofs/forest { Span }
import ./allocator/tally { Tally }
import ./ladder { Ladder }
import ./recording/classics { Classic, classic_ladders }
import ./recording/demand { list_demands }
import ./recording/design_error { DesignError }
import ./recording/limits { Limits }
import ./recording/proposals { propose }
import ./recording/sparse_arena { SparseArena, SparseBlock }
import ./recording/units { unit_for, units_to_try }

// A message of this size arrives, or the message with this number leaves. Messages are numbered
// from 0 as they arrive.
pub type RecordedStep = arrive(Int) | leave(Int)

// Each case holds the number of the first step that's wrong, counted from 0.
pub type RecordingError = negative_size_at(Size) | not_held_at(Size)

RecordingError is Shown {
  fn text(self) -> Text {
    match self {
      :negative_size_at(step) => "the message that arrives at step {step} has a negative size"
      :not_held_at(step) =>
        "the message that leaves at step {step} hasn't arrived, or has already left"
    }
  }
}

pub type Recording {
  pub readonly steps: List<RecordedStep>,
  pub readonly peak: i128,  // The largest total size of the messages that are held at once.
  internal readonly sizes: List<Int>,  // The size of each message.
}
  claim are_possible(@steps, @steps.size) and lists_arrivals(@steps, @steps.size, @sizes)
  claim every size in @sizes { size >= 0 and @steps.has(:arrive(size)) }
  claim is_peak(@steps, @sizes, @peak)

// Checks the steps. Messages may still be held after the last.
pub fn Recording.new(take steps: List<RecordedStep>) -> Recording fails RecordingError {
  spec given = old steps
  claim never panics
  claim succeeds == are_possible(given, given.size)
  claim if succeeds { result.steps == given }
  claim if fails :negative_size_at(at) | :not_held_at(at) {
    at < given.size and are_possible(given, at) and not is_possible(given, at)
  }

  var sizes = List<Int>(), is_held = List<Bool>()
  for at, step in steps {
    invariant are_possible(steps, at) and lists_arrivals(steps, at, sizes)
    invariant is_held.size == sizes.size
      and every size in sizes { size >= 0 and steps.has(:arrive(size)) }
    invariant every message, held in is_held { held != has_left(steps, at, message) }

    match step {
      :arrive(size) => {
        if size < 0 { fail :negative_size_at(at) }
        sizes.push(size)
        is_held.push(true)
      }
      :leave(message) => {
        if is_held.get(message) != true { fail :not_held_at(at) }
        is_held[message] = false
      }
    }
  }

  peak = peak_of(steps, sizes)
  Recording { steps, peak, sizes }
}

// The most that's held at once, if the messages have these sizes.
fn peak_of(steps: [RecordedStep], sizes: [Int]) -> i128 {
  proved require are_possible(steps, steps.size), sizes.size == count_arrivals(steps, steps.size)
  claim never panics
  claim is_peak(steps, sizes, result) and 0 <= result <= steps.size * (1 << 63)

  var held: i128 = 0, peak: i128 = 0, arrived = 0
  for at, step in steps {
    invariant arrived == count_arrivals(steps, at) and held == held_sizes(steps, at, sizes).sum()
    invariant every done in 0..at + 1 { held_sizes(steps, done, sizes).sum() <= peak }
    invariant any done in 0..at + 1 { held_sizes(steps, done, sizes).sum() == peak }

    proof step_changes_held(steps, at, sizes)
    match step {
      :arrive(_) => {
        held += sizes[arrived]
        arrived += 1
      }
      :leave(message) => held -= sizes[message]
    }

    peak = max(peak, held)
  }

  peak
}

// In these, `done` is how many steps have been taken.
internal spec fn count_arrivals(steps: [RecordedStep], done: Int) -> Int {
  decreases done
  claim 0 <= result <= max(done, 0)

  step = steps.get(done - 1) else return 0
  count_arrivals(steps, done - 1) + if step is :arrive(_) { 1 } else { 0 }
}

spec fn has_left(steps: [RecordedStep], done: Int, message: Int) -> Bool {
  any at in 0..done { steps.get(at) is some(:leave(other)) and other == message }
}

spec fn is_possible(steps: [RecordedStep], at: Int) -> Bool {
  step = steps.get(at) else return false
  match step {
    :arrive(size) => size >= 0
    :leave(message) => 0 <= message < count_arrivals(steps, at) and not has_left(steps, at, message)
  }
}

spec fn are_possible(steps: [RecordedStep], done: Int) -> Bool {
  every at in 0..done { is_possible(steps, at) }
}

spec fn lists_arrivals(steps: [RecordedStep], done: Int, sizes: [Int]) -> Bool {
  sizes.size == count_arrivals(steps, done) and every at in 0..done {
    if steps.get(at) is some(:arrive(size)) { sizes.get(count_arrivals(steps, at)) == size }
  }
}

// The size of each message that has arrived, or 0 if it has left.
spec fn held_sizes(steps: [RecordedStep], done: Int, sizes: [Int]) -> [Int] {
  range_list(0, count_arrivals(steps, done))
    .map(message => if has_left(steps, done, message) { 0 } else { sizes.get(message) else 0 })
}

spec fn is_peak(steps: [RecordedStep], sizes: [Int], peak: Int) -> Bool {
  (every done in 0..steps.size + 1 { held_sizes(steps, done, sizes).sum() <= peak })
    and any done in 0..steps.size + 1 { held_sizes(steps, done, sizes).sum() == peak }
}
