part of recording

proof fn arrivals_rise(steps: [RecordedStep], fewer: Int, more: Int) {
  require 0 <= fewer <= more <= steps.size
  decreases more
  claim count_arrivals(steps, fewer) <= count_arrivals(steps, more)

  if fewer < more { arrivals_rise(steps, fewer, more - 1) }
}

proof fn step_changes_held(steps: [RecordedStep], at: Int, sizes: [Int]) {
  require are_possible(steps, steps.size), 0 <= at < steps.size
  require sizes.size == count_arrivals(steps, steps.size)

  spec (before, after) = (held_sizes(steps, at, sizes), held_sizes(steps, at + 1, sizes))
  claim before.size == count_arrivals(steps, at) <= sizes.size
  claim if steps[at] is :arrive(_) {
    before.size < sizes.size and after == before + [sizes[before.size]]
  }

  claim if steps[at] is :leave(message) {
    0 <= message < before.size
      and before[message] == sizes[message]
      and after == before.with_item_at(message, 0)
  }

  arrivals_rise(steps, at + 1, steps.size)
}

proof fn sums_are_in_order(smaller: [Int], larger: [Size]) {
  require smaller.size == larger.size, every at, size in smaller { size <= larger[at] }
  decreases smaller.size
  claim smaller.sum() <= larger.sum()

  if smaller.size > 0 {
    sums_are_in_order(smaller[..smaller.size - 1], larger[..larger.size - 1])
  }
}
