part of plan

spec fn Choice.has(self, root: Int) -> Bool {
  root >= 0 and root / 64 == @word and has_bit(@mask, root % 64)
}

spec fn is_listed(choices: [Choice], root: Int) -> Bool {
  any choice in choices { choice.has(root) }
}

// The choices have every root that can be used, with the best first.
spec fn Goal.is_ranked(self, choices: [Choice]) -> Bool {
  opaque

  @is_in_order(choices) and every root in 0..@layout.end_of_roots() {
    if @can_use(root) { is_listed(choices, root) }
  }
}

spec fn Goal.is_in_order(self, choices: [Choice]) -> Bool {
  (every choice in choices {
    choice.word < @layout.first_root() and every root: Int {
      if choice.has(root) { @can_use(root) }
    }
  })
    and every j, later in choices {
      every i in 0..j + 1 {
        every a: Int, b: Int {
          if choices[i].has(a) and later.has(b) and (i < j or a <= b) {
            @is_no_worse(@layout.rung_of(a), @layout.rung_of(b))
          }
        }
      }
    }
}

spec fn Goal.is_no_worse_than(self, choices: [Choice], rung: Int) -> Bool {
  every choice in choices {
    every root: Int {
      if choice.has(root) { @is_no_worse(@layout.rung_of(root), rung) }
    }
  }
}

// `previous` is the last root that was added, which is the highest of the last choice.
spec fn Goal.ends_at(self, choices: [Choice], previous: Int) -> Bool {
  last = choices.last() else return previous == @layout.end_of_roots()
  last.word == previous / 64 and every root: Int {
    if last.has(root) { root <= previous }
  }
}

// The last choice has gained this root, and may be a new one.
spec fn has_gained(before: [Choice], after: [Choice], root: Int) -> Bool {
  last = after.last() else return false
  (every at in 0..after.size - 1 { before.get(at) == after[at] })
    and last.word == root / 64
    and every other: Int {
      last.has(other)
        == (other == root or (before.get(after.size - 1) is some(was) and was.has(other)))
    }
}

// None of the first `count` choices has a root with a free block.
spec fn are_all_empty(choices: [Choice], stocked: [u64], count: Int) -> Bool {
  every at, choice in choices {
    if at < count {
      every root: Int { not (choice.has(root) and is_set(stocked, root)) }
    }
  }
}
