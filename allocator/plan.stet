// All that an allocator works out ahead of time for one needed size: which free block to take, and
// how to split it.

part proofs/plan

import ../ladder { Ladder, Rung }
import ./free_index { FreeIndex, Layout, is_set }
import ./kinds { KindNumbers }
import ./routes { Route, are_best, best_routes, is_as_good, rank_starts }

// Some of the free index's roots, whose bits are in one word. Any of them is a better start than
// those of a later Choice, and the lowest is the best.
type Choice { word: u32, mask: u64 }

// Kind 0 is a top-level block's, so no split makes it.
const no_split = 0

pub type Plan {
  first_choice: Choice,
  later_choices: List<Choice>,
  kept_kinds: List<u32>,  // For each rung, the piece to go on with, or no_split.
  pub readonly goal: ProofOnly<Goal>,
}
  claim @goal.is_ranked([@first_choice] + @later_choices)
  claim @kept_kinds.size == @goal.routes.size
  claim every rung, route in @goal.routes {
    if route.first is some(step) {
      @goal.numbers.piece(step) == @kept_kinds[rung] and @kept_kinds[rung] != no_split
    } else {
      @kept_kinds[rung] == no_split
    }
  }

// What a plan was made from.
pub spec data Goal { need: Rung, routes: List<Route>, numbers: KindNumbers, layout: Layout }

// The root is of a rung that's large enough.
pub spec fn Goal.can_use(self, root: Int) -> Bool {
  @layout.first_roots.get(@need) is some(first) and first <= root < @layout.end_of_roots()
}

// The route from the first rung ends lower than that from the second, or as low and is no longer.
pub spec fn Goal.is_no_worse(self, rung: Int, other: Int) -> Bool {
  route = @routes.get(rung) else return false
  rival = @routes.get(other) else return false
  is_as_good(route, rival.end, rival.splits)
}

pub fn Plan.new(ladder: Ladder, need: Rung, numbers: KindNumbers, index: FreeIndex) -> Plan {
  proved require need < ladder.sizes.size, numbers.are_for(ladder)
  proved require index.layout.shelves.size == ladder.sizes.size
  claim never panics
  claim result.goal.need == need and are_best(ladder, need, result.goal.routes)
  claim result.goal.numbers == numbers and result.goal.layout == index.layout

  best = best_routes(ladder, need)
  spec goal = Goal { need, routes: best, numbers, layout: index.layout }
  var choices = rank_roots(best, need, index, proof_only(goal))
  first_choice = choices.remove(0)
  kept_kinds = best.map(route => kept_kind(route, numbers))
  Plan { first_choice, later_choices: choices, kept_kinds, goal: proof_only(goal) }
}

fn rank_roots(best: [Route], need: Rung, index: FreeIndex, goal: ProofOnly<Goal>) -> List<Choice> {
  proved require goal.need == need, goal.routes == best, goal.layout == index.layout
  proved require need < best.size, index.layout.shelves.size == best.size
  claim never panics
  claim result.size > 0 and goal.is_ranked(result)

  starts = rank_starts(best, need)

  // Each rising run shares a mask, so that one test covers it.
  var choices = List<Choice>(), previous = index.roots.size
  for done, rung in starts {
    invariant goal.is_in_order(choices) and goal.ends_at(choices, previous)
    invariant done > 0 or choices.is_empty()
    invariant if done > 0 { goal.is_no_worse_than(choices, starts[done - 1]) }
    invariant every root in 0..index.roots.size {
      if goal.can_use(root) and starts[..done].has(goal.layout.rung_of(root)) {
        is_listed(choices, root)
      }
    }

    spec listed = choices
    for root in index.first_root_of(rung)..index.first_root_of(rung + 1) {
      invariant goal.is_in_order(choices) and goal.ends_at(choices, previous)
      invariant goal.is_no_worse_than(choices, rung)
      invariant every other in 0..index.roots.size {
        if is_listed(listed, other) or index.first_root_of(rung) <= other < root {
          is_listed(choices, other)
        }
      }

      add_root(edit choices, root, previous)
      previous = root
    }
  }

  prove is_listed(choices, index.roots.size - 1)
  choices
}

fn add_root(edit choices: List<Choice>, root: Size, previous: Size) {
  spec shares = root >= previous and root / 64 == previous / 64
  proved require root < 1 << 38, not shares or choices.last()?.word == root / 64
  claim never panics
  claim has_gained(old choices, choices, root)
    and choices.size == old choices.size + if shares { 0 } else { 1 }

  if root < previous or root / 64 != previous / 64 {
    choices.push(Choice { word: u32(root / 64), mask: 0 })
  }

  choices[choices.size - 1].mask |= u64(1) << (root % 64)
}

fn kept_kind(route: Route, numbers: KindNumbers) -> u32 {
  step = route.first else return no_split
  (left, right) = numbers.pieces[step.way]
  if step.kept is :left { left } else { right }
}

// Returns the root with the best route, given a bit for each root that has a free block.
pub inline fn Plan.best_start(self, stocked: [u64]) -> Size? {
  proved require stocked.size >= @goal.layout.first_root()
  claim never panics
  claim if result is some(root) { @goal.can_use(root) and is_set(stocked, root) }
  claim every other in 0..@goal.layout.end_of_roots() {
    if @goal.can_use(other) and is_set(stocked, other) {
      result is some(root)
        and @goal.is_no_worse(@goal.layout.rung_of(root), @goal.layout.rung_of(other))
    }
  }

  spec choices = [@first_choice] + @later_choices
  prove choices[0] == @first_choice and @goal.is_in_order(choices)
  if @first_choice.best_in(stocked) is some(root) { return root }

  for done, choice in @later_choices {
    invariant are_all_empty(choices, stocked, done + 1)

    if choice.best_in(stocked) is some(root) { return root }
  }

  none
}

inline fn Choice.best_in(self, stocked: [u64]) -> Size? {
  proved require @word < stocked.size
  claim never panics
  claim if result is some(root) { @has(root) and is_set(stocked, root) }
  claim every other: Int {
    if @has(other) and is_set(stocked, other) { result is some(root) and root <= other }
  }

  found = stocked[@word] & @mask
  if found == 0 { none } else { Int(@word) * 64 + found.trailing_zeros() }
}

// Returns the kind of the piece to keep when a block of this rung is split, or none if it should be
// handed out whole.
pub inline fn Plan.step_from(self, rung: Rung) -> u32? {
  proved require rung < @goal.routes.size
  claim never panics
  claim if @goal.routes[rung].first is some(step) {
    result is some(kind) and @goal.numbers.piece(step) == kind
  } else {
    result is none
  }

  kind = @kept_kinds[rung]
  if kind == no_split { none } else { kind }
}
