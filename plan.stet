// All that an allocator works out ahead of time for one needed size: which free block to take, and
// how to split it.

import ./free_index { FreeIndex }
import ./kinds { KindNumbers }
import ./ladder { Ladder, Rung }
import ./routes { Route, best_routes }

// Some of the free index's roots, whose bits are in one word. Any of them is a better start than
// those of a later Choice, and the lowest is the best.
type Choice { word: u32, mask: u64 }

// Kind 0 is a top-level block's, so no split makes it.
const no_split = 0

internal type Plan {
  first_choice: Choice,
  later_choices: List<Choice>,
  kept_kinds: List<u32>,  // For each rung, the piece to go on with, or no_split.
}

internal fn Plan.new(ladder: Ladder, need: Rung, numbers: KindNumbers, index: FreeIndex) -> Plan {
  best = best_routes(ladder, need)
  var choices = rank_roots(best, need, index)
  first_choice = choices.remove(0)
  kept_kinds = best.map(route => kept_kind(route, numbers))
  Plan { first_choice, later_choices: choices, kept_kinds }
}

fn rank_roots(best: [Route], need: Rung, index: FreeIndex) -> List<Choice> {
  // The sort is stable, so the smallest block comes first of those with equal routes.
  var starts = List.filled_by(best.size - need, above => need + above)
  starts.sort_by(rung => (best[rung].end, best[rung].splits))

  // Each rising run shares a mask, so that one test covers it.
  var choices = List<Choice>(), previous = index.roots.size
  for rung in starts {
    for root in index.first_root_of(rung)..index.first_root_of(rung + 1) {
      if root < previous or root / 64 != previous / 64 {
        choices.push(Choice { word: u32(root / 64), mask: 0 })
      }

      choices[choices.size - 1].mask |= u64(1) << (root % 64)
      previous = root
    }
  }

  choices
}

fn kept_kind(route: Route, numbers: KindNumbers) -> u32 {
  step = route.first else return no_split
  (left, right) = numbers.pieces[step.way]
  if step.kept is :left { left } else { right }
}

// Returns the root with the best route, given a bit for each root that has a free block.
internal inline fn Plan.best_start(self, stocked: [u64]) -> Size? {
  if @first_choice.best_in(stocked) is some(root) { return root }
  for choice in @later_choices {
    if choice.best_in(stocked) is some(root) { return root }
  }

  none
}

inline fn Choice.best_in(self, stocked: [u64]) -> Size? {
  found = stocked[@word] & @mask
  if found == 0 { none } else { Int(@word) * 64 + found.trailing_zeros() }
}

// Returns the kind of the piece to keep when a block of this rung is split, or none if it should be
// handed out whole.
internal inline fn Plan.step_from(self, rung: Rung) -> u32? {
  kind = @kept_kinds[rung]
  if kind == no_split { none } else { kind }
}
