// All that an allocator works out ahead of time for one needed size: which free block to take, and
// how to split it.

import ./ladder { Ladder, Rung }
import ./routes { Step, best_routes }

// Some of the rungs in one word of a bit set. Any of them is a better start than those of a later
// Choice, and the lowest is the best.
type Choice { word: Size, mask: u64 }

internal type Plan { choices: List<Choice>, steps: List<Step?> }

internal fn Plan.new(ladder: Ladder, need: Rung) -> Plan {
  best = best_routes(ladder, need)

  // The sort is stable, so the smallest block comes first of those with equal routes.
  var starts = List.filled_by(best.size - need, above => need + above)
  starts.sort_by(rung => (best[rung].end, best[rung].splits))

  // Each rising run shares a mask, so that one test covers it.
  var choices = List<Choice>()
  for at, rung in starts {
    if at == 0 or rung < starts[at - 1] or rung / 64 != starts[at - 1] / 64 {
      choices.push(Choice { word: rung / 64, mask: 0 })
    }

    choices[choices.size - 1].mask |= u64(1) << (rung % 64)
  }

  Plan { choices, steps: best.map(route => route.first) }
}

// Returns the rung with the best route, given a bit for each rung that has a free block.
internal fn Plan.best_start(self, free_rungs: [u64]) -> Rung? {
  for choice in @choices {
    found = free_rungs[choice.word] & choice.mask
    if found != 0 { return choice.word * 64 + found.trailing_zeros() }
  }

  none
}

// Returns how to split a block of this rung, or none if it should be handed out whole.
internal fn Plan.step_from(self, rung: Rung) -> Step? { @steps[rung] }
