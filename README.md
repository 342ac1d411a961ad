# buddies

A buddy allocator whose blocks may split unevenly. You give it a *ladder*, which is a list of sizes and the ways that each can split in two. It hands out offsets in an arena that it never touches, so a size can count bytes, pages or any other unit.

Add it with `stet add PATH_TO_THIS_FOLDER local/buddies`, and then:

```stet
import local/buddies { Allocator, Ladder, Split }

fn main() {
  // A block of 100 splits into 60 + 40, and so on. A size may have several splits, or none.
  splits = [Split(100, 60, 40), Split(100, 80, 20), Split(60, 40, 20), Split(40, 20, 20)]
  ladder = Ladder([20, 40, 60, 80, 100], splits)
  var arena = Allocator(ladder, top_level: [100, 100])

  block = arena.allocate(33) catch :no_room(_) {
    Console.print("full for now")
    return
  }

  Console.print("{block.size} at {block.offset}, wasting {block.waste}")  // 40 at 60, wasting 7
  arena.free(block.offset)
}
```

| Call | What it does |
|-|-|
| `Ladder(sizes, splits)` | Checks your table, or fails with what's wrong in it. |
| `Ladder.binary(16, up_to: n)` | 16, 32, 64, 128, … |
| `Ladder.fibonacci(16, 24, up_to: n)` | 16, 24, 40, 64, … |
| `Ladder.weighted(16, up_to: n)` | 16, 32, 48, 64, 96, 128, … |
| `ladder.sizes`, `ladder.depth()` | The sizes in order, and the longest chain of splits. |
| `Allocator(ladder, top_level)` | Makes an arena from blocks of these sizes, laid end to end. |
| `Allocator.fitting(ladder, room)` | Makes one from the largest blocks that fit. `arena.capacity` is their total. |
| `arena.allocate(request)` | Returns the smallest block that fits and can be made, by the fewest splits: its `offset`, `size`, `waste` and `splits`. Fails with `:no_room` or `:out_of_range`. |
| `arena.free(offset)` | Frees a block, merges it with its free buddies, and returns its size. Fails with `NotAllocated`. |
| `arena.usage()` | `used`, `free` and `largest_free` now, and `total_requested`, `total_waste` and `waste_share()` since the start. |
| `arena.block_at(offset)`, `arena.blocks()` | One block, or all of them in order. |

demo/main.stet shows blocks splitting and merging, and compares ladders on a radio's messages. Powers of two waste 47% there, and a ladder made for the messages wastes 4%.

An offset is only a number. Freeing it twice is refused, unless it has been handed out again in between, and then it frees the new block. Offsets are multiples of whatever divides every size, so choose the sizes for the alignment that you need.

## Costs

An `allocate` or a `free` makes at most `ladder.depth()` splits or merges, and never walks a list of blocks. bench/main.stet timed a `free` and an `allocate` together, on the three classic ladders in an arena of 1 GiB:

| Blocks held | Time for the pair |
|-|-|
| 1,000 | 55 to 70 ns |
| 1,000,000, where it mostly waits for memory | about 400 ns |
| 1, so that each call goes from the top of the ladder or back | 75 ns (Fibonacci) to 550 ns (binary) |

Each block has a tag, which is as wide as the ladder needs: 16 bits for those three. Room for the tags is set aside at the start, one or two for each smallest block that the arena could hold. That's about 140 MB for 1 GiB in blocks of 16 bytes, and an arena whose tags don't fit in memory ends the program. The routes take about 10 bytes for each pair of sizes.

## What's proved

- A table is accepted exactly when it has sizes, they're distinct and from 1 to 2^56, and each split names three of them and adds up. The ladder has just the sizes and splits that were given.
- Each precomputed route is made of the ladder's splits. No other route from that size ends nearer above the needed one, or as near in fewer splits. Choosing the free block and following its route are only tested.
- An allocation's size is on the ladder, its waste is that size less the request, and the running totals change by just those amounts. That the size holds the request is checked on every call.
- A refused `allocate` or `free` changes nothing, and neither call ever uses the heap.
- `free` accepts exactly the offsets that `block_at` reports as in use.

Indexes and sums that the compiler can't prove safe are checked at run time, and the proofs about calls cover those that don't panic.

## What's only tested

- Blocks never overlap or leave the arena, and `block_at`, `blocks` and `usage` describe them correctly.
- Two free neighbors merge only if they came from the same split.
- The free block with the best route is taken, and `:no_room` means that none is large enough.
- Freeing everything, in any order, restores the top-level blocks.
- No call splits or merges more times than the ladder is deep.

The tests compare every call with a slow, plain model, on random ladders. They also fill large arenas and empty them in several orders, and check the classic ladders by example.
