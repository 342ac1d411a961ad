# buddies

A buddy allocator whose blocks may split unevenly. You give it a *ladder*, which is a list of sizes and the ways that each can split in two. It hands out offsets in an arena that it never touches, so a size can count bytes, pages or any other unit.

Add it with `stet add PATH_TO_THIS_FOLDER local/buddies`, and then:

```stet
import local/buddies { Allocator, Ladder, Split }

fn main() {
  // A block of 100 splits into 60 + 40, and so on. A size may have several splits, or none.
  splits = [Split(100, 60, 40), Split(100, 80, 20), Split(60, 40, 20), Split(40, 20, 20)]
  ladder = Ladder([20, 40, 60, 80, 100], splits)
  var arena = Allocator(ladder, top_level: [100, 100])

  block = arena.allocate(33) catch :no_room(_) {
    Console.print("full for now")
    return
  }

  Console.print("{block.size} at {block.offset}, wasting {block.waste}")  // 40 at 60, wasting 7
  arena.free(block.offset)
}
```

| Call | What it does |
|-|-|
| `Ladder(sizes, splits)` | Checks your table, or fails with what's wrong in it. |
| `Ladder.binary(16, up_to: n)` | 16, 32, 64, 128, … |
| `Ladder.fibonacci(16, 24, up_to: n)` | 16, 24, 40, 64, … |
| `Ladder.weighted(16, up_to: n)` | 16, 32, 48, 64, 96, 128, … |
| `ladder.sizes`, `ladder.depth()` | The sizes in order, and the longest chain of splits. |
| `Allocator(ladder, top_level)` | Makes an arena from blocks of these sizes, laid end to end. |
| `Allocator.fitting(ladder, room)` | Makes one from the largest blocks that fit. `arena.capacity` is their total. |
| `arena.allocate(request)` | Returns the smallest block that fits and can be made, by the fewest splits: its `offset`, `size`, `waste` and `splits`. Fails with `:no_room` or `:out_of_range`. |
| `arena.free(offset)` | Frees a block, merges it with its free buddies, and returns its size. Fails with `NotAllocated`. |
| `arena.usage()` | `used`, `free` and `largest_free` now, and `total_requested`, `total_waste` and `waste_share()` since the start. |
| `arena.block_at(offset)`, `arena.blocks()` | One block, or all of them in order. |

demo/main.stet shows blocks splitting and merging, and compares ladders on a radio's messages. Powers of two waste 47% there, and a ladder made for the messages wastes 4%.

An offset is only a number. Freeing it twice is refused, unless it has been handed out again in between, and then it frees the new block. Offsets are multiples of whatever divides every size, so choose the sizes for the alignment that you need.

## Costs

An `allocate` or a `free` makes at most `ladder.depth()` splits or merges, and never walks a list of blocks. bench/messages.stet passes 10 million messages of awkward sizes through a device's buffer, in bursts. These are the times for a message's two calls, on a shared machine, and the allocator's memory:

| Ladder, from 16 bytes up | Arena of 256 KiB | Arena of 64 MiB |
|-|-|-|
| Binary | 30 ns, 48 KB | 35 ns, 9.5 MB |
| Fibonacci | 38 ns, 54 KB | 51 ns, 10.2 MB |
| Weighted | 45 ns, 64 KB | 63 ns, 10.1 MB |
| 20 sizes, most with several splits | 34 ns, 59 KB | 44 ns, 10.6 MB |

bench/main.stet times the extremes, in an arena of 1 GiB. The pair takes about 400 ns when a million blocks are freed at random, since it mostly waits for memory. It takes 70 ns (Fibonacci) to 460 ns (binary) when each call goes from the top of the ladder or back.

All the memory is set aside at the start, and an arena for which it doesn't fit ends the program.

- Most of it is for tags, one or two for each smallest block that the arena could hold. A tag has 16 bits, unless the ladder has hundreds of splits, or its smallest size is many times the largest power of two that divides them all. Then tags are wider, and calls are slower.
- Each size has one or two bits for every block of that size that the arena could hold, and at least one for every 256 tags.
- The routes take 4 to 12 bytes for each pair of sizes, and 160 for each split.

## What's proved

- A table is accepted exactly when it has sizes, they're distinct and from 1 to 2^56, and each split names three of them and adds up. The ladder has just the sizes and splits that were given.
- Each precomputed route is made of the ladder's splits. No other route from that size ends nearer above the needed one, or as near in fewer splits. Choosing the free block and following its route are only tested.
- An allocation's size is on the ladder, its waste is that size less the request, and the running totals change by just those amounts. That the size holds the request is checked on every call.
- A refused `allocate` or `free` changes nothing, and neither call ever uses the heap.
- `free` accepts exactly the offsets that `block_at` reports as in use.

Indexes and sums that the compiler can't prove safe are checked at run time, and the proofs about calls cover those that don't panic.

## What's only tested

- Blocks never overlap or leave the arena, and `block_at`, `blocks` and `usage` describe them correctly.
- Two free neighbors merge only if they came from the same split.
- The free block with the best route is taken, and `:no_room` means that none is large enough.
- Freeing everything, in any order, restores the top-level blocks.
- No call splits or merges more times than the ladder is deep.

The tests compare every call with a slow, plain model, on random ladders and on a message buffer's traffic. A script checks the benchmark's full loads against recorded answers. The tests also fill large arenas and empty them in several orders, and check the classic ladders by example.
