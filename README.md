# buddies

A buddy allocator whose blocks may split unevenly. You give it a *ladder*, which is a list of sizes and the ways that each can split in two. It hands out offsets in an arena that it never touches, so a size can count bytes, pages or any other unit.

Add it with `stet add PATH_TO_THIS_FOLDER local/buddies`, and then:

```stet
import local/buddies { Allocator, Ladder, Split }

fn main() {
  // A block of 100 splits into 60 + 40, and so on. A size may have several splits, or none.
  splits = [Split(100, 60, 40), Split(100, 80, 20), Split(60, 40, 20), Split(40, 20, 20)]
  ladder = Ladder([20, 40, 60, 80, 100], splits)
  var arena = Allocator(ladder, top_level: [100, 100])

  block = arena.allocate(33) catch :no_room(_) {
    Console.print("full for now")
    return
  }

  Console.print("{block.size} at {block.offset}, wasting {block.waste}")  // 40 at 60, wasting 7
  arena.free(block.offset)
}
```

| Call | What it does |
|-|-|
| `Ladder(sizes, splits)` | Checks your table, or fails with what's wrong in it. |
| `Ladder.binary(16, up_to: n)` | 16, 32, 64, 128, … |
| `Ladder.fibonacci(16, 24, up_to: n)` | 16, 24, 40, 64, … |
| `Ladder.weighted(16, up_to: n)` | 16, 32, 48, 64, 96, 128, … |
| `ladder.sizes`, `ladder.depth()` | The sizes in order, and the longest chain of splits. |
| `ladder.splits()` | The splits, by rising whole size, and otherwise as they were given, repeats included. |
| `ladder == other` | True exactly when they give back the same sizes and the same splits, in the same order. |
| `Allocator(ladder, top_level)` | Makes an arena from blocks of these sizes, laid end to end. |
| `Allocator.fitting(ladder, room)` | Makes one from the largest blocks that fit. `arena.capacity` is their total. |
| `arena.allocate(request)` | Returns the smallest block that fits and can be made, by the fewest splits: its `offset`, `size`, `waste` and `splits`. Fails with `:no_room` or `:out_of_range`. |
| `arena.free(offset)` | Frees a block, merges it with its free buddies, and returns its size. Fails with `NotAllocated`. |
| `arena.usage()` | `used`, `free` and `largest_free` now, and `total_requested`, `total_waste` and `waste_share()` since the start. |
| `arena.block_at(offset)`, `arena.blocks()` | One block, or all of them in order. |

demo/main.stet shows blocks splitting and merging, and compares ladders on a radio's messages. Powers of two waste 47% there, and a ladder made for the messages wastes 4%.

An offset is only a number. Freeing it twice is refused, unless it has been handed out again in between, and then it frees the new block. Offsets are multiples of whatever divides every size, so choose the sizes for the alignment that you need.

A request is `:out_of_range` exactly when it's negative or larger than every top-level block of its arena, whatever is in use, so it never succeeds there. In an arena with no blocks, that's every request, even 0. Any other request that's refused gets `:no_room`, which means "full for now": it succeeds once everything has been freed, if not before.

An `Allocator` is a value, so you can try out a batch of requests on a copy. But a copy hands out the same offsets as the original, so keep one for real use and pass it with `edit`.

**It needs a heap.** `allocate` and `free` never use one, but making a ladder or an arena does. So a library that makes an arena can't be built with `--freestanding`, for firmware that has no heap.

## Designing a ladder

Low waste is a poor guide to a ladder, since free space can be stranded in pieces that are too small. So record your traffic, and ask for a ladder and the room that it needs:

```stet
import local/buddies { Allocator, Ladder, Recording }

fn main() {
  // Messages are numbered from 0 as they arrive, so :leave(0) is the message of 33.
  recording =
    Recording([:arrive(33), :arrive(60), :arrive(15), :leave(0), :leave(2), :arrive(45), :arrive(0)])

  // It needs 128. The margin adds 15% for other traffic, rounded up to whole blocks of 64.
  design = recording.design_with_margin(alignment: 8, least_size: 16, max_splits: 4, margin: 15)
  Console.print("{design.room} for a peak of {recording.peak}")  // 192 for a peak of 108

  // These are what to paste into your device's program.
  (sizes, splits) = (design.ladder.sizes, design.ladder.splits())
  Console.print("{sizes}")  // [16, 32, 48, 64]
  for split in splits { Console.print("Split({split.whole}, {split.left}, {split.right}),") }

  // There, this arena refuses none of the recording's messages.
  var arena = Allocator.fitting(Ladder(sizes, splits), design.room)
  Console.print("{arena.allocate(33).size}")  // 48

  // One that's too small does.
  Console.print("{recording.try_on(design.ladder, 64).refused} refused")  // 1 refused
}
```

**The room is promised only for that recording, and only for this allocator.** Other traffic, even the same messages in another order, may be refused in it. So record your worst load, ask for a margin, and try other recordings on the result. Another allocator may choose other blocks from the same table, and need more room.

| Call | What it does |
|-|-|
| `Recording(steps)` | Checks a list of `:arrive(size)` and `:leave(message)`. Fails with `:negative_size_at` or `:not_held_at`, which hold the first bad step, counted from 0. |
| `recording.peak`, `recording.steps` | The largest total size of the messages held at once, and the steps. |
| `recording.try_on(ladder, room)` | Plays it through `Allocator.fitting(ladder, room)`, and returns how many arrivals were `refused`, the `first_refused` step and the `total_waste`. A refused message is dropped, and its leaving is skipped. |
| `recording.room_on(ladder)` | A whole number of the ladder's largest size in which nothing is refused, while with one such block fewer something is. It's 0 with no arrivals. Fails with `:message_too_large_at(step)`, or `:room_too_large` past 2^56. |
| `recording.design(alignment, least_size, max_splits)` | A `ladder` within those limits, and the `room` that `room_on` gives for it. Fails with `:no_arrivals`, `:alignment_out_of_range`, `:least_size_out_of_range`, `:negative_max_splits` or `:design_too_large`. |
| `recording.room_with_margin(ladder, margin)` | What `room_on` gives, plus `margin` percent of it, rounded up to a whole number of the ladder's largest size. Fails with `MarginOutOfRange`, which holds the margin, unless that's from 0 to 100. Otherwise it fails as `room_on` does, and with `:room_too_large` if the margin takes it past 2^56. |
| `recording.design_with_margin(alignment, least_size, max_splits, margin)` | The `ladder` that `design` chooses, and the `room` that `room_with_margin` gives for it. Fails with `MarginOutOfRange` first, then as `design` does, and with `:design_too_large` if the margin takes it past 2^56. |
| `design == other` | True exactly when their ladders and their rooms are equal. |

A spare block changes which blocks are split, so now and then a larger room refuses a message that a smaller one took. If the room that your margin comes to would do that, you get a larger one that takes the whole recording.

With no splits allowed, a design has one size, the smallest allowed that holds every message. Otherwise it also tries up to 64 ladders that are built around your messages' sizes. It may not be the best possible, but before any margin it needs no more room than sizing gives for any of three classic ladders that stays within 2^56:

- Let u be your smallest allowed size, doubled while the peak is more than 2^24 times u.
- The three are the binary ladder, the weighted one, and the Fibonacci one from its start and twice that. Each ends at its first size that holds your largest message.
- Each starts from the smallest multiple of the alignment, u or more, with which it keeps your limit on splits.

A design may still have sizes below u. With 500 messages held, and at most 64 splits:

| Messages | Alignment | Least size | Peak | Design | Best classic ladder |
|-|-|-|-|-|-|
| Packets of 40, 188, 576 and 1,500 | 8 | 16 | 230,848 | 240,640 | 274,944 |
| A radio's five sizes, from 18 to 260 | 2 | 16 | 49,806 | 54,432 | 72,240 |
| The same radio | 8 | 16 | 49,806 | 57,024 | 72,240 |
| Every size from 40 to 1,500 | 8 | 16 | 410,177 | 488,064 | 519,168 |

## Costs

An `allocate` or a `free` makes at most `ladder.depth()` splits or merges, and never walks a list of blocks. Choosing the block to split takes up to two tests of a bit mask for each size, which can reach a few microseconds with thousands of sizes. bench/messages.stet passes 10 million messages of awkward sizes through a device's buffer, in bursts. These are the times for a message's two calls, on a shared machine, and the allocator's memory:

| Ladder, from 16 bytes up | Arena of 256 KiB | Arena of 64 MiB |
|-|-|-|
| Binary | 30 ns, 48 KB | 35 ns, 9.5 MB |
| Fibonacci | 38 ns, 54 KB | 51 ns, 10.2 MB |
| Weighted | 45 ns, 64 KB | 63 ns, 10.1 MB |
| 20 sizes, most with several splits | 34 ns, 59 KB | 44 ns, 10.6 MB |

bench/main.stet times the extremes, in an arena of 1 GiB. The pair takes about 400 ns when a million blocks are freed at random, since it mostly waits for memory. It takes 70 ns (Fibonacci) to 460 ns (binary) when each call goes from the top of the ladder or back.

Each new arena works out its own routes, in time that grows with the sizes times the splits. That takes over a second for 1,000 sizes with every split that adds up.

All the memory is asked for at the start, though the system may only supply a page when it's first used. An arena for which it doesn't fit ends the program.

- Most of it is for tags, one or two for each smallest block that the arena could hold. A tag has 16 bits, unless the ladder has hundreds of splits, or its smallest size is many times the largest power of two that divides them all. Then tags are wider, and calls are slower.
- Each size has one or two bits for every block of that size that the arena could hold, and at least one for every 256 tags.
- The routes take 4 to 12 bytes for each pair of sizes, and 160 for each split.
- While it runs, `fitting` also takes 8 bytes for each top-level block. That's more than the tags if the ladder's largest size is only a few times its smallest.

A design from a million steps takes about a second, however many splits you allow. It takes 5 s if the queue grows to 100,000 messages, as in bench/design.stet, and up to 20 s if it grows to half a million. A margin usually adds just one play of the recording.

**A design's memory doesn't depend on how large your messages are, or how small your least size is,** beyond a fixed limit. It plays the recording through one arena at a time. That's a real one only if it holds at most 2^25 smallest blocks, which takes about 80 MB with 16-bit tags, and up to 700 MB with the widest. A larger room is played through a stand-in, which chooses the same blocks and keeps only a record for each. Those records, and the design's own lists, grow with the recording, typically by a few hundred bytes for each step.

Sizing plays rooms in the same way. But `try_on` makes a real arena, which has to fit in memory, as your own does. A designed ladder's smallest size is at least 1/2^24 of the peak, so its arena usually takes a few hundred MB at the most. It takes more if a margin's room has to grow far, or if only a finer ladder stays within 2^56.

Adding the package and building a small program takes about three minutes on four cores. Most of that is `stet add`, which proves that the package's guards can't fail.

## What's proved

These hold for every ladder, arena and order of calls, on the tuned code itself.

- **Ladders.** A table is accepted exactly when it has sizes, they're distinct and from 1 to 2^56, and each split names three of them and adds up. The ladder has just the sizes and splits that were given, and `depth()` is its longest chain of splits.
- **New arenas.** An arena is made exactly when its top-level sizes are on the ladder and total at most 2^56. It starts with just those blocks, in order and free. `fitting` leaves out less than the smallest size.
- **No overlap.** The blocks fill the arena, with no gap or overlap. A new block holds its request, has a size on the ladder, and is cut from a free block by the ladder's splits. A block that's in use stays as it is until it's freed.
- **Fewest splits.** No route from any free block gives a smaller size that holds the request, or the same size in fewer splits. `splits` is how many were made.
- **Refusals.** A request is out of range exactly when it's negative or larger than every top-level block. Any other is refused exactly when no free block is large enough. `free` accepts exactly the offsets where a block in use starts, so a new block can be freed, and not twice in a row. A refused call changes nothing, and its error holds the request or the offset.
- **Retrying.** Whatever calls come in between, a request that got `:no_room` succeeds if nothing is in use, and one that got `:out_of_range` gets it again.
- **Merging.** A merge only ever undoes a split, so neighbors from different splits stay apart, as do top-level blocks. A split's two pieces are never both left free.
- **Restoring.** Once everything has been freed, in any order, the blocks are exactly the top-level ones.
- **Figures.** `block_at` and `blocks` report the blocks as they are, and `usage` gives the space in use, the space that's free and the largest free block. An allocation's waste is its size less the request, and the running totals start at 0 and change by just those amounts.
- **Work.** No call splits or merges more times than the ladder is deep. `allocate` and `free` never use the heap.
- **Rebuilding.** A ladder that's made from another's `sizes` and `splits()` is equal to it. Two ladders are equal exactly when those are.
- **Recordings.** One is accepted exactly when no size is negative and only held messages leave. Otherwise the error holds the first bad step. `peak` is the largest total that's held at once. A trial fails exactly when its room is out of range.
- **No panics.** Every call ends. Most indexes and sums are still checked at run time, but none of those checks can fail, apart from the 128-bit sum of a running total. The only other panic is for a new arena whose tables would be vast, which takes one of these:
  - The ladder's *kinds*, which are one for each size and two for each split, number 2^32 or more.
  - Its sizes times its kinds, or its sizes times the smallest blocks that the arena could hold, come to 2^44 or more.

Sizing and designing judge a room by playing the recording through it, in a loop of their own, and through the stand-in if it holds over 2^25 smallest blocks. Below, a room *works* if that loop refuses nothing. That the stand-in chooses the same blocks as a real arena, and that `try_on`, or your own loop, sees the same refusals, is only tested.

- **The room works.** Every room that you get is a whole number of blocks of the ladder's largest size. It works, which is checked on every call.
- **Sizing.** Without a margin, one block fewer doesn't work. Sizing fails only if a message is larger than every size, and then it names the first, or if the most blocks that fit in 2^56 don't work.
- **Designing.** A design keeps all three limits, which is checked on every call. Its room is what sizing gives for its ladder, with the same margin. Before any margin, that's no more than any of the three classic ladders needs, if that ladder keeps the limits.
- **A design's arenas.** With or without a margin, a design never makes a real arena that holds more than 2^25 smallest blocks. The bytes that it takes in all are only tested.
- **A design's errors.** Without a margin, a design fails if there are no arrivals or a limit is out of range, and otherwise only with `:design_too_large`. Nothing proves that it gives that error only when it has to.
- **A margin's room.** It exceeds the room without a margin by at least your percentage. It's the fewest blocks that do so, if those work. If they don't, it's a larger room that would stop working with one block fewer. A margin of 0 changes no room.
- **A margin's ladder.** A margin never changes which ladder is designed.
- **A margin's errors.** A margin is refused exactly when it's outside 0 to 100, whatever else is wrong, and the error holds it. Any other margin turns a success into a failure only if it takes the room past 2^56, or if neither that room nor the most blocks that fit in 2^56 work.

The proofs take the claims of Stet's own library on trust, and suppose that memory doesn't run out. **If it does, the program ends.** That can happen in a trial too, since it makes a real arena.

To read the proofs, start with the claims in buddies.stet, and the rules about several calls in proved.stet. They speak of a *forest* of splits (forest.stet), which only proofs keep. agreement.stet says when the tags and the free index describe that forest, and each step in arena.stet keeps them in agreement. The claims about recordings are in recording.stet and its parts. After a change, `stet prove` can take about three minutes.

## What's only tested

- Which of several equally good blocks or routes is taken (see NOTES.md).
- The sizes and splits of the binary, Fibonacci and weighted ladders, and that `fitting` takes the largest blocks first.
- That `splits()` keeps the order and the repeats of a table that wasn't given by rising whole size.
- A trial's three figures.
- That the classic ladders which a design is compared with start and end where they should and keep the limits, and that a design is found whenever one of them, or a single size, stays within 2^56.
- That a designed ladder is coarse enough for its arena to be made.
- That a design with no splits has the one size that it should, and how near its peak any design comes.
- Which error a bad table, arena, recording or limit gets and what that holds, the wording of every error, and the value of `waste_share()`.
- That sizing's and designing's other errors stay the same with a margin.
- That a running total can grow past an Int without a panic. Its limit is 2^127.
- That choosing a block takes at most two masks for each size, and that the classic ladders take only a few bits for each smallest block. The times and the other memory figures are only measured.

The tests compare every call with a slow, plain model, on random ladders and on a message buffer's traffic. A script checks the benchmark's full loads against recorded answers. The tests also fill large arenas and empty them in several orders, and check the classic ladders against their definitions, from random starting sizes and limits. Trials are compared with the model too, and rooms and designs are played through a plain loop, on random recordings. Another script times designs from a million steps, with and without a margin. slow/importer.sh, which is run by hand, compares ladders and designs from another project.
