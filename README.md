# buddies

This Stet package shares out a fixed buffer among messages that come and go. It's for a device or a service whose messages have a few awkward sizes, and whose memory is tight.

An ordinary buddy allocator only splits blocks in half, so it rounds each request up to a power of two, and a message of 260 bytes takes 512. Here you supply a *ladder*, which is a list of block sizes and the ways in which each may split in two, evenly or not. So the sizes can sit just above your messages, and freed pieces still merge again. On the radio traffic in demo/main.stet, powers of two waste 47% of what's handed out, and a ladder made for the messages wastes 4%.

The package only hands out offsets in an *arena*, and never touches the buffer itself, so a size can count bytes, pages or any other unit. It can also design a ladder from a recording of your traffic.

## Allocating

If you have no project yet, make one with `stet new hello tool empty`. In its folder, run `stet add PATH_TO_THIS_FOLDER local/buddies`, which takes about three minutes. Then save this as src/main.stet, and run `stet run src/main.stet`.

```stet
import local/buddies { Allocator, Ladder, Split }

fn main() {
  // A block of 100 splits into 60 + 40, and so on. A size may have several splits, or none.
  splits = [Split(100, 60, 40), Split(100, 80, 20), Split(60, 40, 20), Split(40, 20, 20)]
  ladder = Ladder([20, 40, 60, 80, 100], splits)
  var arena = Allocator(ladder, top_level: [100, 100])

  block = arena.allocate(33) catch :no_room(_) {
    Console.print("full for now")
    return
  }

  Console.print("{block.size} at {block.offset}, wasting {block.waste}")  // 40 at 60, wasting 7
  arena.free(block.offset)
}
```

| Call | What it does |
|-|-|
| `Ladder(sizes, splits)` | Checks your table, or fails with what's wrong in it. |
| `Ladder.binary(16, up_to: n)` | Makes the classic ladder 16, 32, 64, 128, … |
| `Ladder.fibonacci(16, 24, up_to: n)` | Makes the classic ladder 16, 24, 40, 64, … |
| `Ladder.weighted(16, up_to: n)` | Makes the classic ladder 16, 32, 48, 64, 96, … |
| `ladder.sizes`, `ladder.splits()`, `ladder.depth()` | Give back the table, and its longest chain of splits. |
| `Allocator(ladder, top_level)` | Makes an arena from blocks of these sizes, laid end to end. They never merge with each other. It fails with `:not_on_ladder` if a size isn't on the ladder, or with `:capacity_out_of_range` if they total more than 2^56. |
| `Allocator.fitting(ladder, room)` | Makes one from the largest blocks that fit. `arena.capacity` is their total. It fails with `:capacity_out_of_range` if the room isn't from 0 to 2^56. |
| `arena.allocate(request)` | Returns a block's `offset`, `size`, `waste` and `splits`. It fails with `:no_room` if the arena is full for now, or with `:out_of_range` if the request is negative or larger than every top-level block. |
| `arena.free(offset)` | Frees a block and returns its size, or fails with `NotAllocated`. |
| `arena.usage()` | Gives `used`, `free` and `largest_free` now, and `total_requested`, `total_waste` and `waste_share()` since the start. |
| `arena.block_at(offset)`, `arena.blocks()` | Give one block, or all of them in order. |

## Designing a ladder

Low waste is a poor guide to a ladder, since free space can be stranded in pieces that are too small. So record your traffic, and ask for a ladder and the *room* that it needs, which is the size of your buffer. A recording's *peak* is the largest total that it holds at once.

```stet
import local/buddies { Allocator, Recording }

fn main() {
  // Messages are numbered from 0 as they arrive, so :leave(0) is the message of 33.
  recording =
    Recording([:arrive(33), :arrive(60), :arrive(15), :leave(0), :leave(2), :arrive(45), :arrive(0)])

  // It needs 128. The margin adds 15% for other traffic, rounded up to whole blocks of 64.
  design = recording.design_with_margin(alignment: 8, least_size: 16, max_splits: 4, margin: 15)
  Console.print("{design.room} for a peak of {recording.peak}")  // 192 for a peak of 108
  Console.print("{design.ladder.sizes}")  // [16, 32, 48, 64]

  // This arena refuses none of the recording's messages.
  var arena = Allocator.fitting(design.ladder, design.room)
  Console.print("{arena.allocate(33).size}")  // 48
}
```

To use the ladder in another program, copy its `sizes` and `splits()` into a call of `Ladder`.

| Call | What it does |
|-|-|
| `Recording(steps)` | Checks a list of `:arrive(size)` and `:leave(message)`. |
| `recording.try_on(ladder, room)` | Plays it through a fitted arena, and returns how many arrivals were `refused`, the `first_refused` step and the `total_waste`. |
| `recording.room_on(ladder)` | *Sizes* it, by finding a room in which nothing is refused. |
| `recording.design(alignment, least_size, max_splits)` | Returns a `ladder` within those three limits, and its `room`. |
| `room_with_margin`, `design_with_margin` | Do the same, and add a `margin` of 0 to 100 percent to the room. |

A design may not be the best possible, but it needs no more room than the three classic ladders do within your limits. For packets of 40, 188, 576 and 1,500 bytes with a peak of 230,848, it needs 240,640, where the best classic ladder needs 274,944. NOTES.md has the exact rules.

## Reference pages

In a project that has added the package, two pages show its calls, their results and their errors. You import the names on both from `local/buddies`.

| Page | What's there |
|-|-|
| `stet doc local/buddies/allocator` | The arena's calls, and its three errors: `ArenaError`, `AllocateError` and `NotAllocated`. |
| `stet doc local/buddies` | The rest: ladders, recordings, sizing, designs and margins, with their errors. |

## What to watch for

- **A room is promised only for that recording, and only for this allocator.** Other traffic, even the same messages in another order, may be refused in it. So record your worst load, ask for a margin, and try other recordings on the result.
- **A margin can give far more than you asked for.** Now and then a larger room refuses a message that a smaller one took, and then the room grows until it takes the whole recording. Nothing warns you, so look at the answer.
- **An offset is only a number.** Freeing it twice is refused, unless it has been handed out again in between, and then it frees the new block. Offsets are multiples of whatever divides every size, so choose the sizes for the alignment that you need.
- **A copy of an arena hands out the same offsets as the original.** Keep one for real use, and pass it with `edit`.
- **It needs a heap, and a 64-bit processor.** `allocate` and `free` never use one, but making a ladder or an arena does, so it can't be built with `--freestanding`. Nor does Stet have a target yet for a microcontroller or any 32-bit processor.
- **An arena whose tables don't fit in memory ends the program.** That includes the one that `try_on` makes. Sizing and designing avoid it, by playing a room of over 2^25 smallest blocks through a stand-in that needs little memory.
- **No size or room may pass 2^56.**
- **Five errors can't be exported to Python:** `LadderError`, `RecordingError`, `SizingError`, `DesignError` and `MarginOutOfRange`. Catch them in your `export fn`, and fail with a type of your own. The arena's three errors do export.
- **`stet add` reports two calls of `panic`, one unproved guard and "1 loop that may not terminate".** You needn't do anything. The loop is in `arena.blocks()`, and a claim proves that it ends, but that count doesn't use the claim. `stet prove deps` checks it for you. The panics and the guard are under "No panics" below.

## Costs

An `allocate` and its `free` together take 30 to 65 ns on a message buffer's traffic, and up to about 500 ns in the worst cases that bench/ times. Choosing a block can take a few microseconds if the ladder has thousands of sizes. Each new arena works out its own routes, which takes over a second for 1,000 sizes with every split that adds up.

An arena asks for all its memory at the start. That's mostly one or two tags for each smallest block that it could hold, so an arena of 64 MiB with a smallest size of 16 takes about 10 MB. A tag has 16 bits, unless the ladder has hundreds of splits, or its smallest size is many times the largest power of two that divides every size. Then tags are wider, and calls are slower. The routes take 4 to 12 bytes for each pair of sizes, and `fitting` briefly takes 8 bytes for each top-level block.

A design from a million steps takes about a second, or some 20 s if half a million messages are held at once. However large the messages are, it takes a few hundred bytes for each step, and the memory for one arena at a time. That's at most about 80 MB with 16-bit tags, and 700 MB with the widest.

So that you can make the arena that's designed, a design works from a size u, which is your smallest allowed size, doubled until it's at least 1/2^24 of the peak. Normally no designed size is below u, so the arena takes a few hundred MB at the most, unless a margin makes it grow far. There are two exceptions, whose arenas can be much larger:

- The ladder of one size is just large enough for your largest message. That can be below u if more than 2^23 messages are held at once.
- If nothing from u stays within 2^56, the design tries again with sizes down to 1/2^32 of the peak. That arena can take 8 GiB or more.

## What's proved

These hold for every ladder, arena and order of calls. The proofs take Stet's own library on trust, and suppose that memory doesn't run out.

- **Ladders.** A table is accepted exactly when it has sizes, they're distinct and from 1 to 2^56, and each split names three of them and adds up. The ladder has just those sizes and splits, and `depth()` is its longest chain of splits. One that's rebuilt from them is equal to it.
- **New arenas.** An arena is made exactly when its top-level sizes are on the ladder and total at most 2^56. `fitting` leaves out less than the smallest size.
- **No overlap.** The blocks fill the arena, with no gap or overlap. A new block holds its request, and stays as it is until it's freed.
- **Fewest splits.** No route from any free block gives a smaller size that holds the request, or the same size in fewer splits.
- **Refusals.** A request is refused only if it's negative or no free block is large enough. After `:no_room` it succeeds once nothing is in use, and after `:out_of_range` it never does. `free` accepts exactly the blocks that are in use. A refused call changes nothing.
- **Merging.** Two free pieces merge exactly when they came from the same split. Freeing everything, in any order, restores the top-level blocks.
- **Figures.** `block_at`, `blocks`, the fields of `usage` and each allocation's `waste` and `splits` are right.
- **Work.** No call splits or merges more times than the ladder is deep. `allocate` and `free` never use the heap.
- **Recordings.** One is accepted exactly when no size is negative and only held messages leave, and its `peak` is right.
- **No panics.** Every call ends, and no check at run time can fail, apart from a running total passing 2^127. The two panics are for a new arena whose tables would be vast. That takes 2^32 *kinds*, counting one for each size and two for each split, or 2^44 for the number of sizes times either the kinds or the smallest blocks that would fit.

Below, a room *works* if nothing is refused when sizing plays the recording through it, or through the stand-in.

- **Rooms.** Every room that you get is a whole number of the ladder's largest size. It works, which is checked on every call. Without a margin, one block fewer doesn't. Sizing fails only if a message is larger than every size, or the most blocks that fit in 2^56 don't work.
- **Designs.** A design keeps your three limits, which is checked on every call. Its room is what sizing gives for its ladder. Before any margin, that's no more than any of the three classic ladders needs, if that ladder keeps the limits. A design never makes a real arena of more than 2^25 smallest blocks.
- **Margins.** A margin is refused exactly when it's outside 0 to 100, and never changes the designed ladder. It always adds at least your percentage. You get the fewest blocks that do so, unless they don't work.

## What's only tested

- The stand-in chooses the same blocks as a real arena, and `try_on`, or your own loop, sees the same refusals as sizing. A trial's three figures are only tested too.
- Ties between blocks or routes are broken as NOTES.md says, `fitting` takes the largest blocks first, and `splits()` keeps the order that NOTES.md gives.
- The classic ladders have the right sizes and splits, and those that a design is compared with start and end where they should and keep the limits.
- A design is found whenever one of those, or a single size, stays within 2^56. It's coarse enough for its arena to be made, has the right size if no splits are allowed, and comes near the peak on steady traffic.
- A bad table, arena, recording or limit gets the right error, with or without a margin. The wording of errors and `waste_share()` are only tested too.
- Choosing a block takes at most two tests of a bit mask for each size, and a design's memory stays bounded. The times and the other memory figures are only measured.

The tests compare the allocator with a slow, plain model on random ladders, and play rooms and designs through a plain loop.

## Working on the package

| Where | What's there |
|-|-|
| buddies.stet | The types that an importer can use. |
| ladder.stet, ladder/ | The checked table, and the classic ladders. |
| allocator.stet, allocator/ | The allocator and its claims. allocator/proofs/ has what only its proofs use, starting with forest.stet. |
| recording.stet, recording/ | Recordings, sizing, designing and the stand-in. |
| proved.stet | The promises that span several calls. |
| tests/, test/ | The tests that use the package as an importer would, and scripts that run its largest loads and check the two rules below. |

Each public module needs its own `must terminate`, which also covers the calls that are added to it later. It also gets its own reference page, which this README has to name.

Before a change lands, run `stet prove --thorough` and `stet test --thorough --scripts`. Run slow/importer.sh too, which tries the package from another project.
