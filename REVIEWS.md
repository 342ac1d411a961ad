# Reviews

## 2027-01-08, at "Let an importer with 'must terminate' release again"

**No bug was found.** Some gaps that README.md or NOTES.md names could hurt a user, and are listed below for the owner to decide.

### What was tried
All of it went through callers that aren't committed, on a machine with 4 cores and 24 GiB.

- 10,000 random recordings, ladders, limits and margins, against a new model in Python: a trial's three figures, both sides of each room, the margin's arithmetic, a design's limits, and the three classic ladders. They had messages of size 0, repeated splits and sizes past 2^33. All agreed.
- 2,000 random arenas with top-level blocks of up to some 2^24 units, comparing every offset with that model, and then freeing everything. All agreed.
- Every margin from 1 to 100 on 300 designs for steady traffic. Each room was the ticket's arithmetic, and none fell as the margin rose.
- The rooms and errors in the ticket's cases, and both of README.md's programs from a project that added the package. The design example releases with `must terminate`.
- Some 40 recordings of a million steps, messages of up to 2^45, and changing just the alignment, the least size or the limit on splits.

### For the owner to decide, worst first
1. **Should a design from large messages be able to end the program?** README.md warns of "huge" messages with a "tiny" least size, but its own example's limits are enough.
   - Four messages of 2^36 arrive, 0 and 2 leave, and one of 2^37 arrives. `design(8, 16, 1)` at once gives the sizes 2^36 and 2^37, with a room of 6 × 2^36. `design(8, 16, 64)` ends with "The program ran out of memory", which a caller can't catch as an error.
   - The same seven steps with 2^32 and 2^33 work with `design(1, 1, 32)`, and end the program with `design(1, 1, 33)`.
   - So did likelier traffic: 300 buffers of 1 to 256 MiB held at once with `design(1, 1, 64)`, and 200 extents of 1 to 16 GiB with `design(8, 16, 64)`. Both work with a larger least size.
2. **Should a margin be able to give far more than was asked for?** This is NOTES.md's open question. Take the 23 steps in the test "a margin never gives a design that refuses the recording". `design(1, 1, 6)` gives 54. A margin of 1 comes to 72 by the ticket's arithmetic, but gives 126, as a margin of 100 does, and nothing tells the caller why. Rooms of 72, 90 and 108 do each refuse a message. It never happened in the random runs above.
3. **Should a design make better use of a single split?** README.md says that it may not be the best possible. For the ticket's packets, `design(8, 16, 1)` gives the one size 1,504 and a room of 752,000, as it does with no splits. Halving that size, as 1,504 = 752 + 752, keeps the same limits and needs 454,208, which is 40% less.

### Slower than README.md says
- `stet add` took 4 minutes, and 13 of processor time, where README.md says about a minute. It was timed once.
- A million arrivals, where message `m` has the size `40 + m / 100` and none leaves, took 21 s and 1.6 GB for `design(8, 16, 64)`. With no limit on splits, and other designs running beside it, that took 34 s, as did the same sizes in a queue that grows to half a million. README.md says up to 20 s for such a queue.

## 2027-01-08, again, at "Say in the README what the proofs about rooms leave out"

**No bug was found.** This review looked where the one above didn't. It adds four questions for the owner, and that one's three still stand.

### What was tried
All of it went through callers that aren't committed.

- 6,000 random ladders and arenas, with 3 million calls, against another new model in Python. They covered `block_at`, `blocks`, `usage` and `waste_share`, the wording of refusals, freeing just beside a block or at an Int's limits, copies of an arena, and totals past an Int. The ladders had odd sizes up to 2^56, chains of 389 splits, a split repeated 130 times, and Fibonacci starts that were equal or falling. All agreed.
- Other builds. A third of those calls gave the same answers in a development build, a `--min` build and JavaScript, and 400 requests for a design did in JavaScript. The project's tests pass as Wasm.
- A project that added the package. It can't change a ladder's sizes, an arena's ladder or capacity, or a recording's steps. It can wrap an arena for Python to call.
- Designs from 2,000 recordings of 50,000 steps, with bursts, phases, leaks and rare large messages, looking for slow or poor ones. Six more recordings had a million steps, and took at most 31 s and 4 GB.
- Sizing on 1,125 sizes with every split, which took 5 s, and on 8,192 sizes with one split each, which took 2 s.
- The demo's figures, and the designs in README.md's table. They're right, but the radio's 54,432 takes an alignment of 2, which README.md doesn't say. With 8, as in the other rows, it's 57,024.

### For the owner to decide, worst first
1. **Should a design need 49 times the room that stricter limits give?** README.md says that it may not be the best possible, and compares it only with classic ladders from the smallest allowed size. With one large message among small ones, the loss is far more than the 40% above, and nothing warns of it.
   - One message of 1,048,576 arrives, and then 100,000 of 32, for a peak of 4,248,576. `design(8, 16, 14)` needs 411,041,792, and uses only 8 of its 14 splits. `design(8, 64, 14)` needs 8,388,608, on a ladder that keeps the first call's limits too. `design(8, 16, 15)` needs 5,242,880.
   - On a small device, 65,536 arrives and leaves, and then 4,096 messages of 16 arrive. `design(8, 16, 11)` needs 1,048,576, and `design(8, 32, 11)` needs 131,072.
2. **Is README.md's warning about "huge" messages enough?** This adds to the first question above: many middling messages end the program too. 50,000 of 1 MiB arrive, the even-numbered ones leave, and one of 2 MiB arrives. `design(1, 1, 64)` runs out of memory, while `design(1, 1024, 64)` answers in 0.3 s. Six of the 2,000 recordings ended the program as well. None had a message over 16 MiB, and three had README.md's alignment and least size.
3. **Does the package have to run in firmware that has no heap?** README.md speaks of "your firmware". A library that makes an arena can't be built with `--lib c --freestanding`, because making one allocates. Stet also has no target yet for a microcontroller or any 32-bit processor. The sizes and splits can still be pasted elsewhere, but the room is only promised for this allocator's choice of blocks.
4. **Should importers be able to do these two things?** The compiler refuses both, so neither gives a wrong answer.
   - Compare ladders or designs with `==`. README.md says that a rebuilt ladder "is equal to" the original, but `Ladder(a.sizes, a.splits()) == a` gets `not-comparable`. They have to compare `sizes` and `splits()`.
   - Pass the package's errors on to Python. An `export fn` that fails with `LadderError`, `RecordingError`, `SizingError`, `DesignError` or `MarginOutOfRange` gets `not-exportable`, though it builds for C and JavaScript. The arena's three errors do export.
