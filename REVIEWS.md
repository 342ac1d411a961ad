# Reviews

## 2027-01-08, at "Let an importer with 'must terminate' release again"

**No bug was found.** Some gaps that README.md or NOTES.md names could hurt a user, and are listed below for the owner to decide.

### What was tried
All of it went through callers that aren't committed, on a machine with 4 cores and 24 GiB.

- 10,000 random recordings, ladders, limits and margins, against a new model in Python: a trial's three figures, both sides of each room, the margin's arithmetic, a design's limits, and the three classic ladders. They had messages of size 0, repeated splits and sizes past 2^33. All agreed.
- 2,000 random arenas with top-level blocks of up to some 2^24 units, comparing every offset with that model, and then freeing everything. All agreed.
- Every margin from 1 to 100 on 300 designs for steady traffic. Each room was the ticket's arithmetic, and none fell as the margin rose.
- The rooms and errors in the ticket's cases, and both of README.md's programs from a project that added the package. The design example releases with `must terminate`.
- Some 40 recordings of a million steps, messages of up to 2^45, and changing just the alignment, the least size or the limit on splits.

### For the owner to decide, worst first
1. **Should a design from large messages be able to end the program?** README.md warns of "huge" messages with a "tiny" least size, but its own example's limits are enough.
   - Four messages of 2^36 arrive, 0 and 2 leave, and one of 2^37 arrives. `design(8, 16, 1)` at once gives the sizes 2^36 and 2^37, with a room of 6 × 2^36. `design(8, 16, 64)` ends with "The program ran out of memory", which a caller can't catch as an error.
   - The same seven steps with 2^32 and 2^33 work with `design(1, 1, 32)`, and end the program with `design(1, 1, 33)`.
   - So did likelier traffic: 300 buffers of 1 to 256 MiB held at once with `design(1, 1, 64)`, and 200 extents of 1 to 16 GiB with `design(8, 16, 64)`. Both work with a larger least size.
2. **Should a margin be able to give far more than was asked for?** This is NOTES.md's open question. Take the 23 steps in the test "a margin never gives a design that refuses the recording". `design(1, 1, 6)` gives 54. A margin of 1 comes to 72 by the ticket's arithmetic, but gives 126, as a margin of 100 does, and nothing tells the caller why. Rooms of 72, 90 and 108 do each refuse a message. It never happened in the random runs above.
3. **Should a design make better use of a single split?** README.md says that it may not be the best possible. For the ticket's packets, `design(8, 16, 1)` gives the one size 1,504 and a room of 752,000, as it does with no splits. Halving that size, as 1,504 = 752 + 752, keeps the same limits and needs 454,208, which is 40% less.

### Slower than README.md says
- `stet add` took 4 minutes, and 13 of processor time, where README.md says about a minute. It was timed once.
- A million arrivals, where message `m` has the size `40 + m / 100` and none leaves, took 21 s and 1.6 GB for `design(8, 16, 64)`. With no limit on splits, and other designs running beside it, that took 34 s, as did the same sizes in a queue that grows to half a million. README.md says up to 20 s for such a queue.
