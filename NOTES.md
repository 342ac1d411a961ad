# Notes

## Open questions
- **Is it enough that the depth bounds the splits and merges?** SPEC.md says that it bounds the work, and we take the depth to be the longest chain of splits. But choosing the free block takes up to two tests of a bit mask for each *size*. On a ladder of depth 1, an allocation and a free took 0.14 µs with 20 sizes, and 5 µs with 4,000. The classic ladders are about as deep as they are long, so they meet the bound. We know no way to meet it for every ladder while taking the best of all free blocks.
- **Should an allocator be impossible to copy?** After `radio = Radio { arena }`, a caller that goes on using `arena` has two allocators, which hand out the same offsets with no warning. A `unique type` would stop that at compile time, but would rule out snapshots and break callers that copy.
- **Should an arena that's too large for memory be an error?** Today it ends the program. The tags are sized for an arena that's full of the smallest size, even if no split can make it, so one block of 2^40 on the ladder [1, 2^40] is enough. An error would need a limit from the caller.
- **Should a stale offset be caught?** Once an offset has been handed out again, freeing it a second time frees the new owner's block. Catching that needs a serial number for each block, which is more than a few bits.
- **Fewest splits from which block?** We compare the routes from every free block, so a large block that is one split away is cut before a smaller one that is two away. That can cost a later request: with a free 4 that only halves and a free 9 = 8 + 1, a request for 1 cuts the 9, and one for 9 is then refused. The other reading takes the smallest block first.
- **What if no free block can be split to the needed size?** With the sizes 8, 13 and 21, a free 13 can't yield an 8. We give the next size that can be made, and report the extra as waste, since refusing would leave room unused.
- **Which waste figures?** We report each block's waste, and the total since the allocator was made. The waste of just the blocks in use would need each request to be stored, which is more than a few bits.

## Rules that always hold
1. My block is at least as large as I asked for, lies inside the arena, and overlaps nobody else's.
2. Two free neighbors merge only if they came from the same split.
3. I get the smallest size that fits and can be made, by the fewest splits. I'm refused only if my request is negative, or no free block is large enough.
4. Freeing everything, in any order, gives back exactly the top-level blocks that I started with.
5. A call that's refused, such as freeing a block twice, changes nothing.
6. A ladder whose splits would lose or invent space is never accepted.
7. No call splits or merges more times than the ladder is deep.
8. If I'm told `:no_room`, the same request succeeds once everything has been freed. If I'm told `:out_of_range`, it never succeeds in that arena.

## Other rules
- Of free blocks with equally good routes, the smallest is taken, and then the one at the lowest offset.
- Of equally short routes, each split leaves the largest piece free that it can. Then the split that was listed first wins, and then its left piece.
- A split's left piece has the lower offset.
- A request for 0 gets a block, as a request for 1 would.
- Sizes and splits may come in any order. A repeated split is harmless, but a repeated size is refused as a likely slip.
- An arena may be empty, and can't be larger than 2^56, which is the range of an offset.
- Top-level blocks never merge with each other.
