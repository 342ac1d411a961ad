# Notes

## Open questions
- **Fewest splits from which block?** We compare the routes from every free block, so a large block that is one split away is cut before a smaller one that is two away. The other reading takes the smallest block first.
- **What if no free block can be split to the needed size?** With the sizes 8, 13 and 21, a free 13 can't yield an 8. We give the next size that can be made, and report the extra as waste, since refusing would leave room unused.
- **What is the ladder's depth?** We take it to be the longest chain of splits, which bounds the splits or merges of one call. Choosing the free block also takes a few tests of a bit mask, and at worst two for each size.
- **Which waste figures?** We report each block's waste, and the total since the allocator was made. The waste of just the blocks in use would need each request to be stored, which is more than a few bits.

## Rules that always hold
1. My block is at least as large as I asked for, lies inside the arena, and overlaps nobody else's.
2. Two free neighbors merge only if they came from the same split.
3. I get the smallest size that fits and can be made, by the fewest splits. I'm refused only if no free block is large enough.
4. Freeing everything, in any order, gives back exactly the top-level blocks that I started with.
5. A call that's refused, such as freeing a block twice, changes nothing.
6. A ladder whose splits would lose or invent space is never accepted.
7. No call splits or merges more times than the ladder is deep.

## Other rules
- Of free blocks with equally good routes, the smallest is taken, and then the one at the lowest offset.
- Of equally short routes, each split leaves the largest piece free that it can. Then the split that was listed first wins, and then its left piece.
- A split's left piece has the lower offset.
- A request for 0 gets a block, as a request for 1 would. One that's negative, or above every size on the ladder, is out of range.
- Sizes and splits may come in any order. A repeated split is harmless, but a repeated size is refused as a likely slip.
- An arena may be empty, and can't be larger than 2^56, which is the range of an offset.
- Top-level blocks never merge with each other.
