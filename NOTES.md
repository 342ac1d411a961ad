# Notes

## Open questions
- How fine a ladder is worth having, if nothing coarser stays within 2^56? The errors are to stay as they were, but rounding up to u can take a room past 2^56. Today such a design goes on down to sizes of which the peak is 2^32, whose arena takes some 8 GiB, and is refused if those won't do either. On a machine with the memory for a yet finer arena, that refusal is new.

## Rules that always hold
1. My block is at least as large as I asked for, lies inside the arena, and overlaps nobody else's.
2. Two free neighbors merge only if they came from the same split.
3. I get the smallest size that fits and can be made, by the fewest splits. I'm refused only if my request is negative, or no free block is large enough.
4. Freeing everything, in any order, gives back exactly the top-level blocks that I started with.
5. A call that's refused, such as freeing a block twice, changes nothing.
6. A ladder whose splits would lose or invent space is never accepted.
7. No call splits or merges more times than the ladder's depth, which is its longest chain of splits. Choosing the block may grow with the number of sizes.
8. If I'm told `:no_room`, the same request succeeds once everything has been freed. If I'm told `:out_of_range`, it never succeeds in that arena.
9. If I fit an arena to the room that sizing or designing gave me, with or without a margin, on that ladder, and play my recording through it myself, nothing is refused. With one of the ladder's largest blocks fewer than the room before the margin, something is.
10. A designed ladder keeps all three of my limits: the alignment, the least size and the most splits.
11. Before any margin, a design never needs more room than sizing gives for any of the three classic ladders (binary, weighted and Fibonacci) that stays within 2^56. Each ends at its first size that holds my largest message, and starts from the smallest multiple of the alignment, u or more, with which it keeps my limit on splits. u is my smallest allowed size, doubled while the peak is more than 2^24 times u.
12. A ladder that I make from another's sizes and splits gives the same answers as that one.
13. The same inputs always give the same answers.
14. The room that I get is a whole number of the ladder's largest size, and exceeds the room without a margin by at least my percentage.
15. A margin never changes which ladder is designed.
16. Large messages, or a small least size, never make a design run out of memory.

## Other rules
- The fewest splits are counted from every free block, so a large block that's one split away is cut before a smaller one that's two away.
- If no free block can be split to the needed size, the next size that can be made is given, and the extra counts as waste.
- Waste is reported for each block as it's handed out, and as a running total that freeing doesn't lower. There's no figure for just the blocks in use.
- Of free blocks with equally good routes, the smallest is taken, and then the one at the lowest offset.
- Of equally short routes, each split leaves the largest piece free that it can. Then the split that was listed first wins, and then its left piece.
- A split's left piece has the lower offset.
- A request for 0 gets a block, as a request for 1 would.
- Sizes and splits may come in any order. A repeated split is harmless, but a repeated size is refused as a likely slip.
- An arena may be empty, and can't be larger than 2^56, which is the range of an offset.
- Top-level blocks never merge with each other.
- A recording may hold a message of any size from 0 up, even one that no arena could hold. Its peak and a trial's waste are exact, even beyond an Int.
- A message of size 0 adds nothing to the peak, but takes a block.
- Sizing needn't find the least room that works. It gives the one that its search meets, and refuses if that search reaches 2^56 in vain.
- If the room that a margin comes to would refuse a message, the same search goes on from there, starting with one more block, however far that takes it.
- A design is refused if none of the ladders that it tries stays within 2^56, though some other ladder might. Before that it tries finer ones, with 2^32 in place of rule 11's 2^24.
- A design is refused if the margin takes its room past 2^56, even if a ladder that it passed over would stay within that.
- If a design is refused for several reasons, the error is the first of these: the margin, no arrivals, the alignment, the least size, the limit on splits, and passing 2^56.
- A design gives way to the ladder of one size, or a classic one, that needs the same room with fewer splits.
- Allowing more splits usually gives a smaller room, but not always.
