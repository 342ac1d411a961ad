# Notes

## Rules that always hold
1. My block is at least as large as I asked for, lies inside the arena, and overlaps nobody else's.
2. I get the smallest size that fits and can be made, by the fewest splits.
3. I'm refused only if my request is negative, or no free block is large enough. If I'm told `:no_room`, the same request succeeds once everything has been freed. If I'm told `:out_of_range`, it never succeeds in that arena.
4. A call that's refused, such as freeing a block twice, changes nothing.
5. Two free neighbors merge only if they came from the same split.
6. Freeing everything, in any order, gives back exactly the top-level blocks that I started with.
7. No call splits or merges more times than the ladder's depth, which is its longest chain of splits. Choosing the block may grow with the number of sizes.
8. A ladder whose splits would lose or invent space is never accepted.
9. The same inputs always give the same answers, and so does a ladder that I make from another's sizes and splits.
10. The room that sizing or designing gives me is a whole number of the ladder's largest size. If I fit an arena to it, on that ladder, and play my recording through it myself, nothing is refused. Without a margin, something is refused with one such block fewer. A margin adds at least my percentage to that room, and never changes which ladder is designed.
11. A designed ladder keeps all three of my limits: the alignment, the least size and the most splits.
12. Before any margin, a design never needs more room than sizing gives for any of the three classic ladders (binary, weighted, and Fibonacci from its start and twice that) that stays within 2^56. Each ends at its first size that holds my largest message, and starts from the smallest multiple of the alignment, u or more, with which it keeps my limit on splits. u is my smallest allowed size, doubled while the peak is more than 2^24 times u.
13. Large messages, or a small least size, never make a design run out of memory.
14. Every call that I can make is proved to end, including the wording of each error, whether or not the package uses that call itself.

## Other rules

### Ladders and arenas
- Sizes and splits may come in any order. A repeated split is harmless, but a repeated size is refused as a likely slip.
- `splits()` gives the splits by rising whole size, and otherwise as they were given, repeats included. Two ladders are equal exactly when they give back the same sizes and splits, in the same order, and two designs when their ladders and their rooms are equal.
- A split's left piece has the lower offset.
- An arena may have no blocks. Then every request is out of range, even 0.
- A request for 0 gets a block, as a request for 1 would. So a recording's message of size 0 takes a block, though it adds nothing to the peak.
- The fewest splits are counted from every free block, so a large block that's one split away is cut before a smaller one that's two away. Of free blocks with equally good routes, the smallest is taken, and then the one at the lowest offset.
- Of equally short routes, each split leaves the largest piece free that it can. Then the split that was listed first wins, and then its left piece.
- If no free block can be split to the needed size, the next size that can be made is given, and the extra counts as waste.
- Freeing doesn't lower the running total of waste, and there's no figure for the waste in just the blocks that are in use.

### Recordings and designs
- A recording may hold a message of any size from 0 up, even one that no arena could hold. Its peak and a trial's waste are exact, even beyond an Int.
- A recording's error holds its first bad step, counted from 0, and sizing's holds the step of the first message that's too large.
- In a trial, a refused message is dropped, and its leaving is skipped.
- A recording with no arrivals needs a room of 0.
- Sizing gives the room that its search meets, which needn't be the least that works, and refuses if that search reaches 2^56 in vain. A margin is rounded up to whole blocks, and one of 0 changes nothing. If the room that a margin comes to would refuse a message, the same search goes on from there, starting with one more block, however far that takes it.
- Sizing refuses a bad margin before anything else. It also fails if the margin takes the room past 2^56.
- With no splits allowed, a design has one size, the smallest allowed that holds every message. Otherwise it also tries up to 64 ladders that are built around the messages' sizes.
- A design gives way to the ladder of one size, or a classic one, that needs the same room with fewer splits.
- Allowing more splits usually gives a smaller room, but not always.
- A design is refused for the first of these that applies: a bad margin, no arrivals, a bad alignment, a bad least size, a negative limit on splits, and passing 2^56. If none of the ladders that it tries stays within 2^56, it tries again with 2^32 in place of rule 12's 2^24, and is refused if that won't do either. It's also refused if the margin takes its room past 2^56. In both cases some other ladder might have stayed within that.
