// Ends the program if an allocator's tables would outgrow the numbers that index them. That takes
// 2^32 kinds of block, or a free index of 32 TiB, so memory almost always runs out first.
internal fn too_large() -> never { panic("the allocator's tables would be too large") }
