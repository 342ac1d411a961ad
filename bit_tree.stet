// A set of small numbers that finds its lowest in a few steps, however large it is.

// The words are a tree, laid out as a heap is: bit b of word w says that word 64 * w + b + 1 isn't
// zero. The leaves have a bit for each number.
internal type BitTree { words: List<u64>, first_leaf: Size }

// Returns an empty set that can hold the numbers below `limit`.
internal fn BitTree.new(limit: Size) -> BitTree {
  leaves = max(limit.ceil_div(64), 1)
  var first_leaf = 0, level_width = 1
  while level_width < leaves {
    first_leaf += level_width
    level_width *= 64
  }

  BitTree { words: List.filled(first_leaf + leaves, u64(0)), first_leaf }
}

internal fn BitTree.is_empty(self) -> Bool { @words[0] == 0 }

internal fn BitTree.add(edit self, number: Size) {
  var position = @first_leaf * 64 + number
  while position >= 0 {
    word = position / 64
    before = @words[word]
    @words[word] = before | (u64(1) << (position % 64))
    if before != 0 { return }
    position = word - 1
  }
}

internal fn BitTree.remove(edit self, number: Size) {
  var position = @first_leaf * 64 + number
  while position >= 0 {
    word = position / 64
    @words[word] &= ~(u64(1) << (position % 64))
    if @words[word] != 0 { return }
    position = word - 1
  }
}

internal fn BitTree.lowest(self) -> Size? {
  if @is_empty() { return none }

  var word = 0
  while word < @first_leaf { word = word * 64 + @words[word].trailing_zeros() + 1 }
  (word - @first_leaf) * 64 + @words[word].trailing_zeros()
}
