// A slow, plain allocator, written from SPEC.md and NOTES.md. It uses none of the package's logic.
// It searches for a route on each call, and each block remembers every split that led to it.
import buddies { AllocateError, Allocation, Block, RecordedStep, Split, Trial }

// `history` has a serial number for each split that led to the block, with the latest last.
data Part { offset: Int, size: Int, is_free: Bool = true, history: List<Int> = [] }

pub type Model {
  sizes: List<Int>,
  splits: List<Split>,
  top_level: List<Int>,
  parts: List<Part>,
  serial: Int = 0,
}

pub fn Model.new(sizes: [Int], splits: [Split], top_level: [Int]) -> Model {
  var parts = List<Part>()
  for at, size in top_level { parts.push(Part { offset: top_level[..at].sum(), size }) }
  Model { sizes: sizes.sorted(), splits, top_level, parts }
}

pub fn Model.blocks(self) -> List<Block> {
  @parts.map(part => Block { offset: part.offset, size: part.size, is_free: part.is_free })
}

// The longest chain of splits.
pub fn Model.depth(self) -> Int {
  var depths = Map<Int, Int>()
  for size in @sizes {
    ways = @splits.filter(split => split.whole == size)
    depths[size] = ways.map(split => 1 + max(depths[split.left], depths[split.right])).max() else 0
  }

  depths.values().max() else 0
}

pub fn Model.allocate(edit self, request: Int) -> Allocation fails AllocateError {
  if request < 0 or @top_level.all(size => size < request) { fail :out_of_range(request) }
  for size in @sizes.filter(size => size >= request) {
    distances = @distances_to(size)
    usable = @parts.filter(part => part.is_free and distances.has(part.size))
    start = usable.min_by(part => (distances[part.size], part.size, part.offset)) else continue

    var at = @parts.find(start) else panic("it was chosen from the parts")
    while @parts[at].size != size { at = @split_once(at, distances) }
    @parts[at].is_free = false
    splits = distances[start.size]
    return Allocation { offset: @parts[at].offset, size, waste: size - request, splits }
  }

  fail :no_room(request)
}

// Returns the fewest splits to the goal from each size that can reach it, by a breadth-first
// search.
fn Model.distances_to(self, goal: Int) -> Map<Int, Int> {
  var distances = Map.of_pairs([(goal, 0)]), queue = Deque<Int>()
  queue.push_back(goal)
  while queue.pop_front() is some(size) {
    for split in @splits {
      if (split.left == size or split.right == size) and not distances.has(split.whole) {
        distances[split.whole] = distances[size] + 1
        queue.push_back(split.whole)
      }
    }
  }

  distances
}

// Splits a part so that one piece is a step nearer the goal, and returns that piece's position.
fn Model.split_once(edit self, at: Int, distances: Map<Int, Int>) -> Int {
  part = @parts[at]
  nearer = distances[part.size] - 1
  var options = List<(Split, Int, Int)>()
  for split in @splits.filter(split => split.whole == part.size) {
    if distances.get(split.left) == nearer { options.push((split, at, split.right)) }
    if distances.get(split.right) == nearer { options.push((split, at + 1, split.left)) }
  }

  (split, kept, _) = options.min_by(((_, _, spare)) => -spare) else panic("the goal is in reach")
  @serial += 1
  history = part.history + [@serial]
  @parts[at] = Part { offset: part.offset, size: split.left, history }
  @parts.insert(at + 1, Part { offset: part.offset + split.left, size: split.right, history })
  kept
}

pub fn Model.free(edit self, offset: Int) -> Int? {
  freed = try @parts.find_where(part => part.offset == offset and not part.is_free)
  size = @parts[freed].size
  @parts[freed].is_free = true
  while @find_free_buddies() is some(at) {
    right = @parts.remove(at + 1)
    @parts[at].size += right.size
    _ = @parts[at].history.pop()
  }

  size
}

fn Model.find_free_buddies(self) -> Int? {
  for at in 0..@parts.size - 1 {
    left = @parts[at]
    right = @parts[at + 1]
    serial = left.history.last() else continue
    if left.is_free and right.is_free and right.history.last() == serial { return at }
  }

  none
}

// Plays a recording's steps through the largest blocks that fit in the room.
pub fn play(sizes: [Int], splits: [Split], room: Int, steps: [RecordedStep]) -> Trial {
  var top_level = List<Int>()
  while sizes.filter(size => top_level.sum() + size <= room).max() is some(size) {
    top_level.push(size)
  }

  var model = Model(sizes, splits, top_level)
  var given = Map<Int, Allocation>()
  var refused = List<Size>()
  for at, step in steps {
    match step {
      :arrive(size) => {
        message = given.size + refused.size
        given[message] = model.allocate(size) catch _ {
          refused.push(at)
          continue
        }
      }
      :leave(message) => if given.get(message) is some(block) { _ = model.free(block.offset) }
    }
  }

  total_waste = given.values().sum(block => i128(block.waste))
  Trial { refused: refused.size, first_refused: refused.first(), total_waste }
}
