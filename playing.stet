// Plays a recording through an arena.

part of recording

// How a recording fared in an arena. `refused` counts arrivals, and `first_refused` is the number
// of a step. A message that was refused adds no waste.
pub data Trial { refused: Size, first_refused: Size?, total_waste: i128 }

// Plays the recording through a new arena that's fitted to the room. A message that's refused is
// dropped, and its leaving is skipped.
pub fn Recording.try_on(self, ladder: Ladder, room: Int) -> Trial fails ArenaError {
  var player = Player(ladder, room), refused: Size = 0, first_refused: Size? = none
  for at, step in @steps {
    if player.play(step) { continue }
    refused += 1
    first_refused = first_refused else at
  }

  Trial { refused, first_refused, total_waste: player.arena.usage().total_waste }
}

// Whether a trial would refuse nothing. It stops at the first refusal, which makes searches faster.
fn Recording.fits(self, ladder: Ladder, room: Size) -> Bool {
  var player = Player(ladder, room) catch _ { never }
  for step in @steps {
    if not player.play(step) { return false }
  }

  true
}

// `offsets` has an item for each message that has arrived, which is none unless it's in the arena.
type Player { arena: Allocator, offsets: List<Size?> }

fn Player.new(ladder: Ladder, room: Int) -> Player fails ArenaError {
  Player { arena: Allocator.fitting(ladder, room), offsets: [] }
}

// Returns false if the step is an arrival that's refused.
fn Player.play(edit self, step: RecordedStep) -> Bool {
  match step {
    :arrive(size) => {
      block = @arena.allocate(size) catch _ {
        @offsets.push(none)
        return false
      }

      @offsets.push(block.offset)
    }
    :leave(message) => if @offsets[message].take() is some(offset) {
      @arena.free(offset) catch _ { never }
    }
  }

  true
}
