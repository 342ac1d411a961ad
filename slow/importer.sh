#!/bin/sh
# Adds the package to another project, which looks up the README's reference pages, compares ladders
# and designs, and exports an arena to Python. The package's own tests can't show that an importer
# may do those. Run it from the project's top. It takes a few minutes.
set -eu
package=$(pwd)
folder=$(mktemp -d)
trap 'rm -rf "$folder"' EXIT
cd "$folder"
cp "$package/package.stet" .

cat > main.stet <<'END'
must terminate

import local/buddies { Ladder, Recording, Split }

fn main() {
  sizes = [20, 40, 60, 80, 100]
  splits = [Split(100, 60, 40), Split(100, 80, 20), Split(60, 40, 20), Split(40, 20, 20)]
  ladder = Ladder(sizes, splits)
  Console.print("rebuilt {ladder == Ladder(ladder.sizes, ladder.splits())}")
  Console.print("reversed {ladder == Ladder(sizes.reversed(), splits)}")
  Console.print("swapped {ladder == Ladder(sizes, [splits[1], splits[0], splits[2], splits[3]])}")
  Console.print("repeated {ladder == Ladder(sizes, ladder.splits() + [splits[3]])}")

  recording =
    Recording([:arrive(33), :arrive(60), :arrive(15), :leave(0), :leave(2), :arrive(45), :arrive(0)])
  design = recording.design(8, 16, 4)
  for margin in [0, 15] {
    Console.print("margin {margin} {design == recording.design_with_margin(8, 16, 4, margin)}")
  }
}
END

stet add "$package" local/buddies

for page in $(grep -o 'stet doc local/buddies[a-z_/]*' "$package/README.md" | cut -d' ' -f3); do
  stet doc "$page"
done > pages

while read -r declaration; do
  grep -qF "$declaration" pages || { echo "the README's pages don't show $declaration"; exit 1; }
done <<END
fn Allocator.new(
fn Allocator.fitting(
fn Allocator.allocate(
fn Allocator.free(
data Allocation { offset: Size,
type ArenaError = not_on_ladder(Int) | capacity_out_of_range
type AllocateError = no_room(Int) | out_of_range(Int)
data NotAllocated { offset: Int }
type LadderError = | no_sizes |
type RecordingError = negative_size_at(Size) |
type SizingError = message_too_large_at(Size) |
type DesignError = | no_arrivals |
data MarginOutOfRange { margin: Int }
END

stet prove main.stet  # This fails if `must terminate` rejects one of the package's loops.
stet build main.stet -o main
./main > answers

diff - answers <<END
rebuilt true
reversed true
swapped false
repeated false
margin 0 true
margin 15 false
END

cat > pool.stet <<'END'
import local/buddies { AllocateError, Allocation, Allocator, ArenaError, Ladder, NotAllocated }

pub type Pool { arena: Allocator }

export fn Pool.new(room: Int) -> Pool fails ArenaError {
  Pool { arena: Allocator.fitting(Ladder([8], []) catch _ { panic("8 is a size") }, room) }
}

export fn Pool.allocate(edit self, request: Int) -> Allocation fails AllocateError {
  @arena.allocate(request)
}

export fn Pool.free(edit self, offset: Int) -> Int fails NotAllocated { @arena.free(offset) }
END

stet build pool.stet --dev --lib python -o python
