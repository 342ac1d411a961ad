// Times a device's message buffer, on four ladders and in two arenas.
//
//   messages              Prints the times.
//   messages LADDER KIB   Runs one load, and prints a digest of its answers. It records no calls, so
//                         this is the one whose memory to measure.
import buddies { Allocator }
import ./traffic { Call, TimedLadder }

const messages = 10_000_000

fn main() -> u8 {
  args = Env.args()
  if args.is_empty() {
    print_times()
  } else if args is [name, size]
      and TimedLadder.from_name(name.utf8_lossy()) is some(timed)
      and size.to_int() is some(kib)
      and 4 <= kib <= 1 << 20 {
    print_digest(timed, kib * 1024)
  } else {
    Log.line("usage: messages [binary|fibonacci|weighted|custom KIB], with KIB from 4 to 2^20")
    return 2
  }

  0
}

fn print_digest(timed: TimedLadder, room: Size) {
  var arena = Allocator.fitting(timed.ladder(room), room), digest: u64 = 0
  traffic.run(edit arena, messages, call => {
    if call is :free(offset) { digest = (digest *% 1_000_003) +% u64(offset) }
  })

  Console.print("offsets {digest.hex(16)}, waste {arena.usage().total_waste}")
}

fn print_times() {
  Console.print("ns per message       KiB  with caller  calls alone")
  for kib in [256, 65_536] {
    for timed in TimedLadder.all {
      var arena = Allocator.fitting(timed.ladder(kib * 1024), kib * 1024), calls = List<Call>()
      traffic.run(edit arena, messages, call => calls.push(call))
      with_caller = best_time(() => traffic.run(edit arena, messages, _ => {}))
      alone = best_time(() => replay(edit arena, calls))
      Console.print("{timed.name.pad_end(14)}{"{kib}".pad_start(10)}{with_caller}{alone}")
    }
  }
}

fn replay(edit arena: Allocator, calls: [Call]) {
  for call in calls {
    match call {
      :allocate(request) => _ = arena.allocate(request) catch :no_room(_) { continue }
      :free(offset) => arena.free(offset)
    }
  }
}

// Returns a column with the nanoseconds for each message, in the fastest of three runs.
fn best_time<E>(work: fn() fails E) -> Text fails E {
  var best = F64.infinity()
  for _ in 0..3 {
    start = Clock.monotonic()
    work()
    best = min(best, (Clock.monotonic() - start).float_seconds())
  }

  (best * 1e9 / F64(messages)).to_fixed(1).pad_start(13)
}
