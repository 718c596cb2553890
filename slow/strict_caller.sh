#!/bin/sh
# Adds the package to a new project that makes every call under `must not panic` and `must
# terminate`, and releases that. An importer proves both again for its own types, and only a release
# checks that the deepest calls fit on the stack.
set -eu
. test/support/importer.sh

release_and_run strict_caller <<'END'
must not panic
must terminate

import local/rangemap { FunctionFailed, LostSegment, OutOfOrder, RangeMap }

type Access = read_only | writable
data InUse { start: u64 }
data TooHigh { address: u64 }

// Moves the addresses from 1 to 4, and leaves the rest.
fn print_moved(memory: RangeMap<u64, Access>, offset: u64) {
  moved: RangeMap<u64, Access> = memory.convert_keys(address => {
    if address > 4 { address } else { address.checked_add(offset) else fail TooHigh { address } }
  }) catch e {
    match e {
      OutOfOrder(it) => Console.print("{it.earlier} would pass {it.later}")
      LostSegment(it) => Console.print("{it.start}-{it.end} would be lost")
      FunctionFailed(it) => Console.print("{it.failure.address} would overflow")
    }

    return
  }

  if moved.extent() is some(span) { Console.print("moved to {span.start}-{span.end}") }
}

fn main() {
  var memory = RangeMap<u64, Access>.new(), names = RangeMap<u64, Text>.new()
  memory.assign(1, 9, :writable)
  memory.assign(3, 5, :read_only)
  memory.clear(6, 7)
  names.assign(4, 8, "heap")
  named = memory.merge(names, (access, name) => "{try name} {try access}")

  Console.print(named.get(4) else "unmapped")
  for region in named.segments() { Console.print("{region.start}-{region.end} {region.value}") }
  for region in memory.segments_in(0, 2) { Console.print("{region.start}-{region.end} mapped") }
  for gap in memory.gaps_in(2, 9) { Console.print("{gap.start}-{gap.end} unmapped") }
  if memory.extent() is some(span) { Console.print("{span.start}-{span.end} in all") }
  Console.print("{named == names} {named.is_empty()}")

  locked = memory.update(2, 4, (_, _, _) => :read_only)
  memory.update_by(names, (start, _, access, name) => {
    Console.print("unmapping {name} at {start}")
    if access == :read_only { none } else { fail InUse { start } }
  }) catch e {
    Console.print("{e.start} is in use")
  }

  memory.undo(locked) catch _ { return }
  memory.undo(locked) catch conflict { Console.print("{conflict.point} has changed") }

  print_moved(memory, 1)
  print_moved(memory, 2)
  print_moved(memory, 3)
  print_moved(memory, u64.max_value())
}
END

diff -u - printed <<'END'
heap read_only
4-5 heap read_only
5-6 heap writable
7-8 heap writable
1-2 mapped
6-7 unmapped
1-9 in all
false false
unmapping heap at 4
unmapping heap at 5
5 is in use
2 has changed
moved to 2-9
3-5 would be lost
3 would pass 5
1 would overflow
END
