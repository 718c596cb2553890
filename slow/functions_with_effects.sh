#!/bin/sh
# Releases a program whose functions keep a count, print and edit a list. No claim can call such a
# function, so the invariants that a release needs have to stay apart from those that name it.
set -eu
. test/support/importer.sh

release_and_run effects <<'END'
must not panic
must terminate

import local/rangemap { RangeMap }

data Late { at: Int }

fn main() {
  var map = RangeMap<Int, Text>.new(), starts = List<Int>(), calls: u8 = 0
  map.assign(1, 5, "a")
  map.update(0, 5, (start, _, value) => {
    starts.push(start)
    value else "b"
  })

  floats: RangeMap<F64, Text> = map.convert_keys(key => {
    calls = calls +% 1
    Console.print("converting {key}")
    if key > 20 { fail Late { at: key } }
    F64(key)
  }, if_empty: :drop) catch _ { return }

  for segment in floats.segments() { Console.print(segment.value) }
  Console.print("{starts.size} {calls}")
}
END

diff -u - printed <<'END'
converting 0
converting 1
converting 5
b
a
2 3
END
