#!/bin/sh
# Releases a program that says `must terminate`, with values whose `==` doesn't mean identical. Its
# release proves the package's claims again for each of those types, so they have to be true there.
set -eu
. test/support/importer.sh

release_and_run strict_values <<'END'
must not panic
must terminate

import local/rangemap { RangeMap }

type Name { text: Text }

Name is Equal {
  fn equals(self, other: Self) -> Bool { @text.equals_no_case_ascii(other.text) }
}

// Each subtraction could overflow, if the claims didn't say that a span starts before its end.
fn print_lengths<V: Equal + Copy + Owned>(title: Str, first: V, second: V) {
  var map = RangeMap<u64, V>.new()
  map.assign(1, 4, first)
  map.assign(4, 9, second)
  map.clear(6, 7)
  merged = map.merge(map, (a, b) => a else b)

  for segment in merged.segments() { Console.print("{title} {segment.end - segment.start}") }
  for gap in merged.gaps_in(2, 9) { Console.print("no {title} {gap.end - gap.start}") }

  filled = map.update(1, 9, (_, _, _) => second)
  for change in filled.entries { Console.print("new {title} {change.end - change.start}") }
  cleared = map.update_by(merged, (_, _, _, _) => none)
  map.undo(cleared) catch _ { return }
  map.undo(filled) catch _ { return }
  Console.print("undone {map == merged}")

  // Halving closes the gap, so the two segments join.
  halved: RangeMap<u64, V> = map.convert_keys(key => key / 2, :drop) catch _ { return }
  for segment in halved.segments() { Console.print("halved {segment.end - segment.start}") }
}

fn main() {
  print_lengths("price", 0.0, -0.0)
  print_lengths("guests", Set.of([1, 2]), Set.of([2, 1]))
  print_lengths("name", Name { text: "ann" }, Name { text: "Ann" })
}
END

diff -u - printed <<'END'
price 5
price 2
no price 1
new price 1
undone true
halved 4
guests 5
guests 2
no guests 1
new guests 1
undone true
halved 4
name 5
name 2
no name 1
new name 1
undone true
halved 4
END
