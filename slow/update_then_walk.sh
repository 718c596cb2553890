#!/bin/sh
# Releases programs that update a map and then walk it. Each has a project to itself, since what the
# prover finds depends on the whole program.
set -eu
. test/support/importer.sh

status=0

# Releases the program on standard input under a name, and checks the words that it prints.
release() {
  if ! release_and_run "$1" || ! printf '%s\n' $2 | diff -u - printed; then
    echo "failed: $1" >&2
    status=1
  fi
}

release grid '9' <<'END'
must not panic

import local/rangemap { RangeMap }

type Row = RangeMap<u64, Text>

fn main() {
  var grid = RangeMap<u64, Row>.new()
  grid.update(0, 9, (_, _, row) => {
    var next = row else Row.new()
    next.assign(1, 4, "Ann")
    next
  })

  for s in grid.segments() { Console.print("{s.end - s.start}") }
}
END

release addresses 'user kernel' <<'END'
must terminate

import local/rangemap { Order, RangeMapBy }

type Address = at(u64) | top
data ByAddress {}

ByAddress is Order {
  fn is_before(a: Address, b: Address) -> Bool {
    match (a, b) {
      (:top, _) => false
      (_, :top) => true
      (:at(x), :at(y)) => x < y
    }
  }
}

fn main() {
  var memory = RangeMapBy<ByAddress, Text>.new()
  memory.assign(:at(0xffff_0000_0000_0000), :top, "kernel")
  memory.update(:at(0), :top, (_, _, v) => v else "user")
  for s in memory.segments() { Console.print(s.value) }
}
END

release bookings 'Ann Bob Ann' <<'END'
must terminate

import local/rangemap { RangeMap }

data Booking { name: Text, seats: Int }
data Taken { start: Moment }

fn main() {
  var room = RangeMap<Moment, Booking>.new(), request = RangeMap<Moment, Booking>.new()
  room.assign(Moment.from_seconds(0), Moment.from_seconds(60), Booking { name: "Ann", seats: 2 })
  request.assign(Moment.from_seconds(60), Moment.from_seconds(120), Booking { name: "Bob", seats: 3 })
  record = room.update_by(request, (start, _, booked, wanted) => {
    if booked is not none { fail Taken { start } }
    wanted
  })

  for s in room.segments() { Console.print(s.value.name) }
  room.undo(record)
  for s in room.segments() { Console.print(s.value.name) }
}
END

# Each function here edits a range map of its own.
release rows '5x5 4x5 9' <<'END'
must not panic
must terminate

import local/rangemap { RangeMap }

type Row = RangeMap<u64, Text>
data Taken { start: u64 }

fn main() {
  var grid = RangeMap<u64, Row>.new(), guests = RangeMap<u64, Text>.new()
  guests.assign(0, 5, "Ann")
  guests.assign(5, 9, "Bob")
  record = grid.update_by(guests, (start, _, row, name) => {
    var next = row else Row.new()
    if next.get(1) is not none { fail Taken { start } }
    next.assign(1, 4, name)
    next
  })

  both = grid.merge(guests, (row, name) => {
    var next = row else Row.new()
    next.assign(4, 6, try name)
    next
  })

  moved: RangeMap<u64, Row> = both.convert_keys(key => {
    var free = Row.new()
    free.assign(key, 100, "free")
    free.extent()?.start else 100
  })

  for s in moved.segments() {
    for seat in s.value.segments() { Console.print("{s.end - s.start}x{seat.end - seat.start}") }
  }

  grid.undo(record)
  for gap in grid.gaps_in(0, 9) { Console.print("{gap.end - gap.start}") }
}
END

exit $status
