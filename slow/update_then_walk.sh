#!/bin/sh
# Releases programs that update a map and then walk it. Each has a project to itself, since what the
# prover finds depends on the whole program.
set -eu

package=$PWD
projects=$(mktemp -d)
trap 'rm -rf "$projects"' EXIT
status=0

# Releases the program on standard input under a name, and checks the words that it prints.
release() {
  mkdir -p "$projects/$1/src"
  cd "$projects/$1"
  cat > src/main.stet
  cp "$package/package.stet" .
  stet add "$package" local/rangemap
  if ! stet release || ! out/main > printed || ! printf '%s\n' $2 | diff -u - printed; then
    echo "failed: $1" >&2
    status=1
  fi
}

release grid '9' <<'END'
must not panic

import local/rangemap { RangeMap }

type Row = RangeMap<u64, Text>

fn main() {
  var grid = RangeMap<u64, Row>.new()
  grid.update(0, 9, (_, _, row) => {
    var next = row else Row.new()
    next.assign(1, 4, "Ann")
    next
  })

  for s in grid.segments() { Console.print("{s.end - s.start}") }
}
END

release addresses 'user kernel' <<'END'
must terminate

import local/rangemap { Order, RangeMapBy }

type Address = at(u64) | top
data ByAddress {}

ByAddress is Order {
  fn is_before(a: Address, b: Address) -> Bool {
    match (a, b) {
      (:top, _) => false
      (_, :top) => true
      (:at(x), :at(y)) => x < y
    }
  }
}

fn main() {
  var memory = RangeMapBy<ByAddress, Text>.new()
  memory.assign(:at(0xffff_0000_0000_0000), :top, "kernel")
  memory.update(:at(0), :top, (_, _, v) => v else "user")
  for s in memory.segments() { Console.print(s.value) }
}
END

release bookings 'Ann Bob Ann' <<'END'
must terminate

import local/rangemap { RangeMap }

data Booking { name: Text, seats: Int }
data Taken { start: Moment }

fn main() {
  var room = RangeMap<Moment, Booking>.new(), request = RangeMap<Moment, Booking>.new()
  room.assign(Moment.from_seconds(0), Moment.from_seconds(60), Booking { name: "Ann", seats: 2 })
  request.assign(Moment.from_seconds(60), Moment.from_seconds(120), Booking { name: "Bob", seats: 3 })
  record = room.update_by(request, (start, _, booked, wanted) => {
    if booked is not none { fail Taken { start } }
    wanted
  })

  for s in room.segments() { Console.print(s.value.name) }
  room.undo(record)
  for s in room.segments() { Console.print(s.value.name) }
}
END

exit $status
