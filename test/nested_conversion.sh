#!/bin/sh
# Checks that a refusal which a conversion's function passes on is never taken for that conversion's.
set -eu
. test/support/importer.sh

enter_project misuse

# Checks a program whose helper passes on the failures of one conversion inside another. It's given
# the inner conversion's answer, and the refusal that the helper's caller catches.
is_refused() {
  cat > misuse.stet <<PROGRAM
import local/rangemap { Natural, $2, RangeMap }

type Hours = RangeMap<Int, Int>

fn shifted(room: Hours, offsets: Hours) -> Hours {
  room.convert_keys(hour => {
    hour + (offsets.convert_keys<Natural<Int>>(h => $1).get(hour) else 0)
  })
}

fn main() {
  var room = Hours.new(), offsets = Hours.new()
  room.assign(9, 11, 1)
  offsets.assign(22, 26, 1)
  _ = shifted(room, offsets) catch $2(_) { Console.print("the room was refused") }
}
PROGRAM
  if stet run misuse.stet > report 2>&1 || ! grep -q 'error: type-shape: `.*convert_keys`' report; then
    cat report >&2
    echo "not refused: $1" >&2
    exit 1
  fi
}

is_refused 'h % 24' OutOfOrder
is_refused 'h / 100' LostSegment
