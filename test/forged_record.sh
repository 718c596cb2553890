#!/bin/sh
# Checks that a user can read a record, but can't make or alter one.
set -eu
. test/support/importer.sh

enter_project misuse

# Checks a program that has this line between an update and its undo.
check_with() {
  cat > misuse.stet <<PROGRAM
import local/rangemap { Changes, Natural, RangeMap }

fn main() {
  var map = RangeMap<Int, Int>.new()
  var record: Changes<Natural<Int>, Int> = map.update(0, 5, (_, _, _) => 7)
  $1
  map.undo(record)
}
PROGRAM
  stet check misuse.stet > report 2>&1
}

is_refused() {
  if check_with "$1" || ! grep -q "error: $2" report; then
    cat report >&2
    echo "not refused as $2: $1" >&2
    exit 1
  fi
}

check_with 'if record.entries.is_empty() { record = map.update(0, 9, (_, _, _) => 8) }'
is_refused 'record = Changes<Natural<Int>, Int> { entries: [] }' private-field
is_refused 'record = Changes<Natural<Int>, Int> { ..record, entries: [] }' private-field
is_refused 'record.entries.clear()' private-field
is_refused 'record.entries[0].before = 1' private-field
