#!/bin/sh
# Adds the package to a new one that says `must not panic`, and proves that. A package is held to
# more than a program is, as it can't rely on this one's claims.
set -eu
. test/support/importer.sh

enter_project overlay

cat > overlay.stet <<'END'
pub module

must not panic

import local/rangemap { FunctionFailed, LostSegment, OutOfOrder, RangeMap }

pub fn overlay(edit map: RangeMap<u64, F64>, other: RangeMap<u64, F64>) -> Bool {
  map.assign(1, 9, 0.5)
  map.clear(3, 4)
  map = map.merge(other, (under, over) => over else under)
  map.update(0, 5, (_, _, value) => value else 1.0)
  record = map.update_by(other, (_, _, _, value) => value)
  map.undo(record) catch _ { return false }
  map = map.convert_keys(key => key / 2) catch _ { return false }
  map.get(1) is none or map.segments().first() is none or map.gaps_in(1, 9).first() is none
}

pub fn halved(map: RangeMap<u64, F64>) -> RangeMap<u64, F64> fails OutOfOrder<u64> | LostSegment<u64> {
  map.convert_keys(key => key / 2) catch FunctionFailed(it) { fail it.failure }
}
END

stet prove
