// Takes an update back. It checks the whole record before it writes, so a refusal changes nothing.
part of rangemap

// An undo was refused, and this is the first point of its record that doesn't read its `after`.
pub data Conflict<K> { point: K }

// Gives each point of a record its `before` again, and leaves all other points as they are now. It
// takes logarithmic time for each entry.
//
// If any point of the record no longer reads its `after`, it fails, and the map is as it was.
pub fn RangeMapBy.undo(edit self, record: Changes<O, V>) fails Conflict<O.Key> {
  claim terminates
  claim if fails { identical(self, old self) }
  claim if record.entries.is_empty() { succeeds and identical(self, old self) }

  // It's refused just when a point is in the way, and names the first.
  claim if is_lawful<O>() and is_consistent<V>() {
    if fails Conflict { point: first } {
      @is_in_the_way(record.entries, first) and every point: O.Key {
        if O.is_before(point, first) { not @is_in_the_way(record.entries, point) }
      }
    } else {
      every point: O.Key { not (old self).is_in_the_way(record.entries, point) }
    }
  }

  claim if is_lawful<O>() and is_consistent<V>() and succeeds { @reverts(old self, record.entries) }

  for i, change in record.entries {
    invariant if is_lawful<O>() and is_consistent<V>() {
      every point: O.Key { not @is_in_the_way(record.entries[..i], point) }
    }

    if @first_conflict(change) is some(point) { fail Conflict<O.Key> { point } }
  }

  for i, change in record.entries {
    invariant if i == 0 { identical(self, old self) }
    invariant if is_lawful<O>() and is_consistent<V>() { @reverts(old self, record.entries[..i]) }

    @overwrite(change.start, change.end, change.before)
  }
}

// Returns the first point of a change that doesn't read its `after`. Neighbours always differ, so
// if its first stretch does, the point is where a second one starts.
fn RangeMapBy.first_conflict(self, change: Change<O.Key, V>) -> O.Key? {
  claim if is_lawful<O>() and is_consistent<V>() and O.is_before(change.start, change.end) {
    (if result is some(first) { holds<O, V>(change, first) and @at(first) != change.after })
      and every point: O.Key {
        if holds<O, V>(change, point) and @at(point) != change.after {
          result is some(first) and not O.is_before(point, first)
        }
      }
  }

  // Under an order that isn't strict, an entry may be empty, and then has no first stretch.
  var walk = Walk.new(self, change.start, change.end)
  found = if walk.step() is some(stretch) { stretch.value } else { @get(change.start) }
  if found != change.after { return change.start }
  walk.step()?.start
}

// Whether a point is in one of the changes, and doesn't read its `after`.
pub spec fn RangeMapBy.is_in_the_way(self, changes: [Change<O.Key, V>], point: O.Key) -> Bool {
  any change in changes { holds<O, V>(change, point) and @at(point) != change.after }
}

// Whether this map reads the changes' `before` values, and elsewhere what an earlier map did.
pub spec fn RangeMapBy.reverts(
  self,
  earlier: RangeMapBy<O, V>,
  changes: [Change<O.Key, V>],
) -> Bool {
  every point: O.Key {
    (every change in changes {
      if holds<O, V>(change, point) { reads_as(@at(point), change.before) }
    }) and (covers<O, V>(changes, point) or reads_as(@at(point), earlier.at(point)))
  }
}
