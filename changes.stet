// The record of what an update changed.
import ./order { Order, is_lawful, is_within }

// The points from `start` up to `end` read `before`, and then `after`. Either is none for a gap.
pub data Change<K, V> { start: K, end: K, before: V?, after: V? }

// The entries are in order, and cover just the points whose reading changed. Touching entries with
// equal befores and equal afters are one entry. Only an update can make a record.
pub type Changes<O: Order, V: Equal + Copy + Owned> { pub readonly entries: List<Change<O.Key, V>> }

// Makes the record of an update from all of its answers, which are in order.
internal fn Changes.of(take answers: List<Change<O.Key, V>>) -> Changes<O, V> {
  var entries = List<Change<O.Key, V>>()
  for answer in take answers {
    if answer.before == answer.after { continue }
    if entries.last() is some(last) and continues<O, V>(last, answer) {
      entries[entries.size - 1].end = answer.end
    } else {
      entries.push(answer)
    }
  }

  Changes { entries }
}

// Whether a change starts where an earlier one ends, and makes the same change.
fn continues<O: Order, V: Equal + Copy + Owned>(
  earlier: Change<O.Key, V>,
  later: Change<O.Key, V>,
) -> Bool {
  not O.is_before(earlier.end, later.start)
    and earlier.before == later.before
    and earlier.after == later.after
}

// Whether a change's span holds a point.
pub spec fn holds<O: Order, V: Copy + Owned>(change: Change<O.Key, V>, point: O.Key) -> Bool {
  is_within<O>(point, change.start, change.end)
}

pub spec fn covers<O: Order, V: Copy + Owned>(changes: [Change<O.Key, V>], point: O.Key) -> Bool {
  any change in changes { holds<O, V>(change, point) }
}

// Whether no change is empty, and each ends by the time that the next starts.
pub spec fn are_in_order<O: Order, V: Copy + Owned>(changes: [Change<O.Key, V>]) -> Bool {
  is_lawful<O>() and every j, later in changes {
    O.is_before(later.start, later.end)
      and every i in 0..j { not O.is_before(later.start, changes[i].end) }
  }
}

// Whether nothing lies between one change and the next.
internal spec fn all_touch<O: Order, V: Copy + Owned>(changes: [Change<O.Key, V>]) -> Bool {
  every i in 1..changes.size { not O.is_before(changes[i - 1].end, changes[i].start) }
}
