// What an update returns, and an undo takes.
part of rangemap

// The record of what an update changed, which only an update can make. Its entries are in order,
// and cover just the points whose reading changed. Touching entries with equal befores and equal
// afters are one entry.
pub type Changes<O: Order, V: Equal + Copy + Owned> { pub readonly entries: List<Change<O.Key, V>> }
  claim if is_lawful<O>() { are_in_order<O, V>(@entries) and are_fewest<O, V>(@entries) }

pub type Change<K, V> = changes.Change<K, V>

// Whether a record covers just the points at which this map differs from an earlier one, and gives
// what each of them read and reads. A NaN that's left alone isn't a difference.
pub spec fn RangeMapBy.differs_by(self, earlier: RangeMapBy<O, V>, record: Changes<O, V>) -> Bool {
  follows(@tree, earlier.tree, record.entries) and every change in record.entries {
    every point: O.Key {
      if holds<O, V>(change, point) {
        reads_as(earlier.at(point), change.before) and earlier.at(point) != @at(point)
      }
    }
  }
}
