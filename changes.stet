// An update's proposals, and the entries of its record that they come down to.
import ./equality { is_consistent, reads_as }
import ./order { Order, is_lawful, is_within }

// An entry of a record. The points from `start` up to `end` read `before`, and then `after`. Either
// is none for a gap.
pub data Change<K, V> { start: K, end: K, before: V?, after: V? }

// A stretch that an update asked about, with what it read and what the user's function answered.
// Unlike an entry, it may change nothing, or be the same as its neighbour. It has an entry's
// fields, so that `holds`, `covers` and `are_in_order` serve for both.
internal type Proposal<K, V> = Change<K, V>

// Returns the entries of an update's record from all of its proposals, which are in order.
internal fn entries_of<O: Order, V: Equal + Copy + Owned>(
  take proposals: List<Proposal<O.Key, V>>,
) -> List<Change<O.Key, V>> {
  spec is_in_order = are_in_order<O, V>(old proposals)

  claim result.size <= proposals.size
  claim if is_in_order { are_in_order<O, V>(result) and are_fewest<O, V>(result) }
  claim if is_in_order and is_consistent<V>() { sum_up<O, V>(result, proposals) }

  spec all = proposals
  var entries = List<Change<O.Key, V>>()
  for i, proposal in take proposals {
    invariant entries.size <= i
    invariant if is_in_order {
      are_in_order<O, V>(entries)
        and are_fewest<O, V>(entries)
        and every entry in entries { not O.is_before(all[i - 1].end, entry.end) }
    }

    invariant if is_in_order and is_consistent<V>() { sum_up<O, V>(entries, all[..i]) }

    if proposal.before == proposal.after { continue }
    if entries.last() is some(last) and continues<O, V>(last, proposal) {
      entries[entries.size - 1].end = proposal.end
    } else {
      entries.push(proposal)
    }
  }

  entries
}

// Whether a proposal starts where an earlier entry ends, and makes the same change.
fn continues<O: Order, V: Equal + Copy + Owned>(
  earlier: Change<O.Key, V>,
  later: Proposal<O.Key, V>,
) -> Bool {
  not O.is_before(earlier.end, later.start)
    and earlier.before == later.before
    and earlier.after == later.after
}

// Whether a change's span holds a point.
pub spec fn holds<O: Order, V: Copy + Owned>(change: Change<O.Key, V>, point: O.Key) -> Bool {
  is_within<O>(point, change.start, change.end)
}

pub spec fn covers<O: Order, V: Copy + Owned>(changes: [Change<O.Key, V>], point: O.Key) -> Bool {
  any change in changes { holds<O, V>(change, point) }
}

// Whether no change is empty, and each ends by the time that the next starts.
pub spec fn are_in_order<O: Order, V: Copy + Owned>(changes: [Change<O.Key, V>]) -> Bool {
  is_lawful<O>() and every j, later in changes {
    O.is_before(later.start, later.end)
      and every i in 0..j { not O.is_before(later.start, changes[i].end) }
  }
}

// Whether nothing lies between one proposal and the next.
internal spec fn all_touch<O: Order, V: Copy + Owned>(proposals: [Proposal<O.Key, V>]) -> Bool {
  every i in 1..proposals.size { not O.is_before(proposals[i - 1].end, proposals[i].start) }
}

// Whether each entry really changes its points, and no two could be one.
pub spec fn are_fewest<O: Order, V: Equal + Copy + Owned>(entries: [Change<O.Key, V>]) -> Bool {
  every i, entry in entries {
    entry.before != entry.after
      and if i > 0 and not O.is_before(entries[i - 1].end, entry.start) {
        entries[i - 1].before != entry.before or entries[i - 1].after != entry.after
      }
  }
}

// Whether the entries cover just the proposals that change something, and say what those do.
internal spec fn sum_up<O: Order, V: Equal + Copy + Owned>(
  entries: [Change<O.Key, V>],
  proposals: [Proposal<O.Key, V>],
) -> Bool {
  every point: O.Key {
    (every proposal in proposals {
      if holds<O, V>(proposal, point) and proposal.before != proposal.after {
        covers<O, V>(entries, point)
      }
    })
      and every entry in entries {
        if holds<O, V>(entry, point) {
          any proposal in proposals {
            holds<O, V>(proposal, point)
              and reads_as(proposal.before, entry.before)
              and reads_as(proposal.after, entry.after)
          }
        }
      }
  }
}
